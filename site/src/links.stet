import ./rules/marks { Mark, write_marks }

// The address of an interview. Since all its answers and marks are there, Back undoes one, and a
// link shares them.
pub fn link_to(answers: Str, marks: [Mark] = []) -> Href {
  if answers.is_empty() { return "/" }
  if marks.is_empty() {
    "/?answers={answers}"
  } else {
    "/?answers={answers}&marks={write_marks(marks)}"
  }
}
