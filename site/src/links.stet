// The address of an interview. Since all its answers are there, Back undoes one, and a link shares
// them.
pub fn link_to(answers: Str) -> Href {
  if answers.is_empty() { "/" } else { "/?answers={answers}" }
}
