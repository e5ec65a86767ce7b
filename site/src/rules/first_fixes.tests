import ./catalog { Part }
import ./marks { read_marks }
import ./wiring { docked }

fn taking(part: Part) -> Movements { Movements { taken: [part], bought: [], returned: [] } }

test "the order of a ticket's marks doesn't matter, but its answers and each mark do" {
  desk = docked(:heron, "left USB-C", :draft, :draft)
  ids = ["taken-2.broken-dp", "broken-dp.taken-2", "broken-dp", ""].map(
    words => ticket_id("blank", read_marks(words, desk))
  )
  expect ids[0] == ids[1] and Set.of(ids).size == 3 and ids[3] != ticket_id("blurry", [])
}

test "the 100 tickets that were opened last keep their first fixes" {
  var fixes = FirstFixes {}
  for number in 0..100 { fixes.open("{number}", taking(:hdmi)) }
  fixes.open("0", taking(:dp))
  expect fixes.of("0") == taking(:hdmi) and fixes.of("1") == taking(:hdmi)
  fixes.open("100", taking(:dp))
  expect fixes.of("0") == taking(:hdmi) and fixes.of("1") is none and fixes.of("2") is not none
}

test "a ticket whose fix was forgotten takes the next one that's shown" {
  var fixes = FirstFixes {}
  fixes.open("one", taking(:hdmi))
  expect fixes.replace("one", none) == taking(:hdmi) and fixes.of("one") is none
  fixes.open("one", taking(:dp))
  expect fixes.of("one") == taking(:dp)
  expect fixes.replace("two", taking(:dp)) is none and fixes.of("two") is none
}
