fn ticket_at(answers: Str, mark_words: Str) -> Ticket? {
  Ticket.of(Interview.read(answers), mark_words)
}

test "the order of a ticket's marks doesn't matter, but its answers and each mark do" {
  wiring = "heron.draft.2.dp.harbor.laptop.1.draft.1.hdmi.harbor.none"
  ids = ["taken-2.broken-dp", "broken-dp.taken-2", "broken-dp", ""].map(
    words => ticket_at("blank.{wiring}", words)?.id
  )
  expect ids[0] == ids[1] and Set.of(ids).size == 3
  expect ids[3] != ticket_at("blurry.{wiring}", "")?.id
}

test "there's no ticket until the last question has been answered" {
  expect ticket_at("blank.heron.clerk.1.hdmi.laptop", "broken-hdmi") is none
  expect ticket_at("blank.heron.clerk.1.hdmi.laptop.none", "broken-hdmi")?.marks.size == 1
}
