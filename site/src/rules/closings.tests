fn closing(ticket: Int, minute: Int) -> Closing {
  Closing {
    answers: "{ticket}",
    at: Moment.checked_from_ms(60_000 * minute) else panic("too late"),
  }
}

test "the last 100 closings are remembered, and undoing one brings back the one it pushed out" {
  var closings = Closings {}
  for minute in 0..250 { closings.remember(closing(minute, minute)) }
  expect closings.latest("149") is none and closings.latest("150") == closing(150, 150).at
  closings.forget(closing(248, 248))
  expect closings.latest("248") is none and closings.latest("249") == closing(249, 249).at
  expect closings.latest("148") is none and closings.latest("149") == closing(149, 149).at
}

test "the latest closing is the last one made, even if the clock was put back" {
  var closings = Closings {}
  for minute in [5, 9, 7] { closings.remember(closing(1, minute)) }
  expect closings.latest("1") == closing(1, 7).at
  closings.forget(closing(1, 7))
  expect closings.latest("1") == closing(1, 9).at
}

test "of two closings that are just alike, Undo forgets one" {
  var closings = Closings {}
  for _ in 0..2 { closings.remember(closing(1, 0)) }
  closings.forget(closing(1, 0))
  expect closings.latest("1") is not none
  closings.forget(closing(1, 0))
  expect closings.latest("1") is none
}
