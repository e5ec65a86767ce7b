import ../testing/wiring { one_screen, via }

test "a Vista on the Dodo overloads its link at the native size, but not at the planned one" {
  desk = one_screen(:dodo, "DisplayPort", [via(:dp)], :vista, "DisplayPort")
  link = desk.links()[0]
  expect need_on(desk, link, :native) == 125 and lack_on(desk, link, :native) == :bandwidth
  expect need_on(desk, link, :planned) == 56 and lack_on(desk, link, :planned) is none
  expect lowered_monitors(desk) == [:vista]
}
