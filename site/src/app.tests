import test_tabs { css, open_tab, wait }
import ./rules/desk { Desk }
import ./rules/marks { write_marks }
import ./samples { Sample }
import ./testing/generators { interview_from, marks_from }
import ./testing/page { close_button, needs_an_hdmi_cable }

with test_tabs

test "the ticket in README.md goes from complaint to closing as it's shown there" {
  tab = open_tab("/")
  answers = [
    "Blank",
    "Heron 14",
    "Clerk 24",
    "DisplayPort",
    "DisplayPort-to-HDMI cable",
    "Heron 14",
    "No more screens",
  ]
  for answer in answers { tab.click(answer) }
  expect tab.address() == needs_an_hdmi_cable
  expect tab.texts(css("h1, #fix h2, .steps li")) == [
    "The DisplayPort-to-HDMI cable is the wrong way round",
    "Take one HDMI cable from the cupboard",
    "Take out the DisplayPort-to-HDMI cable.",
    "Plug the HDMI cable into the Heron 14's HDMI socket.",
    "Plug the HDMI cable into screen 1's HDMI socket.",
  ]
  tab.click(close_button)
  expect tab.is_visible("Ticket closed: 1 out of the cupboard, 1 in.")
  tab.click("Cupboard")
  expect tab.value("HDMI cable in stock") == "2"
  expect tab.value("DisplayPort-to-HDMI cable in stock") == "2"
}

test "the questions follow a cable from the screen to the laptop" {
  tab = open_tab("/")
  for answer in ["Blurry", "Heron 14", "Draft 27", "DisplayPort"] { tab.click(answer) }
  expect tab.texts(css("h1")) == ["What is plugged into the DisplayPort socket of screen 1?"]
  tab.click("USB-C-to-DisplayPort cable")
  expect tab.texts(css("h1")) == ["Where does the other end of the USB-C-to-DisplayPort cable go?"]
  tab.click("Heron 14")
  expect tab.texts(css(".choice strong")) == ["Left USB-C", "Right USB-C"]
  tab.click("Left USB-C")
  expect tab.texts(css("h1")) == ["Which monitor is screen 2, if there is one?"]
  expect tab.is_focused(css("h1"))
}

test "an answer can be taken back, and a reload loses none" {
  tab = open_tab("/?answers=blank.heron.clerk.1")
  tab.click("Back")
  tab.reload()
  expect tab.texts(css("h1")) == ["Which socket of screen 1 is in use?"]
  tab.click("Change Heron 14")
  expect tab.texts(css("h1")) == ["Which laptop is it?"]
  tab.back()
  expect tab.texts(css(".trail li")) == ["Blank", "Heron 14", "Clerk 24"]
}

test "a damaged link goes on from its last good answer" {
  tab = open_tab("/?answers=blank.heron.toaster.1")
  tab.click("Vista 32")
  expect tab.texts(css(".trail li")) == ["Blank", "Heron 14", "Vista 32"]
}

test "the diagram grows with each answer, and marks where the tracing has got to" {
  tab = open_tab("/?answers=blurry.heron.draft.2.dp.harbor")
  expect tab.texts(css(".node strong"))
    == ["Heron 14", "Harbor dock", "DisplayPort cable", "Screen 1"]
  expect tab.texts(css(".node:has(.flag) strong")) == ["Harbor dock"]
  tab.click("Heron 14")
  tab.click("Right USB-C")
  expect tab.texts(css(".joint")) == ["right USB-C", "DisplayPort", "DisplayPort"]
  expect tab.count(css(".flag")) == 0
}

fn expect_no_soft_screen_but_the_dodos_vistas(tab: test_tabs.BrowserTab, desk: Desk) {
  is_drawn = tab.count(css("#fix figure")) > 0
  expect tab.count(css("#fix .soft"))
    == desk.screens.count(screen => is_drawn and desk.laptop == :dodo and screen.monitor == :vista)
}

test "any traced desk is drawn whole, and its fix has no link in the red" {
  set_time_limit(120s)
  interview = interview_from(u16(each(0..40)))
  desk = interview.desk
  tab = open_tab("/?answers={interview.address()}")
  expect tab.count(css("#verdict .node")) == 1 + desk.pieces().size + desk.screens.size
  expect tab.count(css("#verdict .joint")) == desk.links().size
  expect tab.count(css("#fix .over, #fix .idle, #fix .no-signal")) == 0
  expect_no_soft_screen_but_the_dodos_vistas(tab, desk)
}

test "any marked desk's fix has no link in the red, and draws each dock that has to stay" {
  set_time_limit(120s)
  seed = u16(each(0..40))
  interview = interview_from(seed)
  marks = marks_from(seed, interview.desk, odds: 3)
  tab = open_tab("/?answers={interview.address()}&marks={write_marks(marks)}")
  expect tab.count(css("#marks :checked")) == marks.size
  expect tab.count(css("#fix .over, #fix .no-signal")) == 0
  expect_no_soft_screen_but_the_dodos_vistas(tab, interview.desk)
  if tab.count(css("#fix figure")) > 0 {
    expect tab.count(css("#fix [data-tone=stays]")) == marks.count(mark => mark is :stays(_))
  }
}

test "a saved cupboard that can't be read is reported" {
  tab = open_tab("/")
  expect tab.count(css(".alert")) == 0
  tab.store(:local, "cupboard", `{"counts":[["hdmi",-3]]}`)
  expect tab.texts(css(".alert"))
    == ["The saved cupboard couldn't be read, so the usual stock is assumed."]
}

test "on a phone, everything fits, and each new heading is in sight" {
  set_time_limit(120s)
  tab = open_tab("/")
  tab.resize(360, 700)
  clicks = ["Ticket from Walt, Facilities", "Back", "HDMI splitter", close_button]
  for target in clicks {
    tab.click(target)
    expect not tab.overflows_horizontally(css("html"))
    heading = tab.bounding_box(css("h1"))
    expect 0.0 <= heading.y < 600.0
  }
}

test "clicking at random breaks nothing" {
  set_time_limit(120s)
  open_tab("/?answers={each("", Sample.backward_cable.answers)}").run_random_steps(30)
}

test "the drawings show the connector that's asked about, and which way round each cable would be" {
  tab = open_tab("/?answers=blank.heron.clerk.2")
  expect tab.count(css(".open-end .shape-display_port.socket")) == 1
  expect tab.attribute(css(".choice .part-hdmi_to_dp > g"), "transform") == "scale(1 1)"
  expect tab.attribute(css(".choice .part-dp_to_hdmi > g"), "transform") == "scale(-1 1)"
  tab.click("DisplayPort-to-HDMI cable")
  expect tab.count(css(".open-end .shape-hdmi.plug")) == 1
}

test "a double click gives one answer, to any kind of question" {
  set_time_limit(120s)
  tab = open_tab("/")
  answers: List<Text> = [
    "Blank", "Heron 14", "Clerk 24", "HDMI", "USB-C-to-HDMI cable", "Heron 14", "Left USB-C",
    "Ledger 22", "DVI", "DVI cable", "Nothing", "No more screens",
  ]
  for at, answer in answers {
    tab.double_click(answer)
    expect tab.texts(css(".trail li")) == answers[..=at]
    wait(1s)
  }
}
