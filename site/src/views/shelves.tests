import json
import random
import test_tabs { BrowserTab, becomes_true, css, open_tab, role, wait }
import ../rules/cupboard { Cupboard }
import ../testing/page {
  close_button, closing_buttons, confirm_reset, needs_an_hdmi_cable, saved_counts,
}

with test_tabs

test "a part's row gives its rate, its price and its stock" {
  tab = open_tab("/")
  tab.click("Cupboard")
  tab.type("Search the parts", "harbor")
  expect tab.texts(css("tbody .title small")) == ["Passes 2 pictures"]
  expect tab.texts(css("tbody td"))[1..3] == ["9.8", "$89"]
  expect tab.value("Harbor dock in stock") == "0" and tab.is_disabled("One fewer Harbor dock")
}

test "counts are kept after a reload, and a reset can be undone" {
  tab = open_tab("/")
  expect tab.texts(css(".top .badge")) == ["20"]
  tab.click("Cupboard")
  tab.click("One more Premium HDMI cable")
  tab.click("One more Premium HDMI cable")
  tab.click("One fewer HDMI cable")
  tab.reload()
  tab.click("Cupboard")
  expect tab.value("Premium HDMI cable in stock") == "2" and tab.value("HDMI cable in stock") == "2"
  tab.click("Reset the stock")
  tab.click(confirm_reset)
  expect tab.texts(css(".top .badge")) == ["20"]
  tab.click("Undo")
  expect tab.texts(css(".top .badge")) == ["21"]
}

test "a count that isn't a whole number of parts is refused" {
  tab = open_tab("/")
  tab.click("Cupboard")
  for typed in ["-1", "2.5", "lots", "", "1000001", "99999999999999999999"] {
    tab.type("HDMI cable in stock", typed)
    tab.press("enter")
    expect tab.texts(css(".top .badge")) == ["20"]
  }

  expect tab.is_visible("A count can be at most 1,000,000.")
  tab.type("HDMI cable in stock", "40")
  tab.press("enter")
  expect tab.texts(css(".top .badge")) == ["57"]
}

test "as spares turn out to be missing, the fix moves on to others, and only then to the shop" {
  tab = open_tab(needs_an_hdmi_cable)
  tab.click("HDMI cable isn't there")
  expect tab.texts(css("#fix h2")) == ["Take one USB-C-to-DisplayPort cable from the cupboard"]
  tab.click("USB-C-to-DisplayPort cable isn't there")
  expect tab.texts(css("#fix h2")) == ["Buy one HDMI cable, for $8"]
}

test "marking a spare as missing can be undone" {
  tab = open_tab(needs_an_hdmi_cable)
  tab.click("HDMI cable isn't there")
  expect tab.texts(css(".top .badge")) == ["17"]
  tab.click("Undo")
  expect tab.texts(css(".top .badge")) == ["20"]
  expect tab.texts(css("#fix h2")) == ["Take one HDMI cable from the cupboard"]
}

test "when the second of two spares is missing, the first is still counted" {
  tab = open_tab("/?answers=blank.kestrel.clerk.none.clerk.none.clerk.none")
  tab.click("HDMI cable #2 isn't there")
  expect tab.texts(css(".top .badge")) == ["18"]
}

test "when the first of two like spares is missing, both are written off" {
  tab = open_tab("/?answers=blank.kestrel.clerk.none.clerk.none.clerk.none")
  spares = tab.texts(css("#fix [data-tone=stock] strong"))
  expect spares.size == 4 and spares.has("HDMI cable") and spares.has("HDMI cable #2")
  tab.click("HDMI cable isn't there")
  expect tab.is_visible("HDMI cable: 0 in the cupboard.")
    and tab.texts(css(".top .badge")) == ["17"]
  expect tab.texts(css("#fix h2")) == ["Buy 2 parts, for $16"]
  expect closing_buttons(tab).size == 1
}

test "a fix follows the stock that another tab enters" {
  ticket = open_tab("/?answers=copying.finch.clerk.2.dp.harbor.laptop.1.clerk.1.hdmi.harbor.none")
  expect ticket.texts(css("#fix h2")) == ["Buy one Beacon graphics dock, for $139"]
  storeroom = open_tab("/")
  storeroom.click("Cupboard")
  storeroom.type("Search the parts", "beacon")
  storeroom.click("One more Beacon graphics dock")
  expect ticket.texts(css("#fix h2")) == ["Take one Beacon graphics dock from the cupboard"]
}

test "absurdly large counts don't break the page" {
  tab = open_tab(needs_an_hdmi_cable)
  var cupboard = Cupboard.usual()
  for part in [Part.hdmi, :thin_hdmi] { cupboard.set(part, 72057594037927936) }
  tab.store(:local, "cupboard", json.encode(cupboard))
  tab.reload()
  expect tab.texts(css(".top .badge")) == ["144115188075855887"]
  expect tab.texts(css("#fix h2")) == ["Take one HDMI cable from the cupboard"]
}

test "undoing a reset keeps a count that another tab has entered since" {
  (first, second) = (open_tab("/"), open_tab("/"))
  first.click("Cupboard")
  first.click("One more Premium HDMI cable")
  first.click("Reset the stock")
  first.click(confirm_reset)
  second.click("Cupboard")
  second.click("One more Beacon graphics dock")
  first.click("Undo")
  expect second.value("Premium HDMI cable in stock") == "1"
  expect second.value("Beacon graphics dock in stock") == "1"
  expect first.count(css(".toast")) == 0
}

test "undoing a missing spare keeps a count that has been entered since" {
  tab = open_tab(needs_an_hdmi_cable)
  tab.click("HDMI cable isn't there")
  tab.click("Cupboard")
  tab.type("HDMI cable in stock", "12")
  tab.press("enter")
  tab.click("Undo")
  expect tab.value("HDMI cable in stock") == "12"
  expect tab.is_visible("HDMI cable: the count has changed since, so it wasn't put back to 3.")
}

test "a typed count is kept, however the cupboard is closed" {
  tab = open_tab("/")
  tab.click("Cupboard")
  tab.type("HDMI cable in stock", "40")
  match each("Escape", "Close", "a click outside") {
    "Escape" => tab.press("escape")
    "Close" => tab.click("Close")
    else => {
      tab.point_at(css("dialog"), -100.0, 300.0)
      tab.pointer_down()
      tab.pointer_up()
    }
  }

  expect becomes_true(1s, () => tab.count(css("dialog")) == 0)
  expect tab.texts(css(".top .badge")) == ["57"] and tab.is_focused("Cupboard")
}

test "parts can be put in, whatever count was typed" {
  set_time_limit(120s)
  tab = open_tab(needs_an_hdmi_cable)
  tab.click("Cupboard")
  typed = each(0, 1_000_000, 1_000_001, 2.pow(53), 2.pow(56) - 1, 2.pow(56), Int.max_value())
  tab.type("DisplayPort-to-HDMI cable in stock", "{typed}")
  tab.press("enter")
  tab.click("One more DisplayPort-to-HDMI cable")
  tab.click("Close")
  tab.click(close_button)
  expect tab.is_visible("Ticket closed: 1 out of the cupboard, 1 in.")
}

test "a count that's too large doesn't stay in its field" {
  tab = open_tab("/")
  tab.click("Cupboard")
  tab.type("HDMI cable in stock", "1000001")
  tab.press("tab")
  expect tab.value("HDMI cable in stock") == "3"
}

test "One more of a part whose count can't go up is refused, with a warning" {
  tab = open_tab("/")
  tab.store(:local, "cupboard", `{"counts":[["dp_to_hdmi",72057594037927936],["hdmi",3]]}`)
  tab.click("Cupboard")
  tab.click("One more DisplayPort-to-HDMI cable")
  expect tab.count(css(".toast[data-kind=warning]")) == 1
  expect tab.is_visible(
    "DisplayPort-to-HDMI cable: the count is too large to add to. Retype it in the cupboard."
  )
  expect tab.value("DisplayPort-to-HDMI cable in stock") == "72057594037927936"
}

fn sorted_by_stock() -> BrowserTab {
  tab = open_tab("/")
  tab.click("Cupboard")
  tab.click("In stock")
  tab
}

fn titles(tab: BrowserTab) -> List<Text> { tab.texts(css("tbody .title strong")) }

// The usual counts, but for one part's.
fn usual_but(part: Part, count: Int) -> List<Int> {
  Part.all.map(it => if it == part { count } else { Int(Cupboard.usual().count(it)) })
}

test "in the sorted cupboard, three clicks in one place change one part's count by three" {
  set_time_limit(120s)
  (button, part, count) = each(("One more", Part.harbor, 3), ("One fewer", Part.hdmi, 0))
  pause = each(50ms, 700ms)
  tab = sorted_by_stock()
  tab.hover("{button} {part.title}")
  for _ in 0..3 {
    tab.pointer_down()
    tab.pointer_up()
    wait(pause)
  }

  expect saved_counts(tab, Part.all) == usual_but(part, count)
}

test "pressing One fewer down to 0 by keyboard keeps the focus there" {
  set_time_limit(120s)
  tab = sorted_by_stock()
  tab.press_in("One fewer HDMI splitter", "enter")
  expect tab.value("HDMI splitter in stock") == "0" and tab.is_focused("One fewer HDMI splitter")
  tab.press("enter")
  expect saved_counts(tab, Part.all) == usual_but(:splitter, 0)
}

test "however a count changes, only sorting moves a row, and the focus stays where it was" {
  set_time_limit(240s)
  var rng = random.new(each(0..3)), cupboard = Cupboard.usual(), sorts = 1
  tab = sorted_by_stock()
  var order = titles(tab)
  for _ in 0..25 {
    part = Part.all[rng.below(Part.all.size)]
    var control = "{part.title} in stock"
    match rng.below(6) {
      0 => {
        control = "One more {part.title}"
        tab.press_in(control, "enter")
        cupboard.put_in(part)
      }
      1 => {
        control = "One fewer {part.title}"
        for _ in 0..2 {
          if cupboard.take_out(part) { tab.press_in(control, "space") } else { tab.focus(control) }
        }
      }
      2 => {
        cupboard.set(part, rng.below(9))
        tab.type(control, "{cupboard.count(part)}")
        tab.press("enter")
      }
      3 => {
        tab.focus(control)
        cupboard.set(part, rng.below(9))
        tab.store(:local, "cupboard", json.encode(cupboard))
      }
      4 => {
        control = "Search the parts"
        for words in [part.title, ""] { tab.type(control, words) }
      }
      else => {
        // The heading sorts upward, then downward, and then not at all.
        control = "In stock"
        tab.click(control)
        sorts += 1
        sign = [0, 1, -1][sorts % 3]
        order = Part.all.sorted_by(it => sign * cupboard.count(it)).map(it => Text(it.title))
      }
    }

    expect titles(tab) == order and tab.is_focused(control)
    expect tab.value("{part.title} in stock") == "{cupboard.count(part)}"
  }
}

fn with_twelve_harbors_out_of_sight() -> BrowserTab {
  tab = open_tab("/")
  tab.click("Cupboard")
  tab.type("Harbor dock in stock", "12")
  tab.type("Search the parts", "beacon")
  tab
}

test "a reset asks first, even after a double click, and can still be undone" {
  set_time_limit(120s)
  tab = with_twelve_harbors_out_of_sight()
  tab.double_click("Reset the stock")
  expect saved_counts(tab, Part.all) == usual_but(:harbor, 12)
  expect tab.has_text(role(:dialog, "Reset the stock?"), "Every part's count will be replaced")
  if each("Cancel", "Escape") == "Cancel" { tab.click("Cancel") } else { tab.press("escape") }
  expect saved_counts(tab, Part.all) == usual_but(:harbor, 12) and tab.is_focused("Reset the stock")

  wait(1s)
  tab.click("Reset the stock")
  tab.click(confirm_reset)
  expect saved_counts(tab, Part.all) == usual_but(:harbor, 0)
  tab.click("Undo")
  expect saved_counts(tab, Part.all) == usual_but(:harbor, 12)
}
