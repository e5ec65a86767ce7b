import json
import test_tabs { BrowserTab, css, open_blank_tab, open_tab, wait }
import ./rules/catalog { Part }
import ./rules/cupboard { Cupboard }
import ./samples { Sample }
import ./testing/page {
  close_again_button, close_button, closing_buttons, confirm_reset, copied_note,
  needs_an_hdmi_cable, saved_counts,
}

with test_tabs

const largest_count = 72057594037927936

// The date that's given beside the closing button, whose label has to agree.
fn warned_of(tab: BrowserTab) -> Text? {
  warning = tab.texts(css("footer .alert")).first()
  expect closing_buttons(tab) == [if warning is none { close_button } else { close_again_button }]
  (try warning).replace("A ticket with the same answers was closed in this browser on ", "")
}

test "closing a ticket books the spare out and the old cable in, once" {
  tab = open_tab("/?answers=blank.heron.clerk.2.dp_to_hdmi.laptop")
  tab.click("No more screens")
  tab.click(close_button)
  expect tab.is_visible("Ticket closed: 1 out of the cupboard, 1 in.") and tab.address() == "/"
  expect saved_counts(tab, [:hdmi, :dp_to_hdmi]) == [2, 2]
  tab.back()
  expect tab.is_visible("No more screens") and not tab.is_visible(close_button)
}

test "a part that's bought isn't taken from the cupboard" {
  tab = open_tab("/?answers=copying.finch.clerk.2.dp.harbor.laptop.1.clerk.1.hdmi.harbor.none")
  tab.click(close_button)
  expect tab.is_visible("Ticket closed: 0 out of the cupboard, 0 in.")
  expect tab.texts(css(".top .badge")) == ["20"]
}

test "Undo puts the stock back and reopens the ticket" {
  tab = open_tab(needs_an_hdmi_cable)
  tab.click(close_button)
  tab.click("Undo")
  expect saved_counts(tab, [:hdmi, :dp_to_hdmi]) == [3, 1]
  expect tab.address() == needs_an_hdmi_cable and warned_of(tab) is none
}

test "Undo is refused once another tab has used what was put back" {
  tab = open_tab(needs_an_hdmi_cable)
  tab.click(close_button)
  tab.store(:local, "cupboard", json.encode(Cupboard.holding([:hdmi])))
  tab.click("Undo")
  expect tab.is_visible("That can't be undone, since a part that was put back has gone.")
  expect saved_counts(tab, [:hdmi]) == [1]
  tab.visit(needs_an_hdmi_cable)
  expect warned_of(tab) is not none
}

test "two tabs can't both take the last spare" {
  (first, second) = (open_tab(needs_an_hdmi_cable), open_tab(needs_an_hdmi_cable))
  first.store(:local, "cupboard", json.encode(Cupboard.holding([:hdmi])))
  first.click(close_button)
  expect second.texts(css("#fix h2")) == ["Buy one HDMI cable, for $8"]
}

test "the note has the diagnosis, the parts and the steps" {
  tab = open_tab(needs_an_hdmi_cable)
  expect copied_note(tab) == """
    Reported: a blank screen on a desk with the Heron 14.
    Screen 1 (Clerk 24) stays blank.
    - The DisplayPort-to-HDMI cable is the wrong way round. It turns DisplayPort into HDMI, and can't do the reverse. Here its HDMI end faces the laptop.

    Fix: Take one HDMI cable from the cupboard.
    - From the cupboard: HDMI cable
    1. Take out the DisplayPort-to-HDMI cable.
    2. Plug the HDMI cable into the Heron 14's HDMI socket.
    3. Plug the HDMI cable into screen 1's HDMI socket.
    """
}

test "a double click closes the ticket once" {
  tab = open_tab(needs_an_hdmi_cable)
  tab.double_click(close_button)
  expect saved_counts(tab, [:hdmi]) == [2]
}

// How many of these cards are for this model. A second one's name ends in "#2".
fn cards_for(part: Part, names: [Text]) -> Int {
  names.count(name => name.cut_text(" #").0 == part.title)
}

test "the two diagrams and the saved cupboard account for every part" {
  set_time_limit(120s)
  tab = open_tab("/?answers={Sample.all[each(0..Sample.all.size)].answers}")
  (old_desk, new_desk) =
    (tab.texts(css("#verdict .node strong")), tab.texts(css("#fix .node strong")))
  bought = tab.texts(css("#fix [data-tone=shop] strong"))
  tab.click(close_button)
  for part in Part.all {
    spare = cards_for(part, old_desk + bought) - cards_for(part, new_desk)
    expect saved_counts(tab, [part]) == [Cupboard.usual().count(part) + spare]
  }

  tab.click("Undo")
  for part in Part.all {
    expect saved_counts(tab, [part]) == [Cupboard.usual().count(part)]
  }
}

test "a ticket that puts back a part whose count can't go up stays open until that's retyped" {
  tab = open_tab(needs_an_hdmi_cable)
  tab.store(:local, "cupboard", `{"counts":[["dp_to_hdmi",72057594037927936],["hdmi",3]]}`)
  tab.click(close_button)
  expect tab.is_visible(
    "DisplayPort-to-HDMI cable: the count is too large to add to. Retype it in the cupboard."
  )
  expect tab.address() == needs_an_hdmi_cable
  expect saved_counts(tab, [:hdmi, :dp_to_hdmi]) == [3, largest_count]

  tab.click("Cupboard")
  tab.type("DisplayPort-to-HDMI cable in stock", "1")
  tab.click("Close")
  expect warned_of(tab) is none
  tab.click(close_button)
  expect saved_counts(tab, [:hdmi, :dp_to_hdmi]) == [2, 2]
}

test "Undo is refused if the spare's count can't go up again" {
  tab = open_tab(needs_an_hdmi_cable)
  tab.click(close_button)
  tab.store(:local, "cupboard", `{"counts":[["dp_to_hdmi",2],["hdmi",72057594037927936]]}`)
  tab.click("Undo")
  expect tab.is_visible("HDMI cable: the count is too large to add to. Retype it in the cupboard.")
  expect tab.address() == "/"
  expect saved_counts(tab, [:hdmi, :dp_to_hdmi]) == [largest_count, 2]
  tab.visit(needs_an_hdmi_cable)
  expect warned_of(tab) is not none
}

test "a ticket that was closed in another tab gives the date, and can be closed for another desk" {
  (first, second) = (open_tab(needs_an_hdmi_cable), open_tab(needs_an_hdmi_cable))
  expect warned_of(second) is none
  first.click(close_button)
  expect saved_counts(first, [:hdmi, :dp_to_hdmi]) == [2, 2]
  expect warned_of(second) == "Mar 1, 2027."
  second.reload()
  expect warned_of(second) == "Mar 1, 2027."
  second.click(close_again_button)
  expect saved_counts(second, [:hdmi, :dp_to_hdmi]) == [1, 3]
  second.click("Undo")
  expect saved_counts(second, [:hdmi, :dp_to_hdmi]) == [2, 2]
  expect second.address() == needs_an_hdmi_cable and warned_of(second) == "Mar 1, 2027."

  expect warned_of(open_tab("/?answers={Sample.backward_cable.answers}")) is none
  expect warned_of(open_tab(needs_an_hdmi_cable, browser: "another")) is none
  expect warned_of(open_tab("{needs_an_hdmi_cable}.toaster")) is not none
}

test "the same wiring with another complaint gets no warning about closing twice" {
  tab = open_tab(needs_an_hdmi_cable)
  tab.click(close_button)
  tab.visit("/?answers=blurry.heron.clerk.2.dp_to_hdmi.laptop.none")
  expect warned_of(tab) is none
}

test "the warning about closing twice gives the latest date, in the reader's time zone" {
  tab = open_blank_tab()
  tab.set_time_zone("Pacific/Honolulu")
  tab.visit(needs_an_hdmi_cable)
  tab.click(close_button)
  wait(48h)
  tab.visit(needs_an_hdmi_cable)
  expect warned_of(tab) == "Feb 28, 2027."
  tab.click(close_again_button)
  expect warned_of(open_tab(needs_an_hdmi_cable)) == "Mar 2, 2027."
  tab.click("Undo")
  expect warned_of(tab) == "Feb 28, 2027."
}

test "a tab that hasn't heard of a closing warns at the first press, and books nothing" {
  elsewhere = open_tab(needs_an_hdmi_cable, browser: "another")
  elsewhere.click(close_button)
  tab = open_tab(needs_an_hdmi_cable)
  for key in ["cupboard", "closings"] {
    tab.store(:local, key, elsewhere.stored(:local, key), is_heard: false)
  }

  expect warned_of(tab) is none
  tab.click(close_button)
  expect tab.is_visible("A ticket with the same answers has just been closed.")
  expect saved_counts(tab, [:hdmi]) == [2] and warned_of(tab) is not none
  tab.click(close_again_button)
  expect saved_counts(tab, [:hdmi]) == [1]
}

test "a closing that's refused for a missing spare isn't remembered" {
  tab = open_tab(needs_an_hdmi_cable)
  tab.store(:local, "cupboard", json.encode(Cupboard.holding([])), is_heard: false)
  tab.click(close_button)
  expect tab.is_visible("One of those spares has just been taken.")
  tab.store(:local, "cupboard", json.encode(Cupboard.usual()))
  expect warned_of(tab) is none
}

test "a reset of the stock forgets no closing" {
  tab = open_tab(needs_an_hdmi_cable)
  tab.click(close_button)
  tab.click("Cupboard")
  tab.click("Reset the stock")
  tab.click(confirm_reset)
  tab.visit(needs_an_hdmi_cable)
  expect saved_counts(tab, [:hdmi]) == [3] and warned_of(tab) is not none
}

test "closings that can't be read are reported, and the cupboard keeps its counts" {
  tab = open_tab(needs_an_hdmi_cable)
  tab.store(:local, "cupboard", `{"counts":[["hdmi",7]]}`)
  tab.store(:local, "closings", "damaged")
  expect tab.texts(css(".alert"))
    == ["The list of closed tickets couldn't be read, so there's no warning about those."]
  tab.click(close_button)
  expect saved_counts(tab, [:hdmi]) == [6] and tab.count(css(".alert")) == 0
}
