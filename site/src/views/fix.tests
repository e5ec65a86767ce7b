import test_tabs { css, open_tab }
import ../rules/catalog { Part }
import ../samples { Sample }
import ../testing/page { close_button, close_today, copied_note, needs_an_hdmi_cable, saved_counts }

with test_tabs

test "a fix that needs no parts says which plug to move" {
  tab = open_tab("/?answers=blurry.heron.draft.2.dp.harbor.laptop.1.draft.1.hdmi.harbor.none")
  tab.click("See the fix")
  expect tab.texts(css("#fix h2")) == ["Replug what's already on the desk"]
  expect tab.texts(css(".steps li")) == [
    "Unplug the HDMI cable from the Harbor dock's HDMI socket.",
    "Plug the HDMI cable into the Heron 14's HDMI socket.",
  ]
  expect tab.texts(css("#fix .figures"))
    == ["5.6 of 9.8", "5.6 of 8.6", "5.6 of 17.2", "5.6 of 8.1", "5.6 of 8.1"]
  expect tab.texts(css("#fix .node small")) == ["Draft 27 · 1440p", "Draft 27 · 1440p"]
  expect tab.texts(css(".total strong")) == ["$0"] and tab.count(css(".parts li")) == 0
}

test "a spare takes the place of a backward cable" {
  tab = open_tab(needs_an_hdmi_cable)
  expect tab.texts(css("#fix h2")) == ["Take one HDMI cable from the cupboard"]
  expect tab.texts(css(".steps li")) == [
    "Take out the DisplayPort-to-HDMI cable.",
    "Plug the HDMI cable into the Heron 14's HDMI socket.",
    "Plug the HDMI cable into screen 1's HDMI socket.",
  ]
  expect tab.texts(css(".parts strong")) == ["HDMI cable", "DisplayPort-to-HDMI cable"]
  expect tab.texts(css(".parts small"))
    == ["From the cupboard", "No longer needed, so it goes in the cupboard"]
  expect tab.texts(css("#fix [data-tone=stock] strong")) == ["HDMI cable"]
}

test "what has to be bought is priced and added up" {
  // The Beacon is $139. Its HDMI socket needs a $14 cable, since no spare HDMI cable carries 4K.
  tab = open_tab("/?answers=blank.finch.vista.none.vista.none.vista.none")
  expect tab.texts(css("#fix h2")) == ["Buy 2 parts, for $153"]
  expect tab.texts(css("#fix [data-tone=shop] .flag")) == ["Buy for $139", "Buy for $14"]
  expect tab.texts(css(".parts small"))[..2] == ["Buy for $139", "Buy for $14"]
  expect tab.texts(css(".total strong")) == ["$153"]
  note = copied_note(tab)
  expect note.contains("- Buy: Beacon graphics dock, $139\n- Buy: Premium HDMI cable, $14\n")
}

test "a desk that works gets no fix" {
  tab = open_tab("/?answers=copying.heron.clerk.1.hdmi.laptop.none")
  expect tab.count(css("#fix")) == 0 and not tab.is_visible("See the fix")
}

test "with no fix, the page names a monitor that can never be sharp, or says there are too many" {
  too_big = open_tab("/?answers=blurry.dodo.draft.none.vista.none.draft.none")
  expect too_big.texts(css("#fix h2")) == ["No arrangement was found that works"]
  expect too_big.has_text(css("#fix"), "gets a 4K picture from the Dodo 15 to a Vista 32")
  too_many = open_tab("/?answers=blurry.dodo.draft.none.draft.none.draft.none")
  expect too_many.has_text(css("#fix"), "but not all of them together")
}

test "a cable stays in its adapter when the two are turned round together" {
  tab = open_tab(
    "/?answers=blank.dodo.ledger.1.hdmi_dvi.laptop.clerk.2.dp_hdmi_adapter.hdmi.none.none"
  )
  expect tab.texts(css(".steps li")) == [
    "Unplug the DisplayPort-to-HDMI adapter from screen 2's DisplayPort socket.",
    "Plug the DisplayPort-to-HDMI adapter into the Dodo 15's DisplayPort socket.",
    "Plug the HDMI cable into screen 2's HDMI socket.",
  ]
}

test "of two fixes that buy the same cable, the one with fewer new plugs is advised" {
  tab = open_tab("/?answers=blank.heron.clerk.3.vga.harbor.laptop.2.none")
  tab.store(:local, "cupboard", `{"counts":[]}`)
  expect tab.texts(css("#fix h2")) == ["Buy one HDMI cable, for $8"]
  expect tab.texts(css(".steps li")).filter(step => step.starts_with("Plug")) == [
    "Plug the HDMI cable into the Heron 14's HDMI socket.",
    "Plug the HDMI cable into screen 1's HDMI socket.",
  ]
}

test "Walt's splitter comes out and goes in the cupboard, until that's undone" {
  tab = open_tab("/?answers={Sample.third_screen.answers}")
  expect tab.texts(css("h1, #fix h2"))
    == ["The HDMI splitter passes only one picture", "Replug what's already on the desk"]
  expect tab.texts(css(".steps li")) == [
    "Take out the HDMI splitter.",
    "Plug the HDMI cable into the Osprey 16's HDMI socket.",
    "Plug the HDMI–DVI cable into the Harbor dock's HDMI socket.",
  ]
  expect tab.texts(css("#fix .node strong")).sorted() == [
    "DisplayPort cable", "HDMI cable", "HDMI–DVI cable", "Harbor dock", "Osprey 16", "Screen 1",
    "Screen 2", "Screen 3",
  ]
  expect tab.texts(css(".parts :is(strong, small)"))
    == ["HDMI splitter", "No longer needed, so it goes in the cupboard"]
  tab.click(close_button)
  expect saved_counts(tab, [:splitter]) == [2]
  tab.click("Undo")
  expect saved_counts(tab, [:splitter]) == [1]
}

test "a splitter comes out whether the adapter for its other screen is fetched or bought" {
  tab = open_tab(
    "/?answers=copying.heron.clerk.1.hdmi.splitter.2.laptop.clerk.1.hdmi-2.splitter.none"
  )
  steps: List<Text> = [
    "Take out the HDMI splitter.",
    "Plug the USB-C-to-HDMI adapter into the Heron 14's left USB-C socket.",
    "Plug the HDMI cable into the USB-C-to-HDMI adapter's HDMI socket.",
    "Plug the HDMI cable #2 into the Heron 14's HDMI socket.",
  ]
  expect tab.texts(css("#fix h2")) == ["Take one USB-C-to-HDMI adapter from the cupboard"]
  expect tab.texts(css(".steps li")) == steps
  tab.store(:local, "cupboard", `{"counts":[]}`)
  expect tab.texts(css("#fix h2")) == ["Buy one USB-C-to-HDMI adapter, for $15"]
  expect tab.texts(css(".steps li")) == steps
  tab.click(close_today)
  expect saved_counts(tab, [:splitter]) == [1] and saved_counts(tab, Part.all).sum() == 1
}

test "a hub comes out, and its screen's cable goes into the laptop" {
  tab = open_tab("/?answers=blurry.dodo.draft.2.dp.dp_hub.2.laptop.clerk.1.dp_to_hdmi.dp_hub.none")
  expect tab.texts(css("#fix h2")) == ["Take one HDMI cable from the cupboard"]
  expect tab.texts(css(".steps li")) == [
    "Take out the DisplayPort hub.",
    "Take out the DisplayPort-to-HDMI cable.",
    "Plug the DisplayPort cable into the Dodo 15's DisplayPort socket.",
    "Plug the HDMI cable into the Dodo 15's HDMI socket.",
    "Plug the HDMI cable into screen 2's HDMI socket.",
  ]
  tab.click(close_button)
  expect saved_counts(tab, [:dp_hub, :dp_to_hdmi, :hdmi]) == [1, 2, 2]
}

test "a sharp screen's splitter comes out too, on the page and in the note" {
  tab = open_tab(
    "/?answers=blank.heron.clerk.1.hdmi.splitter.2.laptop.clerk.2.c_to_dp.laptop.2.none"
  )
  expect tab.texts(css(".findings h2")) == ["Screen 1 is sharp at 1080p", "Screen 2 stays blank"]
  steps = tab.texts(css(".steps li"))
  expect steps == [
    "Take out the HDMI splitter.",
    "Unplug the USB-C-to-DisplayPort cable from the Heron 14's right USB-C socket.",
    "Plug the HDMI cable into the Heron 14's HDMI socket.",
    "Plug the USB-C-to-DisplayPort cable into the Heron 14's left USB-C socket.",
  ]
  numbered = List.filled_by(4, at => "{at + 1}. {steps[at]}").join("\n")
  expect copied_note(tab).ends_with("Fix: Replug what's already on the desk.\n{numbered}")
}

test "two splitters in a row both come out" {
  tab = open_tab(
    "/?answers=copying.heron.ledger.1.hdmi_dvi.splitter.2.splitter-2.2.laptop.clerk.1.hdmi.splitter-2.none"
  )
  expect tab.texts(css("#fix h2")) == ["Take one USB-C-to-HDMI adapter from the cupboard"]
  expect tab.texts(css(".steps li"))[..2]
    == ["Take out the HDMI splitter #2.", "Take out the HDMI splitter."]
  tab.click(close_button)
  expect saved_counts(tab, [:splitter]) == [3]
}

test "a hub comes out if a broken cable's screen leaves it, and stays if that screen can't" {
  tab = open_tab("/?answers=blank.dodo.clerk.2.dp.dp_hub.2.laptop.clerk.2.dp-2.dp_hub.none")
  tab.click("DisplayPort cable #2 is broken")
  expect tab.texts(css("#fix h2")) == ["Take one HDMI cable from the cupboard"]
  tab.click(close_button)
  expect saved_counts(tab, [:dp_hub, :hdmi, :dp]) == [1, 2, 2]
  tab.click("Undo")
  tab.click("HDMI socket is taken")
  expect tab.texts(css("#fix h2")) == ["Take one DisplayPort cable from the cupboard"]
  expect tab.texts(css("#fix .node strong")).has("DisplayPort hub")
  expect tab.texts(css(".parts strong")) == ["DisplayPort cable #3", "DisplayPort cable #2"]
}

test "a broken splitter isn't put in the cupboard" {
  tab = open_tab("/?answers={Sample.third_screen.answers}&marks=broken-splitter")
  expect tab.texts(css(".parts :is(strong, small)"))
    == ["HDMI splitter", "Broken, so throw it away"]
  tab.click(close_button)
  expect saved_counts(tab, [:splitter]) == [1]
}

test "a hub comes out of a dock, and the dock is left where it is with one screen" {
  tab = open_tab(
    "/?answers=blurry.osprey.draft.2.dp.dp_hub.2.harbor.laptop.draft.2.dp-2.dp_hub.none"
  )
  expect tab.texts(css("#fix h2")) == ["Take one HDMI cable from the cupboard"]
  expect tab.texts(css(".steps li")) == [
    "Take out the DisplayPort hub.",
    "Take out the DisplayPort cable #2.",
    "Plug the DisplayPort cable into the Harbor dock's DisplayPort socket.",
    "Plug the HDMI cable into the Osprey 16's HDMI socket.",
    "Plug the HDMI cable into screen 2's HDMI socket.",
  ]
}
