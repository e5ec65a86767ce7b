import test_tabs { css, open_tab }

with test_tabs

test "a fix that needs no parts says which plug to move" {
  tab = open_tab("/?answers=blurry.heron.draft.2.dp.harbor.laptop.1.draft.1.hdmi.harbor.none")
  tab.click("See the fix")
  expect tab.texts(css("#fix h2")) == ["Replug what's already on the desk"]
  expect tab.texts(css(".steps li")) == [
    "Unplug the HDMI cable from the Harbor dock's HDMI socket.",
    "Plug the HDMI cable into the Heron 14's HDMI socket.",
  ]
  expect tab.texts(css("#fix .figures"))
    == ["5.6 of 9.8", "5.6 of 8.6", "5.6 of 17.2", "5.6 of 8.1", "5.6 of 8.1"]
  expect tab.texts(css("#fix .node small")) == ["Draft 27 · 1440p", "Draft 27 · 1440p"]
  expect tab.texts(css(".total strong")) == ["$0"] and tab.count(css(".parts li")) == 0
}

test "a spare takes the place of a backward cable" {
  tab = open_tab("/?answers=blank.heron.clerk.2.dp_to_hdmi.laptop.none")
  expect tab.texts(css("#fix h2")) == ["Take one HDMI cable from the cupboard"]
  expect tab.texts(css(".steps li")) == [
    "Take out the DisplayPort-to-HDMI cable.",
    "Plug the HDMI cable into the Heron 14's HDMI socket.",
    "Plug the HDMI cable into screen 1's HDMI socket.",
  ]
  expect tab.texts(css(".parts strong")) == ["HDMI cable", "DisplayPort-to-HDMI cable"]
  expect tab.texts(css(".parts small"))
    == ["From the cupboard", "No longer needed, so it goes in the cupboard"]
  expect tab.texts(css("#fix [data-tone=stock] strong")) == ["HDMI cable"]
}

test "what has to be bought is priced and added up" {
  // The Beacon is $139. Its HDMI socket needs a $14 cable, since no spare HDMI cable carries 4K.
  tab = open_tab("/?answers=blank.finch.vista.none.vista.none.vista.none")
  expect tab.texts(css("#fix h2")) == ["Buy 2 parts, for $153"]
  expect tab.texts(css("#fix [data-tone=shop] .flag")) == ["Buy for $139", "Buy for $14"]
  expect tab.texts(css(".parts small"))[..2] == ["Buy for $139", "Buy for $14"]
  expect tab.texts(css(".total strong")) == ["$153"]
  tab.click("Copy a note for the ticket")
  note = tab.copied() else panic("nothing was copied")
  expect note.contains("- Buy: Beacon graphics dock, $139\n- Buy: Premium HDMI cable, $14\n")
}

test "a desk that works gets no fix" {
  tab = open_tab("/?answers=copying.heron.clerk.1.hdmi.laptop.none")
  expect tab.count(css("#fix")) == 0 and not tab.is_visible("See the fix")
}

test "when nothing works, the page says whether one monitor is to blame" {
  too_big = open_tab("/?answers=blurry.dodo.clerk.none.vista.none.none")
  expect too_big.texts(css("#fix h2")) == ["No arrangement was found that works"]
  expect too_big.has_text(css("#fix"), "gets a 4K picture from the Dodo 15 to a Vista 32")
  too_many = open_tab("/?answers=blurry.dodo.draft.none.draft.none.draft.none")
  expect too_many.has_text(css("#fix"), "but not all of them together")
}

test "a cable stays in its adapter when the two are turned round together" {
  tab = open_tab(
    "/?answers=blank.dodo.ledger.1.hdmi_dvi.laptop.clerk.2.dp_hdmi_adapter.hdmi.none.none"
  )
  expect tab.texts(css(".steps li")) == [
    "Unplug the DisplayPort-to-HDMI adapter from screen 2's DisplayPort socket.",
    "Plug the DisplayPort-to-HDMI adapter into the Dodo 15's DisplayPort socket.",
    "Plug the HDMI cable into screen 2's HDMI socket.",
  ]
}

test "of two fixes that buy the same cable, the one with fewer new plugs is advised" {
  tab = open_tab("/?answers=blank.heron.clerk.3.vga.harbor.laptop.2.none")
  tab.store(:local, "cupboard", `{"counts":[]}`)
  expect tab.texts(css("#fix h2")) == ["Buy one HDMI cable, for $8"]
  expect tab.texts(css(".steps li")).filter(step => step.starts_with("Plug")) == [
    "Plug the HDMI cable into the Heron 14's HDMI socket.",
    "Plug the HDMI cable into screen 1's HDMI socket.",
  ]
}
