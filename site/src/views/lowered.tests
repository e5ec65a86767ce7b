// Desks with a monitor that can never be sharp on their laptop.
import test_tabs { BrowserTab, css, open_blank_tab, open_tab }
import ../testing/page { close_button, closing_buttons, copied_note, saved_counts }

with test_tabs

const vista_and_blank_clerk =
  "/?answers=blank.dodo.vista.3.dp.laptop.clerk.2.dp_to_hdmi.laptop.none"

const only_1440p = "Screen 1 gets only 1440p, the most that the Dodo 15 can give it."
const swap_it = "Nothing in the catalog gets a 4K picture from the Dodo 15 to a Vista 32, so a sharp picture needs another monitor or laptop. Swap that monitor for a smaller one, or replace the laptop."

// The page and the note both give screen 1's size and the advice to swap it, and promise no more.
fn expect_the_limit_is_told(tab: BrowserTab) {
  for said in [tab.texts(css("#fix"))[0], copied_note(tab)] {
    expect said.contains(only_1440p) and said.contains(swap_it)
    expect not said.replace(swap_it, "").contains("sharp")
  }
}

test "a blank screen is mended, though the one beside it can never be sharp" {
  tab = open_tab(vista_and_blank_clerk)
  expect tab.texts(css(".findings h2"))
    == ["Screen 1 drops from 4K to 1440p", "Screen 2 stays blank"]
  expect tab.texts(css("#verdict .over .figures")) == ["12.5 of 8.6"]
  expect tab.texts(css("#fix h2")) == ["Take one HDMI cable from the cupboard"]
  expect tab.texts(css(".steps li")) == [
    "Take out the DisplayPort-to-HDMI cable.",
    "Plug the HDMI cable into the Dodo 15's HDMI socket.",
    "Plug the HDMI cable into screen 2's HDMI socket.",
  ]
  expect tab.texts(css("#fix .figures"))
    == ["5.6 of 8.6", "5.6 of 17.2", "3.2 of 4.0", "3.2 of 8.1"]
  expect tab.texts(css("#fix .node small")) == ["Vista 32 · blurry 1440p", "Clerk 24 · 1080p"]
  expect tab.count(css("#fix .over")) == 0
  expect_the_limit_is_told(tab)
  tab.click(close_button)
  expect saved_counts(tab, [:hdmi, :dp_to_hdmi]) == [2, 2]
}

test "with an empty cupboard, a cable is bought for the screen beside one that can never be sharp" {
  tab = open_blank_tab()
  tab.store(:local, "cupboard", `{"counts":[]}`)
  tab.visit(vista_and_blank_clerk)
  expect tab.texts(css("#fix h2")) == ["Buy one HDMI cable, for $8"]
  expect_the_limit_is_told(tab)
}

test "a blank screen that can never be sharp is mended at the largest size that can reach it" {
  tab = open_tab("/?answers=blank.dodo.vista.3.dp_to_hdmi.laptop.none")
  expect tab.texts(css("#fix h2")) == ["Replug what's already on the desk"]
  expect tab.texts(css(".steps li"))[2..] == [
    "Plug the DisplayPort-to-HDMI cable into the Dodo 15's DisplayPort socket.",
    "Plug the DisplayPort-to-HDMI cable into screen 1's HDMI 1 socket.",
  ]
  expect_the_limit_is_told(tab)
}

test "a desk that works at its planned sizes is left alone, with nothing to close" {
  tab = open_tab("/?answers=blurry.dodo.vista.3.dp.laptop.none")
  expect tab.texts(css("#fix h2")) == ["No rewiring would do better"]
  expect tab.count(css(".steps, footer .primary")) == 0
  expect_the_limit_is_told(tab)
}

test "a desk that's left alone gets a fix once its cable is broken, still at the lower size" {
  tab = open_tab("/?answers=blurry.dodo.vista.3.dp.laptop.none&marks=taken-2.taken-4")
  expect tab.texts(css("#fix h2")) == ["No rewiring would do better"]
  expect not tab.is_visible("See the fix") and closing_buttons(tab).is_empty()
  tab.click("DisplayPort cable is broken")
  expect tab.texts(css("#fix h2")) == ["Take one DisplayPort cable from the cupboard"]
  expect_the_limit_is_told(tab)
  expect copied_note(tab)
    .contains("\n- From the cupboard: DisplayPort cable #2\n- Throw away: DisplayPort cable\n")
  tab.click(close_button)
  expect saved_counts(tab, [:dp]) == [1]
}

test "two screens that can never be sharp are named in one sentence" {
  tab = open_tab("/?answers=blank.dodo.vista.none.clerk.none.vista.none")
  expect tab.texts(css("#fix h2")) == ["Buy one Spark graphics adapter, for $49"]
  for said in [tab.texts(css("#fix"))[0], copied_note(tab)] {
    expect said.contains("Screens 1 and 3 get only 1440p, the most that the Dodo 15 can give them.")
  }

  tab.click(close_button)
  expect tab.is_visible("Ticket closed: 3 out of the cupboard, 0 in.")
  expect saved_counts(tab, [:hdmi, :dp]) == [1, 1]
}

test "no size is lowered to make room for other screens" {
  drafts = open_tab("/?answers=blank.dodo.draft.none.draft.none.draft.none")
  expect drafts.texts(css("#fix :is(h2, .why, .alert)")) == [
    "No arrangement was found that works",
    "The Dodo 15 can drive each of these monitors, but not all of them together. Do without one, or replace the laptop.",
  ]
  vistas = open_tab("/?answers=blank.dodo.vista.none.vista.none.vista.none")
  said = vistas.texts(css("#fix :is(h2, .why, .alert)"))
  expect said == [
    "No arrangement was found that works",
    "Even with the Vista 32 at 1440p, the Dodo 15 can't drive all of these monitors together. Do without one, or replace the laptop.",
    "Screens 1, 2 and 3 can get only 1440p, the most that the Dodo 15 can give them. {swap_it}",
  ]
  expect copied_note(vistas).ends_with("{said[0]}. {said[1]}\n{said[2]}")
  expect closing_buttons(vistas).is_empty()
}

test "a planned size isn't lowered further for a mark" {
  tab = open_tab("/?answers=blurry.dodo.vista.1.hdmi.laptop.none")
  tab.click("DisplayPort socket is taken")
  expect tab.texts(css("#fix h2")) == ["Buy one Spark graphics adapter, for $49"]
  expect tab.is_visible("Without the marks, it would spend $0.")
  expect_the_limit_is_told(tab)
  tab.click("USB-A socket is taken")
  expect tab.texts(css("#fix h2")) == ["The marks rule out every fix"]
  expect tab.has_text(css("#fix"), swap_it)
}

test "when the marks rule out every fix, the note still gives the size and what to throw away" {
  tab = open_tab("/?answers=blank.dodo.vista.1.hdmi.laptop.none&marks=broken-hdmi.taken-1.taken-4")
  expect tab.is_visible("See the fix") and closing_buttons(tab).is_empty()
  lines = copied_note(tab).lines().map(line => Text(line))
  expect lines[lines.size - 3..] == [
    "The marks rule out every fix. Without them, there's one for $0. See whether a dock can go, or a socket can be freed.",
    "Screen 1 can get only 1440p, the most that the Dodo 15 can give it. {swap_it}",
    "- Throw away: HDMI cable",
  ]
}
