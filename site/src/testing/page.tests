// What the page tests press, and how they read back what the page did.
import json
import test_tabs { BrowserTab, css }
import ../rules/catalog { Part }
import ../rules/cupboard { Cupboard }

pub const close_button = "It's fixed, so update the cupboard"
pub const close_again_button = "It's another desk, so update the cupboard"
pub const close_first = "Close with the first fix"
pub const close_today = "Close with today's fix"
pub const confirm_reset = "Replace every count"

// Its fix takes an HDMI cable from the cupboard, and leaves a DisplayPort-to-HDMI cable over.
pub const needs_an_hdmi_cable = "/?answers=blank.heron.clerk.2.dp_to_hdmi.laptop.none"

pub fn closing_buttons(tab: BrowserTab) -> List<Text> { tab.texts(css("footer .primary")) }

pub fn saved_counts(tab: BrowserTab, parts: [Part]) -> List<Int> {
  saved = tab.stored(:local, "cupboard") else panic("nothing was saved")
  cupboard = json.try_decode<Cupboard>(saved) else panic("it can't be read")
  parts.map(part => Int(cupboard.count(part)))
}

pub fn copied_note(tab: BrowserTab) -> Text {
  tab.click("Copy a note for the ticket")
  tab.copied() else panic("nothing was copied")
}
