import test_tabs { BrowserTab, css, open_tab }
import ../rules/catalog { Part }
import ./marking { close_button, saved_counts }

with test_tabs

const close_first = "Close with the first fix"
const close_today = "Close with today's fix"

// Its fix takes the USB-C-to-DisplayPort cable, and leaves a DisplayPort cable over.
const loose_cable = "/?answers=blank.heron.clerk.1.hdmi.laptop.clerk.2.dp.none.none"

// Closing this puts a USB-C-to-DisplayPort adapter in the cupboard, which is a cheaper spare.
const frees_an_adapter =
  "/?answers=blank.heron.clerk.2.dp.c_dp_adapter.laptop.1.none&marks=broken-dp"

const cable_adapter_and_dp: List<Part> = [:c_to_dp, :c_dp_adapter, :dp]

fn closing_buttons(tab: BrowserTab) -> List<Text> { tab.texts(css("footer .primary")) }

fn expect_both_fixes(tab: BrowserTab) {
  expect tab.texts(css("#fix h2")) == ["Take one USB-C-to-DisplayPort adapter from the cupboard"]
  expect closing_buttons(tab) == [close_first, close_today]
  expect tab.has_text(css("footer .alert"), "This ticket's fix has changed")
  expect tab.texts(css("#first-fix li"))
    == ["From the cupboard: USB-C-to-DisplayPort cable", "Into the cupboard: DisplayPort cable"]
  expect tab.texts(css("#todays-fix li")) == ["From the cupboard: USB-C-to-DisplayPort adapter"]
}

test "a ticket whose fix has changed can be closed with the first, or with today's" {
  tab = open_tab(loose_cable)
  expect tab.texts(css("#fix h2")) == ["Take one USB-C-to-DisplayPort cable from the cupboard"]
  if each("another tab", "the same tab") == "another tab" {
    open_tab(frees_an_adapter).click(close_button)
  } else {
    tab.visit(frees_an_adapter)
    tab.click(close_button)
    tab.visit(loose_cable)
  }

  expect_both_fixes(tab)
  tab.reload()
  expect_both_fixes(tab)
  tab.click(close_first)
  expect saved_counts(tab, cable_adapter_and_dp) == [0, 1, 3]
  tab.click("Undo")
  expect saved_counts(tab, cable_adapter_and_dp) == [1, 1, 2]
  expect_both_fixes(tab)
  tab.click(close_today)
  expect saved_counts(tab, cable_adapter_and_dp) == [1, 0, 2]
}
