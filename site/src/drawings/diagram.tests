import test_tabs { BoundingBox, BrowserTab, css, open_tab }
import ../samples { Sample }

with test_tabs

fn boxes(tab: BrowserTab, selector: Str) -> List<BoundingBox> {
  if tab.count(css(selector)) == 0 { [] } else { tab.bounding_boxes(css(selector)) }
}

fn is_inside(box: BoundingBox, frame: BoundingBox) -> Bool {
  frame.x <= box.x
    and box.x + box.width <= frame.x + frame.width
    and frame.y <= box.y
    and box.y + box.height <= frame.y + frame.height
}

// In both diagrams, each link's label is whole and in sight, and nothing else is in its place.
fn expect_clear_labels(tab: BrowserTab) {
  expect not tab.overflows_horizontally(css("html, figure, .joint"))
  (frames, labels, cards) = (boxes(tab, "figure"), boxes(tab, ".joint"), boxes(tab, ".node, .flag"))
  for at, label in labels {
    expect frames.any(frame => is_inside(label, frame))
    expect (labels[..at] + cards).filter(other => other.overlaps(label)) == []
  }
}

test "on a phone, the labels of three cables into the laptop don't cover each other" {
  set_time_limit(120s)
  answers = each(
    "blurry.osprey.vista.3.mini_dp.laptop.vista.4.usb_c.laptop.clerk.1.thin_hdmi.laptop",
    "blurry.osprey.clerk.2.mini_dp.laptop.vista.1.hdmi.laptop.draft.2.c_to_dp.laptop",
    Sample.third_screen.answers,
  )
  tab = open_tab("/?answers={answers}")
  tab.resize(390, 800)
  expect tab.count(css("figure")) == 2
  expect_clear_labels(tab)
}
