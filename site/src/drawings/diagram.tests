import test_tabs { BoundingBox, BrowserTab, css, open_tab }
import ../rules/marks { write_marks }
import ../samples { Sample }
import ../testing/generators { interview_from, marks_from }

with test_tabs

fn boxes(tab: BrowserTab, selector: Str) -> List<BoundingBox> {
  if tab.count(css(selector)) == 0 { [] } else { tab.bounding_boxes(css(selector)) }
}

fn is_inside(box: BoundingBox, frame: BoundingBox) -> Bool {
  frame.x <= box.x
    and box.x + box.width <= frame.x + frame.width
    and frame.y <= box.y
    and box.y + box.height <= frame.y + frame.height
}

// In both diagrams, each link's label is whole and in sight, and nothing else is in its place.
fn expect_clear_labels(tab: BrowserTab) {
  expect not tab.overflows_horizontally(css("html, figure, .joint"))
  (frames, labels, cards) = (boxes(tab, "figure"), boxes(tab, ".joint"), boxes(tab, ".node, .flag"))
  for at, label in labels {
    expect frames.any(frame => is_inside(label, frame))
    expect (labels[..at] + cards).filter(other => other.overlaps(label)) == []
  }

  flags = boxes(tab, ".flag")
  for at, flag in flags { expect not flags[..at].any(other => other.overlaps(flag)) }
}

test "on a phone, the labels of three cables into the laptop don't cover each other" {
  set_time_limit(120s)
  answers = each(
    "blurry.osprey.vista.3.mini_dp.laptop.vista.4.usb_c.laptop.clerk.1.thin_hdmi.laptop",
    "blurry.osprey.clerk.2.mini_dp.laptop.vista.1.hdmi.laptop.draft.2.c_to_dp.laptop",
    Sample.third_screen.answers,
  )
  tab = open_tab("/?answers={answers}")
  tab.resize(390, 800)
  expect tab.count(css("figure")) == 2
  expect_clear_labels(tab)
}

// These have the most lanes, the most columns, and the longest labels and flags.
const fullest: List<Text> = [
  "blank.osprey.clerk.none.clerk.none.clerk.none",
  "blank.heron.vista.3.dp.anchor.2.none.clerk.none.clerk.1.hdmi.pebble.2.none&marks=stays-pebble",
  "blank.heron.clerk.2.dp.anchor.2.none.clerk.1.hdmi.pebble.2.none.none&marks=stays-anchor.stays-pebble",
  "blank.osprey.vista.1.hdmi.splitter.2.dp_hdmi_adapter.anchor.2.usb_c.laptop.vista.2.hdmi-2.splitter.draft.2.dp.anchor",
  "blank.osprey.vista.3.mini_dp.laptop.vista.1.hdmi.splitter.2.dp_hdmi_adapter.dp_hub.2.c_dp_adapter.laptop.vista.3.dp.dp_hub",
]

test "on any desk, at any width from 390 up, every label is clear" {
  set_time_limit(480s)
  generated = List.filled_by(20, seed => {
    interview = interview_from(u16(seed))
    "{interview.address()}&marks={write_marks(marks_from(u16(seed), interview.desk))}"
  })

  tab = open_tab("/")
  for ticket in fullest + generated {
    tab.visit("/?answers={ticket}")
    expect tab.is_visible("Diagnosis")

    // At 530 the diagram has just lost a phone's styles, and at 970 it has just begun to run
    // across.
    for width in [390, 530, 970, 1280] {
      tab.resize(width, 800)
      expect_clear_labels(tab)
    }
  }
}
