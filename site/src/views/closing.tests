import json
import random
import test_tabs { BrowserTab, css, open_blank_tab, open_tab }
import ../rules/catalog { Part }
import ../rules/cupboard { Cupboard }
import ../rules/marks { marks_from, write_marks }
import ../rules/traced { interview_from }
import ./marking { close_button, saved_counts }

with test_tabs

const close_first = "Close with the first fix"
const close_today = "Close with today's fix"

// Its fix takes the USB-C-to-DisplayPort cable, and leaves a DisplayPort cable over.
const loose_cable = "/?answers=blank.heron.clerk.1.hdmi.laptop.clerk.2.dp.none.none"

// Closing this puts a USB-C-to-DisplayPort adapter in the cupboard, which is a cheaper spare.
const frees_an_adapter =
  "/?answers=blank.heron.clerk.2.dp.c_dp_adapter.laptop.1.none&marks=broken-dp"

const cable_adapter_and_dp: List<Part> = [:c_to_dp, :c_dp_adapter, :dp]

fn closing_buttons(tab: BrowserTab) -> List<Text> { tab.texts(css("footer .primary")) }

fn expect_both_fixes(tab: BrowserTab) {
  expect tab.texts(css("#fix h2")) == ["Take one USB-C-to-DisplayPort adapter from the cupboard"]
  expect closing_buttons(tab) == [close_first, close_today]
  expect tab.has_text(css("footer .alert"), "This ticket's fix has changed")
  expect tab.texts(css("#first-fix li"))
    == ["From the cupboard: USB-C-to-DisplayPort cable", "Into the cupboard: DisplayPort cable"]
  expect tab.texts(css("#todays-fix li")) == ["From the cupboard: USB-C-to-DisplayPort adapter"]
}

test "a ticket whose fix has changed can be closed with the first, or with today's" {
  tab = open_tab(loose_cable)
  expect tab.texts(css("#fix h2")) == ["Take one USB-C-to-DisplayPort cable from the cupboard"]
  if each("another tab", "the same tab") == "another tab" {
    open_tab(frees_an_adapter).click(close_button)
  } else {
    tab.visit(frees_an_adapter)
    tab.click(close_button)
    tab.visit(loose_cable)
  }

  expect_both_fixes(tab)
  tab.reload()
  expect_both_fixes(tab)
  tab.click(close_first)
  expect saved_counts(tab, cable_adapter_and_dp) == [0, 1, 3]
  tab.click("Undo")
  expect saved_counts(tab, cable_adapter_and_dp) == [1, 1, 2]
  expect_both_fixes(tab)
  tab.click(close_today)
  expect saved_counts(tab, cable_adapter_and_dp) == [1, 0, 2]
}

// The models that the fix on show lists with a note that starts like this.
fn listed(tab: BrowserTab, note: Str) -> List<Part> {
  (names, notes) = (tab.texts(css(".parts strong")), tab.texts(css(".parts small")))
  Part.all.flat_map(part => {
    rows = List.filled_by(names.size, at => at).count(at => {
      names[at].cut_text(" #").0 == part.title and notes[at].starts_with(note)
    })

    List.filled(rows, part)
  })
}

// What someone who carried out the fix on show would take, buy and put back.
data Work { taken: List<Part>, bought: List<Part>, returned: List<Part> }

fn work_on_show(tab: BrowserTab) -> Work {
  Work {
    taken: listed(tab, "From the cupboard"),
    bought: listed(tab, "Buy for"),
    returned: listed(tab, "No longer needed"),
  }
}

fn restock(tab: BrowserTab, edit rng: random.Rng) {
  spares = List.filled_by(rng.below(60), _ => Part.all[rng.below(Part.all.size)])
  tab.store(:local, "cupboard", json.encode(Cupboard.holding(spares)))
}

test "whatever happens before a ticket is closed, the counts follow the work that was done" {
  set_time_limit(240s)
  var changed = 0, refused = 0, unchanged = 0
  for seed in 0..60 {
    var rng = random.new(seed)
    interview = interview_from(u16(seed))
    marks = marks_from(u16(seed), interview.desk, odds: 6)
    (tab, other) = (open_blank_tab(browser: "{seed}"), open_blank_tab(browser: "{seed}"))
    restock(tab, edit rng)
    tab.visit("/?answers={interview.address()}&marks={write_marks(marks)}")
    if not tab.is_visible(close_button) { continue }
    first = work_on_show(tab)

    for step in 0..rng.below(5) {
      match rng.below(4) {
        0 => restock(tab, edit rng)
        1 => tab.reload()
        2 => tab.visit("/?answers={interview.address()}&marks={write_marks(marks.reversed())}")
        else => {
          other.visit("/?answers={interview_from(u16(1000 + 5 * seed + step)).address()}")
          if other.is_visible(close_button) { other.click(close_button) }
        }
      }
    }

    (today, buttons) = (work_on_show(tab), closing_buttons(tab))
    expect buttons.size == if today == first { 1 } else { 2 }
    (done, button) = if rng.below(3) > 0 { (first, 0) } else { (today, buttons.size - 1) }
    before = saved_counts(tab, Part.all)
    left = Part.all.map(part => before[Int(part)] - done.taken.count(it => it == part))
    tab.click(buttons[button])
    if left.any(count => count < 0) {
      refused += 1
    } else {
      if today == first { unchanged += 1 } else { changed += 1 }
      expect saved_counts(tab, Part.all)
        == Part.all.map(part => left[Int(part)] + done.returned.count(it => it == part))
      tab.click("Undo")
    }

    expect saved_counts(tab, Part.all) == before and closing_buttons(tab) == buttons
    tab.close()
    other.close()
  }

  expect changed >= 5 and refused >= 3 and unchanged >= 5
}
