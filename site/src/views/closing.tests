import json
import random
import test_tabs { BrowserTab, css, open_blank_tab, open_tab }
import ../rules/catalog { Part }
import ../rules/cupboard { Cupboard }
import ../rules/marks { write_marks }
import ../samples { Sample }
import ../testing/generators { interview_from, marks_from }
import ../testing/page {
  close_button, close_first, close_today, closing_buttons, needs_an_hdmi_cable, saved_counts,
}

with test_tabs

// Its fix takes the USB-C-to-DisplayPort cable, and leaves a DisplayPort cable over.
const loose_cable = "/?answers=blank.heron.clerk.1.hdmi.laptop.clerk.2.dp.none.none"

// Closing this puts a USB-C-to-DisplayPort adapter in the cupboard, which is a cheaper spare.
const frees_an_adapter =
  "/?answers=blank.heron.clerk.2.dp.c_dp_adapter.laptop.1.none&marks=broken-dp"

const cable_adapter_and_dp: List<Part> = [:c_to_dp, :c_dp_adapter, :dp]

fn expect_both_fixes(tab: BrowserTab) {
  expect tab.texts(css("#fix h2")) == ["Take one USB-C-to-DisplayPort adapter from the cupboard"]
  expect closing_buttons(tab) == [close_first, close_today]
  expect tab.has_text(css("footer .alert"), "This ticket's fix has changed")
  expect tab.texts(css("#first-fix li"))
    == ["From the cupboard: USB-C-to-DisplayPort cable", "Into the cupboard: DisplayPort cable"]
  expect tab.texts(css("#todays-fix li")) == ["From the cupboard: USB-C-to-DisplayPort adapter"]
}

test "a ticket whose fix has changed can be closed with the first, or with today's" {
  tab = open_tab(loose_cable)
  expect tab.texts(css("#fix h2")) == ["Take one USB-C-to-DisplayPort cable from the cupboard"]
  if each("another tab", "the same tab") == "another tab" {
    open_tab(frees_an_adapter).click(close_button)
  } else {
    tab.visit(frees_an_adapter)
    tab.click(close_button)
    tab.visit(loose_cable)
  }

  expect_both_fixes(tab)
  tab.reload()
  expect_both_fixes(tab)
  tab.click(close_first)
  expect saved_counts(tab, cable_adapter_and_dp) == [0, 1, 3]
  tab.click("Undo")
  expect saved_counts(tab, cable_adapter_and_dp) == [1, 1, 2]
  expect_both_fixes(tab)
  tab.click(close_today)
  expect saved_counts(tab, cable_adapter_and_dp) == [1, 0, 2]
}

fn type_count(tab: BrowserTab, part: Part, count: Int) {
  tab.click("Cupboard")
  tab.type("Search the parts", part.title)
  tab.type("{part.title} in stock", "{count}")
  tab.click("Close")
}

fn expect_one_fix(tab: BrowserTab, headline: Str) {
  expect tab.texts(css("#fix h2")) == [headline]
  expect closing_buttons(tab).size == 1 and not tab.has_text(css("footer"), "has changed")
}

test "a closing that leaves the fix as it was isn't mentioned, and nor is a missing spare" {
  tab = open_tab(loose_cable)
  open_tab(needs_an_hdmi_cable).click(close_button)
  expect_one_fix(tab, "Take one USB-C-to-DisplayPort cable from the cupboard")
  twin = open_tab(loose_cable)
  tab.click("USB-C-to-DisplayPort cable isn't there")
  for it in [tab, twin] { expect_one_fix(it, "Take 2 parts from the cupboard") }

  // That fix is now the first.
  open_tab(frees_an_adapter).click(close_button)
  expect tab.texts(css("#first-fix li")) == [
    "From the cupboard: HDMI cable",
    "From the cupboard: USB-C-to-HDMI adapter",
    "Into the cupboard: DisplayPort cable",
  ]
}

test "undoing a missing spare brings back the first fix, unless the ticket has been closed" {
  tab = open_tab(loose_cable)
  open_tab(frees_an_adapter).click(close_button)
  tab.click("USB-C-to-DisplayPort adapter isn't there")
  expect_one_fix(tab, "Take one USB-C-to-DisplayPort cable from the cupboard")
  if each("open", "closed") == "open" {
    tab.click("Undo")
    expect_both_fixes(tab)
  } else {
    tab.click(close_button)
    tab.click(css(".toast[data-kind=info] button", text: "Undo"))
    tab.visit(loose_cable)
    expect_one_fix(tab, "Take one USB-C-to-DisplayPort adapter from the cupboard")
  }
}

test "a first fix whose spare has gone is listed, but can't be booked" {
  tab = open_tab(loose_cable)
  type_count(tab, :c_to_dp, 0)
  before = saved_counts(tab, Part.all)
  tab.click(close_first)
  expect tab.is_visible("One of those spares has just been taken.")
  expect saved_counts(tab, Part.all) == before and tab.address() == loose_cable
  expect closing_buttons(tab) == [close_first, close_today]
}

test "a fix that was shown between the first and today's isn't offered" {
  tab = open_tab(needs_an_hdmi_cable)
  type_count(tab, :hdmi, 0)
  expect tab.texts(css("#fix h2")) == ["Take one USB-C-to-DisplayPort cable from the cupboard"]
  type_count(tab, :c_to_dp, 0)
  left_over = "Into the cupboard: DisplayPort-to-HDMI cable"
  expect tab.texts(css("#first-fix li")) == ["From the cupboard: HDMI cable", left_over]
  expect tab.texts(css("#todays-fix li")) == ["Buy: HDMI cable", left_over]
  expect closing_buttons(tab) == [close_first, close_today]
  type_count(tab, :hdmi, 1)
  expect_one_fix(tab, "Take one HDMI cable from the cupboard")
}

test "a part that was bought isn't taken from the cupboard, though one has come in since" {
  tab = open_tab("/?answers={Sample.thin_laptop.answers}")
  tab.store(:local, "cupboard", json.encode(Cupboard.holding([:beacon])))
  expect tab.texts(css("#first-fix li")) == ["Buy: Beacon graphics dock"]
  expect tab.texts(css("#todays-fix li")) == ["From the cupboard: Beacon graphics dock"]
  tab.click(close_first)
  expect saved_counts(tab, [:beacon]) == [1]
}

test "closing forgets the first fix, and the warning about closing twice is for both" {
  tab = open_tab(loose_cable)
  tab.click(close_button)
  tab.store(:local, "cupboard", json.encode(Cupboard.holding([:c_dp_adapter])))
  tab.visit(loose_cable)
  expect_one_fix(tab, "Take one USB-C-to-DisplayPort adapter from the cupboard")
  tab.store(:local, "cupboard", json.encode(Cupboard.holding([:c_to_dp])))
  expect tab.has_text(css("footer .alert"), "A ticket with the same answers was closed")
  expect closing_buttons(tab) == [
    "It's another desk, so close with the first fix",
    "It's another desk, so close with today's fix",
  ]
}

test "a tab that hasn't heard of a closing books neither fix at the first press" {
  elsewhere = open_tab(loose_cable, browser: "another")
  elsewhere.click(close_button)
  tab = open_tab(loose_cable)
  open_tab(frees_an_adapter).click(close_button)
  tab.store(:local, "closings", elsewhere.stored(:local, "closings"), is_heard: false)
  tab.click(each(close_first, close_today))
  expect tab.is_visible("A ticket with the same answers has just been closed.")
  expect saved_counts(tab, cable_adapter_and_dp) == [1, 1, 2]
}

test "a tab that still shows a closed ticket remembers its next fix, until that's undone" {
  (tab, twin) = (open_tab(loose_cable), open_tab(loose_cable))
  tab.click(close_button)
  expect_one_fix(twin, "Take 2 parts from the cupboard")
  open_tab(frees_an_adapter).click(close_button)
  expect twin.texts(css("#first-fix li")).has("From the cupboard: USB-C-to-HDMI adapter")
  tab.click("Undo")
  for it in [tab, twin] { expect_both_fixes(it) }
}

test "a ticket with other marks has a first fix of its own" {
  tab = open_tab(loose_cable)
  open_tab(frees_an_adapter).click(close_button)
  tab.click("USB-A socket is taken")
  expect_one_fix(tab, "Take one USB-C-to-DisplayPort adapter from the cupboard")
  tab.back()
  expect_both_fixes(tab)
}

test "a first fix outlasts 99 other tickets, counting from when its own was last opened" {
  set_time_limit(240s)
  (tab, other) = (open_tab(loose_cable), open_tab(frees_an_adapter))
  other.click(close_button)
  tab.reload()
  monitors = ["ledger", "clerk", "draft"]
  for number in 0..100 {
    expect closing_buttons(tab).size == 2
    laptop = ["heron", "finch", "kestrel", "osprey"][number % 4]
    screens = "{monitors[number / 4 % 3]}.none.{monitors[number / 12 % 3]}.none.none"
    other.visit("/?answers={["blank", "blurry", "copying"][number / 36]}.{laptop}.{screens}")
  }

  expect closing_buttons(tab).size == 1
}

test "first fixes that can't be read are reported, and start afresh" {
  tab = open_tab("/")
  tab.store(:local, "first-fixes", "damaged")
  tab.visit(loose_cable)
  expect tab.is_visible("The tickets' first fixes couldn't be read, so they start afresh.")
  open_tab(frees_an_adapter).click(close_button)
  expect_both_fixes(tab)
}

// The text is written out, so that no change to the code can change it too.
test "the cupboard, closings and first fixes that a browser has already saved still work" {
  tab = open_blank_tab()
  tab.store(:local, "cupboard", `{"counts":[["c_to_dp",1],["c_dp_adapter",1]]}`)
  tab.store(
    :local,
    "closings",
    `{"all":[{"answers":"blank.heron.clerk.1.hdmi.laptop.clerk.2.dp.none.none","at":"2027-01-05T12:00:00Z"}]}`,
  )
  tab.store(
    :local,
    "first-fixes",
    `{"all":[{"ticket":"blank.heron.clerk.1.hdmi.laptop.clerk.2.dp.none.none&taken-2.taken-4","fix":{"taken":["c_to_dp"],"bought":[],"returned":["dp"]}}]}`,
  )
  tab.visit("{loose_cable}&marks=taken-4.taken-2")
  expect not tab.screen().contains("couldn't be read")
  expect tab.is_visible("A ticket with the same answers was closed in this browser on Jan 5, 2027.")
  expect tab.texts(css("#fix h2")) == ["Take one USB-C-to-DisplayPort adapter from the cupboard"]
  expect closing_buttons(tab) == [
    "It's another desk, so close with the first fix",
    "It's another desk, so close with today's fix",
  ]
  tab.click("It's another desk, so close with the first fix")
  expect saved_counts(tab, cable_adapter_and_dp) == [0, 1, 1]
}

// The models that the fix on show lists with a note that starts like this.
fn listed(tab: BrowserTab, note: Str) -> List<Part> {
  (names, notes) = (tab.texts(css(".parts strong")), tab.texts(css(".parts small")))
  Part.all.flat_map(part => {
    rows = List.filled_by(names.size, at => at).count(at => {
      names[at].cut_text(" #").0 == part.title and notes[at].starts_with(note)
    })

    List.filled(rows, part)
  })
}

// What someone who carried out the fix on show would take, buy and put back.
data Work { taken: List<Part>, bought: List<Part>, returned: List<Part> }

fn work_on_show(tab: BrowserTab) -> Work {
  Work {
    taken: listed(tab, "From the cupboard"),
    bought: listed(tab, "Buy for"),
    returned: listed(tab, "No longer needed"),
  }
}

fn restock(tab: BrowserTab, edit rng: random.Rng) {
  spares = List.filled_by(rng.below(60), _ => Part.all[rng.below(Part.all.size)])
  tab.store(:local, "cupboard", json.encode(Cupboard.holding(spares)))
}

test "whatever happens before a ticket is closed, the counts follow the work that was done" {
  set_time_limit(480s)
  var changed = 0, refused = 0, unchanged = 0
  for seed in 0..60 {
    var rng = random.new(seed)
    interview = interview_from(u16(seed))
    marks = marks_from(u16(seed), interview.desk, odds: 6)
    (tab, other) = (open_blank_tab(browser: "{seed}"), open_blank_tab(browser: "{seed}"))
    restock(tab, edit rng)
    tab.visit("/?answers={interview.address()}&marks={write_marks(marks)}")
    if not tab.is_visible(close_button) { continue }
    first = work_on_show(tab)

    for step in 0..rng.below(5) {
      match rng.below(4) {
        0 => restock(tab, edit rng)
        1 => tab.reload()
        2 => tab.visit("/?answers={interview.address()}&marks={write_marks(marks.reversed())}")
        else => {
          other.visit("/?answers={interview_from(u16(1000 + 5 * seed + step)).address()}")
          if other.is_visible(close_button) { other.click(close_button) }
        }
      }
    }

    (today, buttons) = (work_on_show(tab), closing_buttons(tab))
    expect buttons.size == if today == first { 1 } else { 2 }
    (done, button) = if rng.below(3) > 0 { (first, 0) } else { (today, buttons.size - 1) }
    before = saved_counts(tab, Part.all)
    left = Part.all.map(part => before[Int(part)] - done.taken.count(it => it == part))
    tab.click(buttons[button])
    if left.any(count => count < 0) {
      refused += 1
    } else {
      if today == first { unchanged += 1 } else { changed += 1 }
      expect saved_counts(tab, Part.all)
        == Part.all.map(part => left[Int(part)] + done.returned.count(it => it == part))
      tab.click("Undo")
    }

    expect saved_counts(tab, Part.all) == before and closing_buttons(tab) == buttons
    tab.close()
    other.close()
  }

  expect changed >= 5 and refused >= 3 and unchanged >= 5
}
