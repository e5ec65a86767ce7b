import test_tabs { BrowserTab, css, open_blank_tab, open_tab }
import ../rules/catalog { Part }
import ../samples { Sample }
import ../testing/page { close_button, copied_note, saved_counts }

with test_tabs

const fine_wiring = "/?answers=blank.heron.clerk.1.hdmi.laptop.none"
const slow_dock = "/?answers=blurry.heron.vista.3.dp.harbor.laptop.1.clerk.1.hdmi.harbor.none"
const charging_lead = "/?answers=blank.heron.vista.3.dp.anchor.2.charging.laptop.2.none"

fn ticked(tab: BrowserTab) -> List<Text> { tab.texts(css("#marks label:has(:checked)")) }

// What the page says that the marks cost. The note has to say the same.
fn cost_of_marks(tab: BrowserTab) -> List<Text> {
  said = tab.texts(css("#fix .alert"))
  note = copied_note(tab)
  expect note.lines().filter(line => line.contains("the marks")).join("\n") == said.join("\n")
  said
}

test "a ticket offers its pieces, its docks, and the sockets that the tracing didn't use" {
  expect open_tab(slow_dock).texts(css("#marks :is(legend, label)")) == [
    "It's broken", "Harbor dock", "DisplayPort cable", "HDMI cable",
    "It has to stay", "Harbor dock",
    "It's taken", "Right USB-C socket", "HDMI socket", "USB-A socket",
  ]
  expect open_tab(fine_wiring).texts(css("#marks legend")) == ["It's broken", "It's taken"]
}

test "a broken cable is the limit, is replaced, and never reaches the cupboard" {
  tab = open_tab(fine_wiring)
  expect tab.texts(css("h1")) == ["The cables and adapters are fine"]
  expect tab.count(css("#verdict .alert")) == 1
  tab.click("HDMI cable is broken")
  expect tab.texts(css("h1")) == ["The HDMI cable is broken"]
  expect tab.texts(css(".findings h2")) == ["Screen 1 stays blank"]
  expect tab.count(css("#verdict .alert")) == 0
  expect tab.texts(css("#fix h2")) == ["Take one HDMI cable from the cupboard"]
  expect tab.texts(css(".steps li"))[0] == "Take out the HDMI cable."
  expect tab.texts(css(".parts :is(strong, small)"))
    == ["HDMI cable #2", "From the cupboard", "HDMI cable", "Broken, so throw it away"]
  tab.click(close_button)
  expect saved_counts(tab, [:hdmi]) == [2]
  tab.click("Undo")
  expect saved_counts(tab, [:hdmi]) == [3] and ticked(tab) == ["HDMI cable"]
  expect tab.address() == "{fine_wiring}&marks=broken-hdmi"
}

test "with an empty cupboard, a broken cable's replacement is bought" {
  tab = open_blank_tab()
  tab.store(:local, "cupboard", `{"counts":[]}`)
  tab.visit("{fine_wiring}&marks=broken-hdmi")
  expect tab.texts(css("#fix h2")) == ["Buy one HDMI cable, for $8"]
    and cost_of_marks(tab).is_empty()
  tab.click(close_button)
  expect tab.address() == "/" and saved_counts(tab, Part.all).sum() == 0
}

test "a broken cable leaves its bandwidth to the other screen, and the red link is still explained" {
  tab = open_tab("/?answers={Sample.shared_dock.answers}")
  tab.click("DisplayPort cable is broken")
  expect tab.texts(css(".findings h2")) == ["Screen 1 stays blank", "Screen 2 is sharp at 1440p"]
  expect tab.texts(css("#verdict .over .figures")) == ["11.2 of 9.8"]
  expect tab.texts(css(".findings h3 ~ p"))
    == ["The Harbor dock is too slow to share. It carries 9.8 Gb/s, where its screens need 11.2."]
  expect tab.texts(css("#fix h2")) == ["Take one HDMI cable from the cupboard"]
  tab.click(close_button)
  expect saved_counts(tab, [:hdmi, :dp]) == [2, 2]
}

test "a broken dock blanks both of its screens, and only its good cable is put away" {
  tab = open_tab("/?answers={Sample.shared_dock.answers}")
  tab.click("Harbor dock is broken")
  expect tab.texts(css(".findings h2")) == ["Screen 1 stays blank", "Screen 2 stays blank"]
  expect tab.texts(css("#fix h2")) == ["Take one USB-C-to-DisplayPort cable from the cupboard"]
  tab.click(close_button)
  expect saved_counts(tab, [:c_to_dp, :dp, :harbor]) == [0, 3, 0]
}

test "a dock that has to stay is moved aside, and drawn with no screen" {
  tab = open_tab(slow_dock)
  diagnosis = tab.texts(css("#verdict"))
  expect tab.texts(css(".parts strong")).has("Harbor dock")
  tab.click("Harbor dock has to stay")
  expect tab.texts(css("#verdict")) == diagnosis and cost_of_marks(tab).is_empty()
  expect tab.texts(css("#fix [data-tone=stays] :is(strong, .flag)")) == ["Harbor dock", "Stays"]
  expect tab.texts(css("#fix .joint")).last() == "right USB-C" and tab.count(css("#fix .over")) == 0
  expect tab.texts(css(".steps li")) == [
    "Take out the DisplayPort cable.",
    "Unplug the Harbor dock from the Heron 14's left USB-C socket.",
    "Unplug the HDMI cable from the Harbor dock's HDMI socket.",
    "Plug the USB-C-to-DisplayPort cable into the Heron 14's left USB-C socket.",
    "Plug the USB-C-to-DisplayPort cable into screen 1's DisplayPort socket.",
    "Plug the HDMI cable into the Heron 14's HDMI socket.",
    "Plug the Harbor dock into the Heron 14's right USB-C socket.",
  ]
  tab.click(close_button)
  expect saved_counts(tab, [:c_to_dp, :dp, :harbor]) == [0, 3, 0]
}

test "an Anchor stays on its charging cable, or keeps its screen if that's broken" {
  tab = open_tab(charging_lead)
  tab.click("Anchor Pro dock has to stay")
  expect tab.texts(css("#fix h2")) == ["Take one USB-C-to-DisplayPort cable from the cupboard"]
  expect tab.texts(css("#fix .node strong")) == [
    "Heron 14",
    "USB-C-to-DisplayPort cable",
    "Screen 1",
    "USB-C charging cable",
    "Anchor Pro dock",
  ]
  expect not tab.has_text(css(".steps"), "charging")
  tab.click("USB-C charging cable is broken")
  expect tab.texts(css("#fix h2")) == ["Take one USB-C video cable from the cupboard"]
  expect tab.texts(css(".steps li")) == [
    "Take out the USB-C charging cable.",
    "Plug the USB-C video cable into the Heron 14's left USB-C socket.",
    "Plug the USB-C video cable into the Anchor Pro dock's USB-C socket.",
  ]
  tab.click(close_button)
  expect saved_counts(tab, [:usb_c, :charging]) == [0, 2]
}

test "marks that rule out every fix are blamed, and the laptop isn't" {
  tab = open_tab(slow_dock)
  tab.click("Harbor dock has to stay")
  fix = tab.texts(css("#fix"))
  tab.click("Right USB-C socket is taken")
  why = "Without them, there's one for $0. See whether a dock can go, or a socket can be freed."
  for _ in 0..2 {
    expect tab.texts(css("#fix :is(h2, .why)")) == ["The marks rule out every fix", why]
    expect copied_note(tab).lines().last() == "The marks rule out every fix. {why}"
    expect not tab.is_visible(close_button)
    tab.reload()
  }

  tab.back()
  expect tab.texts(css("#fix")) == fix and tab.is_visible(close_button)
}

test "the marks aren't blamed if there's no fix without them either" {
  tab = open_tab("/?answers=blurry.dodo.vista.1.hdmi.laptop.vista.none.vista.none")
  fix = tab.texts(css("#fix"))
  tab.click("DisplayPort socket is taken")
  expect tab.texts(css("#fix")) == fix
  expect tab.has_text(css("#fix"), "Nothing in the catalog gets a 4K picture from the Dodo 15")
  tab.click("HDMI cable is broken")
  expect copied_note(tab).ends_with("or replace the laptop.\n- Throw away: HDMI cable")
}

test "a dock that has to stay can cost money, and the warning about closing disregards marks" {
  address = "/?answers=blurry.osprey.vista.3.dp.harbor.laptop.none"
  tab = open_tab(address)
  tab.click("Harbor dock has to stay")
  expect tab.texts(css("#fix h2")) == ["Buy one Mini DisplayPort cable, for $13"]
  expect not tab.has_text(css(".steps"), "Harbor")
  expect cost_of_marks(tab) == ["Without the marks, it would spend $0."]
  tab.click(close_button)
  tab.visit(address)
  expect tab.has_text(css("footer .alert"), "A ticket with the same answers was closed")
}

test "each socket that's taken makes the fix dearer" {
  tab = open_tab("/?answers={Sample.travel_hub.answers}")
  tab.click("HDMI socket is taken")
  expect tab.texts(css("#fix h2")) == ["Take one USB-C-to-HDMI adapter from the cupboard"]
  expect tab.has_text(css(".steps"), "adapter into the Kestrel Pro's right USB-C socket")
  tab.click("Right USB-C socket is taken")
  expect tab.texts(css("#fix h2")) == ["Buy one Beacon graphics dock, for $139"]
  expect tab.has_text(css(".steps"), "graphics dock into the Kestrel Pro's left USB-C socket")
  expect tab.texts(css("#fix [data-tone=stock] strong")) == ["DisplayPort cable"]
  expect cost_of_marks(tab) == ["Without the marks, it would spend $0."]
  tab.click(close_button)
  expect saved_counts(tab, [:pebble, :hdmi, :dp]) == [1, 4, 1]
}

test "a mark that spends no more has no cost, and changing an answer clears the marks" {
  tab = open_tab("/?answers={Sample.thin_laptop.answers}")
  tab.click("Front USB-C socket is taken")
  expect tab.texts(css("#fix h2")) == ["Buy one Beacon graphics dock, for $139"]
  expect cost_of_marks(tab).is_empty()
  expect tab.texts(css("#fix .joint > span:first-child"))
    == ["rear USB-C", "DisplayPort", "DisplayPort", "HDMI", "HDMI"]
  expect tab.texts(css(".parts li:last-child :is(strong, small)"))
    == ["Harbor dock", "No longer needed, so it goes in the cupboard"]
  tab.click("Harbor dock has to stay")
  expect tab.texts(css("#fix h2")) == ["The marks rule out every fix"]
  expect tab.has_text(css("#fix"), "Without them, there's one for $139.")

  tab.click(css(".trail li:nth-child(2) a", text: "Finch Air"))
  again = [
    "Finch Air", "Clerk 24", "DisplayPort", "DisplayPort cable", "Harbor dock", "Finch Air",
    "Rear USB-C", "Clerk 24", "HDMI", "HDMI cable", "Harbor dock", "No more screens",
  ]
  for answer in again { tab.click(css("a.choice[aria-label='{answer}']")) }
  expect tab.address() == "/?answers={Sample.thin_laptop.answers}" and ticked(tab).is_empty()
}

test "the note lists every mark, what's thrown away, and what the marks cost" {
  tab = open_tab(
    "/?answers=blank.osprey.vista.3.dp.harbor.laptop.none&marks=stays-harbor.broken-dp.taken-4"
  )
  expect copied_note(tab) == """
    Reported: a blank screen on a desk with the Osprey 16.
    Marked: Harbor dock has to stay.
    Marked: DisplayPort cable is broken.
    Marked: USB-A socket is taken.
    Screen 1 (Vista 32) stays blank.
    - The DisplayPort cable is broken. It's marked as broken, so nothing gets through it.
    - The Harbor dock's DisplayPort socket is too slow. It carries 8.6 Gb/s. A 4K picture needs 12.5.
    - The Harbor dock is too slow. It carries 9.8 Gb/s, where its screen needs 12.5.

    Fix: Buy one Mini DisplayPort cable, for $13.
    Without the marks, it would spend $0.
    - Buy: Mini DisplayPort cable, $13
    - Throw away: DisplayPort cable
    1. Take out the DisplayPort cable.
    2. Plug the Mini DisplayPort cable into the Osprey 16's Mini DisplayPort socket.
    3. Plug the Mini DisplayPort cable into screen 1's DisplayPort socket.
    """
}

test "marking a dock broken or staying clears the other" {
  (stays, broken) = ("Anchor Pro dock has to stay", "Anchor Pro dock is broken")
  tab = open_tab(charging_lead)
  tab.click(stays)
  tab.click(broken)
  expect tab.is_checked(broken) and not tab.is_checked(stays)
  tab.click(stays)
  expect tab.is_checked(stays) and not tab.is_checked(broken)
}

test "a reload keeps the marks, and Back undoes the last change, even a clearing" {
  tab = open_tab(slow_dock)
  for box in ["USB-A socket is taken", "HDMI cable is broken", "USB-A socket is taken"] {
    tab.click(box)
  }

  tab.reload()
  expect ticked(tab) == ["HDMI cable"]
  tab.back()
  expect ticked(tab) == ["HDMI cable", "USB-A socket"]
  tab.back()
  expect ticked(tab) == ["USB-A socket"]
}

test "the page's own Back takes back the newest mark, and then the last answer" {
  tab = open_tab("{slow_dock}&marks=taken-4.broken-hdmi")
  tab.click("Back")
  expect ticked(tab) == ["USB-A socket"]
  tab.click("Back")
  expect tab.address() == slow_dock
  tab.click("Back")
  expect tab.is_visible("No more screens")
}

test "a link's marks are ignored if they don't fit, or if its tracing isn't finished" {
  expect ticked(open_tab("{fine_wiring}&marks=stays-harbor.taken-3.taken-4")) == ["USB-A socket"]
  tab = open_tab("/?answers=blank.heron.clerk.1.hdmi.laptop&marks=broken-hdmi")
  tab.click("No more screens")
  expect tab.address() == fine_wiring
}

test "a mark is set and cleared by keyboard, and keeps the focus" {
  tab = open_tab(fine_wiring)
  tab.press_in("HDMI cable is broken", "space")
  expect ticked(tab) == ["HDMI cable"] and tab.is_focused("HDMI cable is broken")
  tab.press("space")
  expect tab.address() == fine_wiring and tab.count(css("#fix")) == 0
}

test "on a phone, a mark is set and cleared by a tap, and stays in sight" {
  set_time_limit(120s)
  tab = open_blank_tab()
  tab.add_touch_screen()
  tab.resize(360, 700)
  tab.visit(slow_dock)
  for box in ["Harbor dock has to stay", "HDMI cable is broken", "HDMI cable is broken"] {
    tab.tap(box)
    expect 0.0 <= tab.bounding_box(box).y < 700.0 and not tab.overflows_horizontally(css("html"))
  }

  expect ticked(tab) == ["Harbor dock"]
}
