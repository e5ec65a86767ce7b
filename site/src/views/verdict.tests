import test_tabs { css, open_tab }
import ../samples { Sample }
import ../testing/page { copied_note, needs_an_hdmi_cable }

with test_tabs

test "an overloaded dock is named, with the figures that show it" {
  tab = open_tab("/?answers=blurry.heron.draft.2.dp.harbor.laptop.1.draft.1.hdmi.harbor.none")
  expect tab.texts(css("h1")) == ["The Harbor dock is too slow to share"]
  expect tab.texts(css(".findings h2"))
    == ["Screen 1 is sharp at 1440p", "Screen 2 drops from 1440p to 1080p"]
  expect tab.has_text(
    css(".findings"),
    "It carries 9.8 Gb/s. Other screens take 5.6, which leaves 4.2. A 1440p picture needs 5.6.",
  )
  expect tab.texts(css("#verdict .figures"))
    == ["11.2 of 9.8", "5.6 of 8.6", "5.6 of 17.2", "5.6 of 8.1", "5.6 of 8.1"]
  expect tab.texts(css("#verdict .over .figures")) == ["11.2 of 9.8"]
  expect tab.texts(css(`#verdict .meter[style*=" 32%"] + .figures`)) == ["5.6 of 17.2"]
  expect tab.texts(css("#verdict [data-tone=fault] strong")) == ["Harbor dock"]
  expect tab.texts(css("#verdict .node small")) == ["Draft 27 · 1440p", "Draft 27 · blurry 1080p"]
  expect tab.count(css("#verdict .strand.picture-0")) == 3
    and tab.count(css("#verdict .strand.picture-1")) == 3
  expect tab.count(css("#verdict .soft")) == 1 and tab.count(css("#verdict .alert")) == 0
}

test "a copy is drawn with the first screen's picture and strand" {
  tab = open_tab("/?answers=copying.finch.clerk.2.dp.harbor.laptop.1.clerk.1.hdmi.harbor.none")
  expect tab.texts(css(".findings b")) == [
    "The Finch Air's rear USB-C socket passes only one picture.",
    "The Finch Air draws only one picture for monitors.",
  ]
  expect tab.texts(css(".findings h2"))[1] == "Screen 2 copies screen 1"
  expect tab.texts(css("#verdict .over .figures")) == ["1 picture"]
  expect tab.count(css("#verdict .scene-0")) == 2
  expect tab.count(css(`.findings [data-picture="0"]`)) == 2
  expect tab.count(css("#verdict .strand.picture-0")) == 5
    and tab.count(css("#verdict .strand")) == 5
}

test "a backward cable is named, and no picture is drawn through it" {
  tab = open_tab(needs_an_hdmi_cable)
  expect tab.texts(css("h1")) == ["The DisplayPort-to-HDMI cable is the wrong way round"]
  expect tab.has_text(
    css(".findings"),
    "It turns DisplayPort into HDMI, and can't do the reverse. Here its HDMI end faces the laptop.",
  )
  expect tab.attribute(css("#verdict .part-dp_to_hdmi > g"), "transform") == "scale(-1 1)"
  expect tab.attribute(css("#fix .node .part-hdmi > g"), "transform") == "scale(1 1)"
  expect tab.count(css("#verdict .idle")) == 2 and tab.count(css("#verdict .no-signal")) == 1
}

test "a lesser limit is flagged apart from the main one" {
  tab = open_tab("/?answers=blurry.heron.vista.1.thin_hdmi.laptop.none")
  expect tab.texts(css("#verdict [data-tone=fault] strong")) == ["Thin HDMI cable"]
  expect tab.texts(css("#verdict [data-tone=warning] strong")) == ["Heron 14"]
}

test "the headline is about the screen that was complained of" {
  wiring = "heron.draft.1.thin_hdmi.laptop.clerk.2.dp.harbor.none.none"
  expect open_tab("/?answers=blurry.{wiring}").texts(css("h1"))
    == ["The Thin HDMI cable is too slow"]
  expect open_tab("/?answers=blank.{wiring}").texts(css("h1"))
    == ["The Harbor dock isn't plugged in"]
}

test "when the wiring doesn't explain the complaint, a setting is suggested" {
  tab = open_tab("/?answers=copying.heron.clerk.1.hdmi.laptop.none")
  expect tab.texts(css("h1")) == ["The cables and adapters are fine"]
  expect tab.has_text(css("#verdict .alert"), "choose to extend the desktop")
}

test "a loose cable that wouldn't work anyway is said to be both" {
  tab = open_tab("/?answers=blank.heron.vista.4.charging.none.none")
  expect tab.texts(css(".findings b"))
    == ["The USB-C charging cable isn't plugged in.", "The USB-C charging cable carries no video."]
}

test "sharing isn't blamed when the dock couldn't drive that monitor alone" {
  tab = open_tab("/?answers=blurry.osprey.clerk.1.hdmi.harbor.laptop.vista.3.dp.harbor.none")
  expect tab.texts(css("h1")) == ["The Harbor dock is too slow"]  // 9.8, where 4K needs 12.5
}

test "a copy that can't get through is blank, and the piece that forces it is still the limit" {
  tab = open_tab(
    "/?answers=blank.heron.draft.1.hdmi.splitter.2.laptop.ledger.1.hdmi_dvi.splitter.none"
  )
  expect tab.texts(css("h1")) == ["The HDMI splitter passes only one picture"]
  expect tab.texts(css(".findings h2")) == ["Screen 1 is sharp at 1440p", "Screen 2 stays blank"]
  expect tab.texts(css(".findings h2 + p"))[1]
    == "The HDMI splitter passes only one picture. Any more screens behind it can only be given a copy. At 1440p, the copy needs 5.6 Gb/s, but the HDMI–DVI cable carries 4.0."
  expect tab.texts(css("#verdict [data-tone] strong")) == ["Heron 14", "HDMI splitter"]
  expect tab.count(css("#verdict .alert")) == 0 and tab.count(css("#verdict .no-signal")) == 1
  expect tab.texts(css("#fix h2")) == ["Take one USB-C-to-HDMI adapter from the cupboard"]
}

test "a copy that gets through is shown, whatever the monitor's own size" {
  answers = each(
    "copying.heron.clerk.1.hdmi.splitter.2.laptop.ledger.1.hdmi_dvi.splitter.none",
    "copying.kestrel.draft.1.hdmi.pebble.2.laptop.1.clerk.1.hdmi-2.pebble.none",
    // Screen 1's own cable holds it to 1080p, so that's the size of the copy.
    "copying.heron.draft.3.hdmi_dvi.splitter.2.laptop.ledger.1.hdmi_dvi-2.splitter.none",
  )
  tab = open_tab("/?answers={answers}")
  expect tab.texts(css(".findings h2"))[1] == "Screen 2 copies screen 1"
  expect not tab.has_text(css(".findings"), "the copy needs")
}

test "a copy needs room beside another screen's picture" {
  tab = open_tab(
    "/?answers=blank.osprey.draft.1.hdmi.harbor.laptop.clerk.2.dp.dp_hub.2.harbor.clerk.2.dp-2.dp_hub"
  )
  expect tab.texts(css(".findings h2"))[2] == "Screen 3 stays blank"
  expect tab.has_text(
    css(".findings"),
    "the copy needs 5.6 Gb/s, but the Harbor dock's DisplayPort socket carries 8.6. Other screens take 3.2, which leaves 5.4.",
  )
}

test "a dock that's out of pictures is said to be, beside its other fault" {
  tab = open_tab("/?answers={Sample.third_screen.answers}")
  expect tab.texts(css("#verdict .over .figures")) == ["2 pictures", "1 picture"]
  expect tab.texts(css(".findings h2"))[2] == "Screen 3 copies screen 2"
  expect tab.texts(css("#verdict [data-tone=fault] strong")) == ["HDMI splitter"]
  also_in_the_way: List<Text> = [
    "The Harbor dock's HDMI socket passes only one picture.",
    "The Harbor dock passes only 2 pictures.",
  ]
  expect tab.texts(css(".findings li:nth-child(3) h3 ~ p b")) == also_in_the_way
  note = copied_note(tab)
  expect also_in_the_way.all(sentence => note.contains("\n- {sentence}"))
}

test "a link that will be too slow once a blank screen is mended is explained under that screen" {
  tab = open_tab("/?answers=blank.heron.draft.2.dp_to_hdmi.harbor.laptop.1.draft.2.dp.harbor.none")
  expect tab.texts(css("h1")) == ["The DisplayPort-to-HDMI cable is the wrong way round"]
  expect tab.texts(css("#verdict .over .figures")) == ["11.2 of 9.8"]
  expect tab.texts(css(".findings h2")) == ["Screen 1 stays blank", "Screen 2 is sharp at 1440p"]
  expect tab.texts(css("#verdict [data-tone=warning] :is(strong, .flag)"))
    == ["Harbor dock", "Also in the way"]
  expect tab.texts(css(".findings li:first-child h3 ~ p"))
    == ["The Harbor dock is too slow to share. It carries 9.8 Gb/s, where its screens need 11.2."]
}

test "one sentence serves both red ends of a backward cable" {
  tab = open_tab("/?answers=blank.kestrel.vista.3.dp_to_hdmi.laptop.none")
  expect tab.texts(css("#verdict .over .figures")) == ["12.5 of 8.1", "12.5 of 8.1"]
  expect tab.texts(css(".findings h3 ~ p")) == [
    "The DisplayPort-to-HDMI cable is too slow. It carries 8.1 Gb/s, where its screen needs 12.5.",
  ]
}
