// Each sample's note, word for word.
import test_tabs { open_tab }
import ./testing/page { copied_note }

with test_tabs

fn note_for(sample: Sample) -> Text { copied_note(open_tab("/?answers={sample.answers}")) }

test "Priya's note moves one cable off her dock, which stays with one screen" {
  expect note_for(:shared_dock) == """
    Reported: a blurry screen on a desk with the Heron 14.
    Screen 1 (Draft 27) is sharp at 1440p.
    Screen 2 (Draft 27) drops from 1440p to 1080p.
    - The Harbor dock is too slow to share. It carries 9.8 Gb/s. Other screens take 5.6, which leaves 4.2. A 1440p picture needs 5.6.

    Fix: Replug what's already on the desk.
    1. Unplug the HDMI cable from the Harbor dock's HDMI socket.
    2. Plug the HDMI cable into the Heron 14's HDMI socket.
    """
}

test "Tom's note replaces his backward cable with a spare" {
  expect note_for(:backward_cable) == """
    Reported: a blank screen on a desk with the Heron 14.
    Screen 1 (Clerk 24) is sharp at 1080p.
    Screen 2 (Clerk 24) stays blank.
    - The DisplayPort-to-HDMI cable is the wrong way round. It turns DisplayPort into HDMI, and can't do the reverse. Here its HDMI end faces the laptop.

    Fix: Take one HDMI cable from the cupboard.
    - From the cupboard: HDMI cable
    1. Take out the DisplayPort-to-HDMI cable.
    2. Plug the HDMI cable into the Heron 14's HDMI socket.
    3. Plug the HDMI cable into screen 2's HDMI socket.
    """
}

test "Mei's note moves one cable from her travel hub to the laptop" {
  expect note_for(:travel_hub) == """
    Reported: a copying screen on a desk with the Kestrel Pro.
    Screen 1 (Draft 27) is sharp at 1440p.
    Screen 2 (Draft 27) copies screen 1.
    - The Pebble travel hub passes only one picture. Any more screens behind it can only be given a copy.
    - The Kestrel Pro's left USB-C socket passes only one picture. Any more screens behind it can only be given a copy.

    Fix: Replug what's already on the desk.
    1. Unplug the HDMI cable #2 from the Pebble travel hub's HDMI 2 socket.
    2. Plug the HDMI cable #2 into the Kestrel Pro's HDMI socket.
    """
}

test "Andre's note replaces his charging cable with a video cable" {
  expect note_for(:wrong_lead) == """
    Reported: a blank screen on a desk with the Osprey 16.
    Screen 1 (Vista 32) stays blank.
    - The USB-C charging cable carries no video. The plug fits, but it's only for power and data.
    Screen 2 (Draft 27) stays blank.
    - The USB-C charging cable carries no video. The plug fits, but it's only for power and data.

    Fix: Take one USB-C video cable from the cupboard.
    - From the cupboard: USB-C video cable
    1. Take out the USB-C charging cable.
    2. Plug the USB-C video cable into the Osprey 16's USB-C socket.
    3. Plug the USB-C video cable into the Anchor Pro dock's USB-C socket.
    """
}

test "Sofia's note buys USB graphics, and her dock stays with one screen" {
  expect note_for(:thin_laptop) == """
    Reported: a copying screen on a desk with the Finch Air.
    Screen 1 (Clerk 24) is sharp at 1080p.
    Screen 2 (Clerk 24) copies screen 1.
    - The Finch Air's rear USB-C socket passes only one picture. Any more screens behind it can only be given a copy.
    - The Finch Air draws only one picture for monitors. Only USB graphics can add another, and an ordinary dock can't.

    Fix: Buy one Beacon graphics dock, for $139.
    - Buy: Beacon graphics dock, $139
    1. Unplug the HDMI cable from the Harbor dock's HDMI socket.
    2. Plug the Beacon graphics dock into the Finch Air's front USB-C socket.
    3. Plug the HDMI cable into the Beacon graphics dock's HDMI socket.
    """
}

test "Walt's note takes out his splitter" {
  expect note_for(:third_screen) == """
    Reported: a copying screen on a desk with the Osprey 16.
    Screen 1 (Clerk 24) is sharp at 1080p.
    Screen 2 (Clerk 24) is sharp at 1080p.
    Screen 3 (Ledger 22) copies screen 2.
    - The HDMI splitter passes only one picture. Any more screens behind it can only be given a copy.
    - The Harbor dock's HDMI socket passes only one picture. Any more screens behind it can only be given a copy.
    - The Harbor dock passes only 2 pictures. Any more screens behind it can only be given a copy.

    Fix: Replug what's already on the desk.
    1. Take out the HDMI splitter.
    2. Plug the HDMI cable into the Osprey 16's HDMI socket.
    3. Plug the HDMI–DVI cable into the Harbor dock's HDMI socket.
    """
}
