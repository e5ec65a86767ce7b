// How devices and ports are named in a sentence.
import ../rules/desk { Device, Jack }

pub fn the(device: Device) -> Text {
  match device {
    :screen(number, _) => "screen {number + 1}"
    else => "the {device.name()}"
  }
}

// A port without its device, as in "left USB-C socket".
pub fn port_name(jack: Jack) -> Text { "{jack.port().label} {jack.port().fitting.name}" }

// A port with its device, as in "the Heron 14's left USB-C socket".
pub fn full_name(jack: Jack) -> Text { "{the(jack.device)}'s {port_name(jack)}" }

pub fn capitalized(text: Str) -> Text { text[..1].upper_ascii() + text[1..] }
