// The company's equipment. Every model and price is made up, though the rates are close to those of
// the real standards.
import json { Json }
import ./ports { Port, Resolution, adapter, one_way, plug_in, socket_in, socket_out, two_way }

// `pictures` is how many outside screens the laptop's own graphics chip can draw.
pub table Laptop | title: Str    | about: Str           | pictures: Int {
  heron          | "Heron 14"    | "Standard issue"     | 2
  finch          | "Finch Air"   | "Thin and light"     | 1
  kestrel        | "Kestrel Pro" | "For designers"      | 3
  osprey         | "Osprey 16"   | "Workstation"        | 3
  dodo           | "Dodo 15"     | "Due for retirement" | 2
}

pub fn Laptop.ports(self) -> List<Port> {
  match self {
    :heron => [
      socket_out(:usb_c, 130).named("left USB-C"),
      socket_out(:usb_c, 0).named("right USB-C"),
      socket_out(:hdmi, 81),
      socket_out(:usb_a, 0),
    ]
    :finch => [
      socket_out(:usb_c, 259).named("rear USB-C").passing(1),
      socket_out(:usb_c, 259).named("front USB-C").passing(1),
    ]
    :kestrel => [
      socket_out(:usb_c, 259).named("left USB-C").passing(1),
      socket_out(:usb_c, 259).named("right USB-C").passing(1),
      socket_out(:hdmi, 144),
    ]
    :osprey => [
      socket_out(:usb_c, 259),
      socket_out(:mini_dp, 172),
      socket_out(:hdmi, 144),
      socket_out(:usb_a, 0),
    ]
    :dodo => [
      socket_out(:display_port, 86),
      socket_out(:hdmi, 40),
      socket_out(:vga, 32),
      socket_out(:usb_a, 0),
    ]
  }
}

// A monitor looks sharp only at its native resolution.
pub table Monitor | title: Str  | native: Resolution {
  ledger          | "Ledger 22" | :full_hd
  clerk           | "Clerk 24"  | :full_hd
  draft           | "Draft 27"  | :quad_hd
  vista           | "Vista 32"  | :four_k
}

pub fn Monitor.ports(self) -> List<Port> {
  match self {
    :ledger => [socket_in(:dvi, 40), socket_in(:vga, 32)]
    :clerk => [socket_in(:hdmi, 81), socket_in(:display_port, 86), socket_in(:vga, 32)]
    :draft => [socket_in(:hdmi, 81), socket_in(:display_port, 172), socket_in(:dvi, 40)]
    :vista => [
      socket_in(:hdmi, 144).named("HDMI 1"),
      socket_in(:hdmi, 81).named("HDMI 2"),
      socket_in(:display_port, 172),
      socket_in(:usb_c, 172),
    ]
  }
}

// A dock is any box with several outputs. USB graphics draws pictures of its own from plain USB
// data, so it needs neither a video port nor the laptop's graphics chip.
pub type Kind = cable | adapter | dock | graphics

// What the rules make of a part, beyond its kind and its ports.
pub type Role =
  | plain
  // A dock that may hold a keyboard, say, and so can be marked to stay.
  | can_stay
  // A USB-C cable, which can join a dock that has no lead of its own to the laptop.
  | dock_lead
  // A splitter or hub, which comes out if it's left with one screen. The Pebble isn't one, since
  // what's plugged into it wouldn't fit the socket that it's in.
  | only_splits

pub type Dollars = Int where 1 <= it <= 1000

// `mark` is how someone who is holding the part can tell it from the others.
pub table Part     | title: Str                     | kind: Kind | role: Role   | price: Dollars | mark: Str {
  thin_hdmi        | "Thin HDMI cable"              | :cable     | :plain       | 5              | "Marked Standard"
  hdmi             | "HDMI cable"                   | :cable     | :plain       | 8              | "Marked High Speed"
  premium_hdmi     | "Premium HDMI cable"           | :cable     | :plain       | 14             | "Braided, marked Premium"
  dp               | "DisplayPort cable"            | :cable     | :plain       | 11             | "Both plugs have a latch"
  charging         | "USB-C charging cable"         | :cable     | :dock_lead   | 7              | "Thin and white"
  usb_c            | "USB-C video cable"            | :cable     | :dock_lead   | 24             | "Thick, with a screen symbol"
  dvi              | "DVI cable"                    | :cable     | :plain       | 9              | "White plugs"
  vga              | "VGA cable"                    | :cable     | :plain       | 6              | "Blue plugs"
  hdmi_dvi         | "HDMI–DVI cable"               | :cable     | :plain       | 10             | "One white plug"
  mini_dp          | "Mini DisplayPort cable"       | :cable     | :plain       | 13             | "One small plug"
  dp_to_hdmi       | "DisplayPort-to-HDMI cable"    | :cable     | :plain       | 12             | "Plain, with slim plugs"
  hdmi_to_dp       | "HDMI-to-DisplayPort cable"    | :cable     | :plain       | 34             | "Bulky plug, marked Active"
  c_to_hdmi        | "USB-C-to-HDMI cable"          | :cable     | :plain       | 22             | "Metal plugs"
  c_to_dp          | "USB-C-to-DisplayPort cable"   | :cable     | :plain       | 19             | "Metal plugs"
  c_hdmi_adapter   | "USB-C-to-HDMI adapter"        | :adapter   | :plain       | 15             | "On a short lead"
  c_dp_adapter     | "USB-C-to-DisplayPort adapter" | :adapter   | :plain       | 17             | "On a short lead"
  dp_hdmi_adapter  | "DisplayPort-to-HDMI adapter"  | :adapter   | :plain       | 7              | "Its plug has a latch"
  hdmi_vga_adapter | "HDMI-to-VGA adapter"          | :adapter   | :plain       | 9              | "Has a blue socket"
  splitter         | "HDMI splitter"                | :dock      | :only_splits | 13             | "Marked 1 in, 2 out"
  dp_hub           | "DisplayPort hub"              | :dock      | :only_splits | 45             | "Marked Multi-Stream"
  pebble           | "Pebble travel hub"            | :dock      | :can_stay    | 29             | "Fits in a pocket"
  harbor           | "Harbor dock"                  | :dock      | :can_stay    | 89             | "Its lead is fixed on"
  anchor           | "Anchor Pro dock"              | :dock      | :can_stay    | 179            | "Its lead comes out"
  spark            | "Spark graphics adapter"       | :graphics  | :plain       | 49             | "Has a blue light"
  beacon           | "Beacon graphics dock"         | :graphics  | :can_stay    | 139            | "Has a blue light"
}

pub Part is Json

// A part's first port is its inlet, which is meant to face the laptop. The rest are its outlets.
pub const inlet_index = 0

pub fn Part.inlet(self) -> Port { @ports()[inlet_index] }
pub fn Part.outlets(self) -> List<Port> { @ports()[inlet_index + 1..] }

pub fn Part.ports(self) -> List<Port> {
  match self {
    :thin_hdmi => two_way(:hdmi, :hdmi, 18)
    :hdmi => two_way(:hdmi, :hdmi, 81)
    :premium_hdmi => two_way(:hdmi, :hdmi, 144)
    :dp => two_way(:display_port, :display_port, 172)
    :charging => two_way(:usb_c, :usb_c, 0)
    :usb_c => two_way(:usb_c, :usb_c, 259)
    :dvi => two_way(:dvi, :dvi, 40)
    :vga => two_way(:vga, :vga, 32)
    :hdmi_dvi => two_way(:hdmi, :dvi, 40)
    :mini_dp => two_way(:mini_dp, :display_port, 172)
    :dp_to_hdmi => one_way(:display_port, :hdmi, 81)
    :hdmi_to_dp => one_way(:hdmi, :display_port, 144)
    :c_to_hdmi => one_way(:usb_c, :hdmi, 144)
    :c_to_dp => one_way(:usb_c, :display_port, 259)
    :c_hdmi_adapter => adapter(:usb_c, :hdmi, 81)
    :c_dp_adapter => adapter(:usb_c, :display_port, 172)
    :dp_hdmi_adapter => adapter(:display_port, :hdmi, 40)
    :hdmi_vga_adapter => adapter(:hdmi, :vga, 32)
    :splitter => [
      plug_in(:hdmi, 81),
      socket_out(:hdmi, 81).named("HDMI 1"),
      socket_out(:hdmi, 81).named("HDMI 2"),
    ]
    :dp_hub => [
      plug_in(:display_port, 172).passing(2),
      socket_out(:display_port, 172).named("DisplayPort 1"),
      socket_out(:display_port, 172).named("DisplayPort 2"),
    ]
    :pebble => [
      plug_in(:usb_c, 86).passing(1),
      socket_out(:hdmi, 81).named("HDMI 1"),
      socket_out(:hdmi, 81).named("HDMI 2"),
      socket_out(:vga, 32),
    ]
    :harbor => [
      plug_in(:usb_c, 98).passing(2),
      socket_out(:display_port, 86),
      socket_out(:hdmi, 81),
      socket_out(:vga, 32),
    ]
    :anchor => [
      socket_in(:usb_c, 259),
      socket_out(:display_port, 172).named("DisplayPort 1"),
      socket_out(:display_port, 172).named("DisplayPort 2"),
      socket_out(:hdmi, 144),
    ]
    :spark => adapter(:usb_a, :hdmi, 56)
    :beacon => [
      plug_in(:usb_c, 250).passing(2),
      socket_out(:display_port, 172),
      socket_out(:hdmi, 144),
    ]
  }
}
