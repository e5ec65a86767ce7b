// Plugs and sockets, and what can pass through them.

// A data rate, in tenths of a gigabit a second.
pub type Rate = Int where 0 <= it <= 1000

// Writes a rate in gigabits a second, without the unit.
pub fn gigabits(tenths: Int) -> Text { "{tenths / 10}.{tenths % 10}" }

// A picture's size, from the smallest to the largest, and the rate that it needs at 60 Hz.
pub table Resolution | label: Str | rate: Rate {
  hd                 | "720p"     | 14
  full_hd            | "1080p"    | 32
  quad_hd            | "1440p"    | 56
  four_k             | "4K"       | 125
}

// `pictures` is how many separate pictures such a connector can carry at best.
pub table Shape | label: Str         | pictures: Int | looks: Str {
  usb_c         | "USB-C"            | 3             | "Small, with round ends"
  usb_a         | "USB-A"            | 1             | "A plain rectangle"
  hdmi          | "HDMI"             | 1             | "Both lower corners cut away"
  display_port  | "DisplayPort"      | 3             | "Just one corner cut away"
  mini_dp       | "Mini DisplayPort" | 3             | "Small, and nearly square"
  dvi           | "DVI"              | 1             | "Wide and white, with screws"
  vga           | "VGA"              | 1             | "Blue, with screws"
}

pub type Fitting = plug | socket

// Whether pictures enter a device by this port, leave by it, or may do either.
pub type Flow = input | output | either

// A port whose rate is 0 carries power or data, but no video.
pub data Port { label: Text, shape: Shape, fitting: Fitting, flow: Flow, rate: Rate, pictures: Int }

pub fn Port.fits(self, other: Port) -> Bool { @shape == other.shape and @fitting != other.fitting }

fn port(shape: Shape, fitting: Fitting, flow: Flow, rate: Rate) -> Port {
  Port { label: shape.label, shape, fitting, flow, rate, pictures: shape.pictures }
}

pub fn socket_out(shape: Shape, rate: Rate) -> Port { port(shape, :socket, :output, rate) }
pub fn socket_in(shape: Shape, rate: Rate) -> Port { port(shape, :socket, :input, rate) }
pub fn plug_in(shape: Shape, rate: Rate) -> Port { port(shape, :plug, :input, rate) }

pub fn Port.named(self, label: Str) -> Port { Port { ..self, label } }
pub fn Port.passing(self, pictures: Int) -> Port { Port { ..self, pictures } }

// The ends of a cable that works whichever way round it is.
pub fn two_way(a: Shape, b: Shape, rate: Rate) -> List<Port> {
  [port(a, :plug, :either, rate), port(b, :plug, :either, rate)]
}

// The ends of a cable that converts the signal, and so works in one direction only.
pub fn one_way(from: Shape, to: Shape, rate: Rate) -> List<Port> {
  [plug_in(from, rate), port(to, :plug, :output, rate)]
}

// The ends of an adapter, which takes a picture in by its plug and gives it out by its socket.
pub fn adapter(from: Shape, to: Shape, rate: Rate) -> List<Port> {
  [plug_in(from, rate), socket_out(to, rate)]
}
