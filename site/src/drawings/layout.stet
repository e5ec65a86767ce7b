// Places a desk's devices on a grid. Columns run from the laptop to the screens, and each screen
// has a lane of its own, as does each dock with no screen. The style sheet decides whether that's
// drawn across or upward.
import ../rules/desk { Desk, Device, Link, Screen }

// A shared device is midway between the lanes of its screens.
pub data Node { device: Device, column: Int, lane: F64, is_turned: Bool = false }
pub data Wire { link: Link, from: Node, to: Node }
pub data Layout { columns: Int, lanes: Int, nodes: List<Node>, wires: List<Wire> }

pub fn lay_out(desk: Desk) -> Layout {
  last = max(2, desk.screens.map(columns_before).max() else 0)
  order = lane_order(desk)
  lanes = max(1, order.size + desk.parked.size)

  var nodes: List<Node> = [
    Node { device: :laptop(desk.laptop), column: 0, lane: F64(lanes - 1) / 2.0 },
  ]
  for piece in Desk { ..desk, parked: [] }.pieces() {
    nodes.push(place(desk, :piece(piece), order, last))
  }

  for lane, number in order {
    nodes.push(Node {
      device: :screen(number, desk.screens[number].monitor),
      column: last,
      lane: F64(lane),
    })
  }

  for number, chain in desk.parked {
    for at, link in chain {
      column = last - (chain.size - 1 - at)
      nodes.push(Node { device: link.to.device, column, lane: F64(order.size + number) })
    }
  }

  wires = desk.links().map(link => Wire {
    link,
    from: node_of(nodes, link.from.device),
    to: node_of(nodes, link.to.device),
  })

  Layout { columns: last + 1, lanes, nodes, wires }
}

// A chain that hasn't reached the laptop still leaves the first column free for it.
fn columns_before(screen: Screen) -> Int {
  screen.chain.count(link => link.from.device is :piece(_)) + 1
}

// The screens' numbers, lane by lane. Those that share the most are side by side, so that no wires
// cross. With three screens, only the first and the last can be kept apart by another.
fn lane_order(desk: Desk) -> List<Int> {
  if desk.screens is [first, second, third] and shared(first, third) > shared(first, second) {
    return [0, 2, 1]
  }

  List.filled_by(desk.screens.size, number => number)
}

fn shared(a: Screen, b: Screen) -> Int {
  a.chain.count(link => link.from.device is :piece(_) and position(b, link.from.device) is not none)
}

// Where in the screen's chain the picture leaves this device.
fn position(screen: Screen, device: Device) -> Int? {
  screen.chain.find_where(link => link.from.device == device)
}

// A piece goes as near to the screens as its longest branch lets it.
fn place(desk: Desk, device: Device, order: [Int], last: Int) -> Node {
  var column = last, lanes = List<Int>(), is_turned = false
  for lane, number in order {
    screen = desk.screens[number]
    at = position(screen, device) else continue
    column = min(column, last - (screen.chain.size - at))
    is_turned = screen.chain[at].from.is_inlet()
    lanes.push(lane)
  }

  Node { device, column, lane: F64(lanes.sum()) / F64(lanes.size), is_turned }
}

fn node_of(nodes: [Node], device: Device) -> Node {
  nodes.first_where(node => node.device == device) else panic("every device has a node")
}

// A wire's path, in a box that has one unit for each column and lane. It changes lanes as it leaves
// its first device, where nothing is in its way, and so runs straight through its label. `shift`
// moves it sideways, to make room for another.
pub fn Wire.path(self, shift: F64 = 0.0) -> Text {
  (x, end) = (F64(@from.column) + 0.5, F64(@to.column) + 0.5)
  (from, to) = (@from.lane + 0.5 + shift, @to.lane + 0.5 + shift)
  "M{x} {from}C{x + 0.1} {to} {x + 0.1} {to} {x + 0.36} {to}H{end}"
}

// Where the wire's label goes, as a column and a lane. No other wire has that lane in that gap.
pub fn Wire.label_place(self) -> (F64, F64) { (F64(@from.column) + 0.5, @to.lane) }
