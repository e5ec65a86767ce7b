import ../testing/wiring { docked, one_screen, via, wire }
import ./cupboard { Refusal }
import ./marks { read_marks }
import ./plan { Job }

// The adapter is bought, the DisplayPort cable is a spare, and the charging cable is left over.
fn with_three_kinds_of_part() -> Plan {
  present = one_screen(:finch, "rear USB-C", [via(:charging)], :vista, "USB-C")
  fixed = one_screen(:finch, "rear USB-C", [via(:c_dp_adapter), via(:dp)], :vista, "DisplayPort")
  Job(present, Cupboard.holding([:dp])).plan(fixed) else panic("it works")
}

fn listed(cupboard: Cupboard) -> List<Part> {
  Part.all.flat_map(part => List.filled(cupboard.count(part), part))
}

test "a fix is booked and unbooked, and neither can overdraw the cupboard" {
  moves = movements(with_three_kinds_of_part())
  expect moves == Movements { taken: [:dp], bought: [:c_dp_adapter], returned: [:charging] }
  var cupboard = Cupboard.holding([:dp, :vga])
  book(edit cupboard, moves)
  expect listed(cupboard) == [:charging, :vga]
  expect book(edit cupboard, moves) fails Refusal.missing
  expect listed(cupboard) == [:charging, :vga]
  unbook(edit cupboard, moves)
  expect listed(cupboard) == [:dp, :vga]
  expect unbook(edit cupboard, moves) fails Refusal.missing
  expect listed(cupboard) == [:dp, :vga]
}

test "a count that has room for one part but not for two is named, and nothing is booked" {
  var cupboard = Cupboard.holding([:dp])
  cupboard.set(:vga, 2.pow(56) - 1)
  expect cupboard.exchange([:dp], [:hdmi, :vga, :vga]) fails Refusal.full(:vga)
  expect cupboard.count(:dp) == 1 and cupboard.count(:hdmi) == 0
  cupboard.exchange([:dp], [:vga])
  expect cupboard.count(:vga) == 2.pow(56)
}

test "a broken piece isn't put in the cupboard, and Undo doesn't take one out" {
  present = docked(:heron, "left USB-C", :clerk, :clerk)
  var fixed = one_screen(:heron, "left USB-C", [via(:c_to_dp)], :clerk, "DisplayPort")
  wire(edit fixed, "HDMI", [via(:hdmi, serial: 1)], :clerk, "HDMI")
  var cupboard = Cupboard.holding([:hdmi, :c_to_dp, :harbor])
  job = Job(present, cupboard, marks: read_marks("broken-harbor.broken-hdmi", present))
  moves = movements(job.plan(fixed) else panic("it works"))
  book(edit cupboard, moves)
  expect listed(cupboard) == [:dp, :harbor]
  unbook(edit cupboard, moves)
  expect listed(cupboard) == [:hdmi, :c_to_dp, :harbor]
}

test "two fixes that move the same parts are alike, whichever screen has which" {
  var present = one_screen(:heron, "", [], :clerk, "HDMI")
  wire(edit present, "", [], :clerk, "HDMI")
  var one_way = one_screen(:heron, "HDMI", [via(:hdmi)], :clerk, "HDMI")
  wire(edit one_way, "left USB-C", [via(:c_to_dp)], :clerk, "DisplayPort")
  var other_way = one_screen(:heron, "left USB-C", [via(:c_to_dp)], :clerk, "DisplayPort")
  wire(edit other_way, "HDMI", [via(:hdmi)], :clerk, "HDMI")
  job = Job(present, Cupboard.usual())
  for fixed in [one_way, other_way] {
    expect job.plan(fixed).map(movements)
      == Movements { taken: [:hdmi, :c_to_dp], bought: [], returned: [] }
  }
}
