import ./plan { Job }
import ./wiring { one_screen, via }

// The adapter is bought, the DisplayPort cable is a spare, and the charging cable is left over.
fn with_three_kinds_of_part() -> Plan {
  present = one_screen(:finch, "rear USB-C", [via(:charging)], :vista, "USB-C")
  fixed = one_screen(:finch, "rear USB-C", [via(:c_dp_adapter), via(:dp)], :vista, "DisplayPort")
  Job(present, Cupboard.holding([:dp])).plan(fixed) else panic("it works")
}

fn listed(cupboard: Cupboard) -> List<Part> {
  Part.all.flat_map(part => List.filled(cupboard.count(part), part))
}

test "a fix is booked and unbooked, and neither can overdraw the cupboard" {
  plan = with_three_kinds_of_part()
  var cupboard = Cupboard.holding([:dp, :vga])
  expect book(edit cupboard, plan) and listed(cupboard) == [:charging, :vga]
  expect not book(edit cupboard, plan) and listed(cupboard) == [:charging, :vga]
  expect unbook(edit cupboard, plan) and listed(cupboard) == [:dp, :vga]
  expect not unbook(edit cupboard, plan) and listed(cupboard) == [:dp, :vga]
}
