// The claims read each port from tables that are built ahead of time.
test "every device has the ports that the catalog gives it" {
  for laptop in Laptop.all { expect ports_by_jack(:laptop(laptop)) == laptop.ports() }
  for part in Part.all { expect ports_by_jack(:piece(Piece { part })) == part.ports() }
  for monitor in Monitor.all { expect ports_by_jack(:screen(1, monitor)) == monitor.ports() }
}

fn ports_by_jack(device: Device) -> List<Port> { device.jacks().map(jack => jack.port()) }

test "only the Spark and the Beacon are USB graphics" {
  expect Part.all.filter(part => Device.piece(Piece { part }).is_usb_graphics())
    == [:spark, :beacon]
}
