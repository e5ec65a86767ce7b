import ../testing/wiring { docked, one_screen, via, wire }

fn starved() -> Desk {
  one_screen(:osprey, "HDMI", [via(:thin_hdmi)], :clerk, "HDMI")
}

fn by_hdmi() -> Desk { one_screen(:osprey, "HDMI", [via(:hdmi)], :clerk, "HDMI") }

fn by_usb_c() -> Desk {
  one_screen(:osprey, "USB-C", [via(:c_to_dp)], :clerk, "DisplayPort")
}

fn cheapest_with(spares: [Part]) -> Plan? {
  job = Job(starved(), Cupboard.holding(spares))
  job.cheapest([starved(), by_usb_c(), by_hdmi()])
}

test "a dear spare is used before a cheap part is bought" {
  expect cheapest_with([:c_to_dp])?.cost == Cost { spent: 0, from_stock: 19, new_links: 2 }
}

test "the cheaper of two spares is used, and the cheaper of two parts is bought" {
  expect cheapest_with([:c_to_dp, :hdmi])?.cost == Cost { spent: 0, from_stock: 8, new_links: 2 }
  expect cheapest_with([])?.cost == Cost { spent: 8, from_stock: 0, new_links: 2 }
}

test "three cables of one model come from the desk, the cupboard and the shop" {
  var present = one_screen(:kestrel, "HDMI", [via(:hdmi)], :clerk, "HDMI")
  wire(edit present, "", [], :clerk, "HDMI")
  wire(edit present, "", [], :clerk, "HDMI")

  var fixed = one_screen(:kestrel, "HDMI", [via(:hdmi, serial: 2)], :clerk, "HDMI")
  wire(edit fixed, "left USB-C", [via(:c_hdmi_adapter), via(:hdmi)], :clerk, "HDMI")
  wire(edit fixed, "right USB-C", [via(:pebble), via(:hdmi, serial: 1)], :clerk, "HDMI")

  job = Job(present, Cupboard.holding([:hdmi, :pebble]))
  plan = job.plan(fixed) else panic("it works")
  expect plan.pieces_from(:desk).map(it => it.name()) == ["HDMI cable"]
  expect plan.pieces_from(:cupboard).map(it => it.name()) == ["Pebble travel hub", "HDMI cable #2"]
  expect plan.pieces_from(:shop).map(it => it.name()) == ["USB-C-to-HDMI adapter", "HDMI cable #3"]
  expect plan.cost.spent == 15 + 8 and plan.cost.from_stock == 29 + 8
}

test "an arrangement that leaves a screen out is no answer" {
  var present = starved()
  wire(edit present, "", [], :vista, "USB-C")
  expect Job(present, Cupboard.usual()).cheapest([by_hdmi()]) is none
}

test "an arrangement for another laptop, or another monitor, is no answer" {
  job = Job(starved(), Cupboard.usual())
  expect job.plan(one_screen(:heron, "HDMI", [via(:hdmi)], :clerk, "HDMI")) is none
  expect job.plan(one_screen(:osprey, "HDMI", [via(:hdmi)], :draft, "HDMI")) is none
}

test "a piece isn't called the desk's because its twin is there" {
  twin = one_screen(:osprey, "HDMI", [via(:hdmi, serial: 1)], :clerk, "HDMI")
  plan = Job(by_hdmi(), Cupboard.holding([:hdmi])).plan(twin) else panic("it works")
  expect plan.items == [Item { piece: Piece { part: :hdmi, serial: 1 }, source: :cupboard }]
}

test "a dock that two screens share is bought once, and plugged in once" {
  var bare = one_screen(:heron, "", [], :draft, "HDMI")
  wire(edit bare, "", [], :clerk, "HDMI")
  plan = Job(bare, Cupboard.holding([:dp])).plan(docked(:heron, "left USB-C", :draft, :clerk))
  expect plan?.cost == Cost { spent: 89 + 8, from_stock: 11, new_links: 5 }
}
