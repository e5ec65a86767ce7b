import ../testing/generators { desk_from }
import ../testing/wiring { backward, docked, one_screen, via, wire }
import ./catalog { Part }
import ./cupboard { Cupboard }
import ./desk { Piece }
import ./interview { Interview }
import ./marks { read_marks }
import ./plan { Cost }

// The models that are taken from the cupboard, and those that are bought.
fn advised(present: Desk, spares: [Part]) -> (List<Part>, List<Part>)? {
  plan = try advise(Job(present, Cupboard.holding(spares)))
  (plan.pieces_from(:cupboard).map(it => it.part), plan.pieces_from(:shop).map(it => it.part))
}

test "a desk that works is left as it is, though it could do with less" {
  present = docked(:heron, "left USB-C", :draft, :clerk)
  plan = advise(Job(present, Cupboard.usual())) else panic("it works")
  expect plan.desk() == present and plan.cost.new_links == 0
}

test "moving one plug is preferred to fetching anything" {
  plan = advise(Job(docked(:heron, "left USB-C", :draft, :draft), Cupboard.usual()))
    else panic("the laptop has HDMI")
  var moved = one_screen(:heron, "left USB-C", [via(:harbor), via(:dp)], :draft, "DisplayPort")
  wire(edit moved, "HDMI", [via(:hdmi)], :draft, "HDMI")
  expect plan.desk() == moved and plan.cost.new_links == 1
}

test "two spares are combined before one part is bought" {
  present = one_screen(:finch, "rear USB-C", [via(:charging)], :vista, "USB-C")
  expect advised(present, [:c_dp_adapter, :dp]) == some(([:c_dp_adapter, :dp], []))
  expect advised(present, [:dp]) == some(([:dp], [:c_dp_adapter]))  // $17
  expect advised(present, []) == some(([], [:c_to_dp]))             // $19
}

test "a one-way spare isn't advised the wrong way round" {
  present = one_screen(:heron, "HDMI", [backward(:dp_to_hdmi)], :clerk, "DisplayPort")
  expect advised(present, [:dp_to_hdmi]) == some(([], [:hdmi]))
}

test "one spare doesn't serve two screens" {
  var present = one_screen(:kestrel, "", [], :clerk, "HDMI")
  wire(edit present, "", [], :clerk, "HDMI")
  expect advised(present, [:c_to_dp]) == some(([:c_to_dp], [:hdmi]))
}

test "a laptop that draws one picture needs USB graphics for a second" {
  expect advised(docked(:finch, "rear USB-C", :clerk, :clerk), [:anchor, :usb_c])
    == some(([], [:beacon]))
}

test "a laptop with no port that's fast enough for 4K gives 1440p, and not the 1080p it has today" {
  expect advised(one_screen(:dodo, "HDMI", [via(:hdmi)], :vista, "HDMI 1"), Part.all)
    == some(([:dp], []))
}

test "a cable that works isn't moved to another screen, only to be replaced by its twin" {
  var present = one_screen(:heron, "", [], :ledger, "DVI")
  wire(edit present, "HDMI", [via(:hdmi_dvi)], :ledger, "DVI")
  plan = advise(Job(present, Cupboard.holding([:hdmi_dvi, :c_hdmi_adapter]))) else panic("it works")
  expect plan.desk().screens[1] == present.screens[1]
}

test "a desk that has been fixed needs no more fixing" (seed: u16) {
  set_time_limit(120s)
  fix = advise(Job(desk_from(seed), Cupboard.usual())) else return
  again = advise(Job(fix.desk(), Cupboard.holding(Part.all))) else panic("it works")
  expect again.desk() == fix.desk() and again.cost == Cost {}
}

test "a desk with two splitters to each screen gets its advice" {
  present = Interview.read(
    [
      "blank.kestrel",
      "clerk.1.hdmi.splitter.2.splitter-2.2.laptop",
      "clerk.1.hdmi-2.splitter-3.2.splitter-4.2.none",
      "clerk.1.hdmi-3.splitter-5.2.splitter-6.2.none",
    ].join(".")
  ).desk
  expect advised(present, [:c_hdmi_adapter]) == some(([:c_hdmi_adapter], [:c_hdmi_adapter]))
}

test "a hub is fetched when two screens can share it" {
  var present = one_screen(:dodo, "", [], :clerk, "DisplayPort")
  wire(edit present, "", [], :clerk, "DisplayPort")
  expect advised(present, [:dp_hub, :dp, :dp]) == some(([:dp_hub, :dp, :dp], []))
}

fn with_marks(answers: Str, words: Str, cupboard: Cupboard = Cupboard.usual()) -> Plan? {
  present = Interview.read(answers).desk
  advise(Job(present, cupboard, marks: read_marks(words, present)))
}

test "a broken cable is replaced by another of its model, from the cupboard or the shop" {
  answers = "blank.heron.clerk.1.hdmi.laptop.none"
  expect with_marks(answers, "broken-hdmi")?.pieces_from(:cupboard)
    == [Piece { part: :hdmi, serial: 1 }]
  expect with_marks(answers, "broken-hdmi", cupboard: Cupboard.holding([]))?.cost
    == Cost { spent: 8, new_links: 2 }
}

test "a broken cable's twin stays where it is" {
  answers = "blank.kestrel.clerk.1.hdmi.laptop.clerk.1.hdmi-2.c_hdmi_adapter.laptop.1.none"
  plan = with_marks(answers, "broken-hdmi") else panic("there's a spare")
  expect plan.pieces_from(:cupboard) == [Piece { part: :hdmi, serial: 2 }]
  expect plan.desk().screens[1] == plan.present.screens[1]
}

test "nothing is plugged into a socket that's taken" {
  answers = "blank.heron.clerk.none.none"
  expect with_marks(answers, "")?.cost.from_stock == 8
  expect with_marks(answers, "taken-3")?.cost.from_stock == 19              // USB-C to DisplayPort
  expect with_marks(answers, "taken-3.taken-1")?.cost.spent == 49           // The Spark
  expect with_marks(answers, "taken-3.taken-1.taken-4")?.cost.spent == 139  // The Beacon
  expect with_marks(answers, "taken-3.taken-1.taken-4.taken-2") is none
}

test "of two docks of one model, the one that's marked is the one that stays" {
  answers = "blank.osprey.clerk.2.dp.harbor.laptop.clerk.1.hdmi.harbor-2.none.none"
  for dock in [Piece { part: :harbor }, Piece { part: :harbor, serial: 1 }] {
    plan = with_marks(answers, "stays-{dock.word()}") else panic("there's a USB-C socket")
    expect plan.desk().pieces().filter(piece => piece.part == :harbor) == [dock]
  }

  expect with_marks(answers, "stays-harbor.stays-harbor-2") is none
}

test "a loose Anchor that has to stay is given a cable, which is paid for with its two plugs" {
  answers = "blank.heron.vista.3.dp.anchor.2.none.none"
  plan = with_marks(answers, "stays-anchor", cupboard: Cupboard.holding([:c_to_dp]))
  expect plan?.cost == Cost { spent: 7, from_stock: 19, new_links: 4 }
}

test "a desk that works is left alone, whatever has to stay or is taken" {
  answers = "blank.heron.draft.2.dp.harbor.laptop.1.clerk.1.hdmi.harbor.none"
  plan = with_marks(answers, "stays-harbor.taken-2.taken-3.taken-4") else panic("it works")
  expect plan.desk() == plan.present and plan.cost == Cost {}
}

// What the fix spends, and what's said of the one without the marks.
fn weighed(answers: Str, words: Str, cupboard: Cupboard = Cupboard.usual()) -> (Int?, Int?) {
  present = Interview.read(answers).desk
  match weigh(Job(present, cupboard, marks: read_marks(words, present))) {
    :fix(plan, without_marks) => (plan.cost.spent, without_marks)
    :no_fix(without_marks) => (none, without_marks)
    :fine | :left_alone => panic("that desk works already")
  }
}

test "the marks have a cost if the fix spends more, but not if it only takes dearer spares" {
  answers = "blank.heron.clerk.none.none"
  expect weighed(answers, "taken-3") == (some(0), none)
  expect weighed(answers, "taken-3.taken-1") == (some(49), some(0))
  expect weighed(answers, "taken-4", cupboard: Cupboard.holding([])) == (some(8), none)
}

test "what's broken is still broken in the fix that's compared" {
  (answers, empty) = ("blank.heron.clerk.1.hdmi.laptop.none", Cupboard.holding([]))
  expect weighed(answers, "broken-hdmi.taken-1", cupboard: empty) == (some(8), none)
  expect weighed("blank.heron.clerk.1.hdmi.none.none", "broken-hdmi.taken-3", cupboard: empty)
    == (some(19), some(8))
}

test "the marks are blamed for there being no fix only if there's one without them" {
  expect weighed("blank.dodo.clerk.2.dp.harbor.none.none", "stays-harbor") == (none, some(0))
  expect weighed("blurry.dodo.vista.1.hdmi.laptop.vista.none.vista.none", "taken-1") == (none, none)
}

// For each screen, the pieces on its way once it's fixed.
fn ways(answers: Str) -> List<Text> {
  plan = with_marks(answers, "") else panic("there's a fix")
  plan.desk().screens.map(screen => {
    screen.chain
      .filter_map(link => if link.to.device is :piece(it) { it.word() } else { none })
      .join(" ")
  })
}

test "a splitter's socket goes to its screen, though the laptop's is free too" {
  expect ways("blank.osprey.clerk.1.hdmi.splitter.2.harbor.laptop.clerk.2.dp.none.none")
    == ["harbor hdmi", "harbor dp"]
}

test "a loose cable goes into the hub, since leaving that with one screen would take another plug" {
  expect ways("blank.osprey.clerk.2.dp.dp_hub.2.anchor.2.usb_c.laptop.clerk.2.dp-2.none.none")
    == ["usb_c anchor dp_hub dp", "usb_c anchor dp_hub dp-2"]
}

test "two hubs in a row both stay if they feed two screens" {
  expect ways(
    "blank.dodo.clerk.2.dp.dp_hub.2.dp_hub-2.2.laptop.clerk.2.dp-2.dp_hub.clerk.1.hdmi.none"
  ) == ["dp_hub-2 dp_hub dp", "dp_hub-2 dp_hub dp-2", "spark hdmi"]
}

test "the Pebble stays with one screen, whose plug wouldn't fit its socket" {
  expect ways("blank.kestrel.clerk.1.hdmi.pebble.2.laptop.1.clerk.1.hdmi-2.none.none")
    == ["pebble hdmi", "hdmi-2"]
}

test "a desk that works keeps a splitter with one screen" {
  plan = with_marks("blank.heron.clerk.1.hdmi.splitter.2.laptop.none", "") else panic("it works")
  expect plan.desk() == plan.present and plan.cost == Cost {}
}
