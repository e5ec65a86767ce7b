import ../testing/generators { interview_from }
import ../testing/wiring { backward, docked, one_screen, via }

fn offered(address: Str) -> List<Text> { Interview.read(address).choices().map(it => it.word()) }

test "a dock that two screens share is traced once" {
  interview = Interview.read("blurry.heron.draft.2.dp.harbor.laptop.1.clerk.1.hdmi.harbor.none")
  expect interview.question == :finished and interview.symptom == :blurry
  expect interview.desk == docked(:heron, "left USB-C", :draft, :clerk)
}

test "a one-way cable can be traced the wrong way round" {
  expect Interview.read("blank.heron.clerk.2.dp_to_hdmi.laptop.none").desk
    == one_screen(:heron, "HDMI", [backward(:dp_to_hdmi)], :clerk, "DisplayPort")
}

test "a plug may be loose" {
  expect Interview.read("blank.heron.clerk.1.hdmi.c_hdmi_adapter.none.none").desk
    == one_screen(:heron, "", [via(:c_hdmi_adapter), via(:hdmi)], :clerk, "HDMI")
}

test "only what fits is offered" {
  expect offered("blank.heron.ledger.1") == ["dvi", "hdmi_dvi", "none"]
  expect offered("blank.heron.ledger.2.vga") == ["hdmi_vga_adapter", "pebble", "harbor", "none"]
  expect offered("blank.heron.clerk.1.c_to_hdmi.laptop") == ["1", "2"]
}

test "a socket that one screen uses isn't offered to the next" {
  expect offered("blank.heron.clerk.1.hdmi").has("laptop")
  expect not offered("blank.heron.clerk.1.hdmi.laptop.clerk.1.hdmi-2").has("laptop")
}

test "an address is followed as far as it makes sense" {
  expect Interview.read("blank.heron.toaster.1").address() == "blank.heron"
  expect Interview.read("").question == :symptom
}

test "any text is an address" (address: Text) {
  expect address.starts_with(Interview.read(address).address())
}

test "whatever is answered, the plugs match, and no port is used twice" (seed: u16) {
  desk = interview_from(seed).desk
  links = desk.links()
  expect links.all(link => link.from.port().fits(link.to.port()))
  expect Set.of(links.flat_map(link => [link.from, link.to])).size == 2 * links.size
  expect desk.screens.all(screen => screen.chain.size <= max_pieces + 1)
  expect desk.screens.all(screen => screen.chain.count(it => it.from.device is :piece(_)) <= 5)
}

test "the answers to a question have different words" (seed: u16) {
  interview = interview_from(seed)
  for count in 0..interview.so_far.size {
    words = offered(interview.address_at(count))
    expect Set.of(words).size == words.size
  }
}

test "after five pieces, only the laptop is offered" {
  four = "blank.heron.clerk.1.hdmi.splitter.2.splitter-2.2.splitter-3.2"
  expect offered(four).has("splitter-4")
  expect offered("{four}.splitter-4.2") == ["laptop", "none"]
}

test "a shared splitter counts toward the five, whether it's plugged in or loose" {
  first_screen = "blank.heron.clerk.1.hdmi.splitter.2.{each("laptop", "none")}"
  four = "{first_screen}.clerk.1.hdmi-2.splitter-2.2.splitter-3.2.splitter-4.2"
  expect offered(four).has("splitter") and offered(four).has("splitter-5")
  expect not offered("{four}.splitter-5.2").has("splitter")
}
