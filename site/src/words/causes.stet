// The wording of a diagnosis.
import ../rules/desk { Jack }
import ../rules/diagnosis { Bottleneck, Finding, Limit, Symptom }
import ../rules/ports { Resolution, gigabits }
import ./names { capitalized, full_name, port_name, the }

// The finding to lead with is one that matches the complaint, or else any that has a fault.
pub fn headline(findings: [Finding], reported: Symptom) -> Text {
  matching = findings.filter(finding => finding.symptom() == reported)
  limit = (matching + findings).flat_map(finding => finding.limits).first()
    else return "The cables and adapters are fine"
  cause(limit)
}

pub fn cause(limit: Limit) -> Text {
  capitalized(match limit {
    :broken(piece) => "the {piece.name()} is broken"
    :no_cable(screen) => "{the(screen)} has no cable"
    :loose(jack) => "{the(jack.device)} isn't plugged in"
    :backward(jack) => "{the(jack.device)} is the wrong way round"
    :no_video(jack) => "{culprit(jack)} carries no video"
    :too_few_pictures(jack, _) => "{culprit(jack)} passes only {pictures(jack.port().pictures)}"
    :chip_is_busy(laptop) =>
      "the {laptop.title} draws only {pictures(laptop.pictures)} for monitors"
    :too_slow(jack, _, wanted) => too_slow(jack, [wanted])
    :overloaded(jack, wanted) => too_slow(jack, wanted)
    :analog(jack) => "{the(jack.device)} is analog"
  })
}

// Sharing is blamed only if the port would carry any one of these pictures alone.
fn too_slow(jack: Jack, wanted: [Resolution]) -> Text {
  fits_each = wanted.all(size => size.rate <= jack.port().rate)
  if fits_each { "{culprit(jack)} is too slow to share" } else { "{culprit(jack)} is too slow" }
}

// A whole part is blamed, unless another socket of the same device might do better.
fn culprit(jack: Jack) -> Text {
  is_whole_part = jack.is_inlet() or (jack.device is :piece(_) and not jack.device.has_branches())
  if is_whole_part { the(jack.device) } else { full_name(jack) }
}

fn pictures(count: Int) -> Text {
  if count == 1 { "one picture" } else { "{count} pictures" }
}

// Says more about a limit.
pub fn reason(limit: Limit) -> Text {
  match limit {
    :broken(_) => "It's marked as broken, so nothing gets through it."
    :no_cable(_) => "Nothing is plugged into any of its sockets."
    :loose(jack) => "Its {port_name(jack)} isn't connected to anything."
    :backward(jack) => {
      (from, to) = (jack.port().shape.label, jack.upstream_end().port().shape.label)
      "It turns {from} into {to}, and can't do the reverse. Here its {to} end faces the laptop."
    }
    :no_video(_) => "The plug fits, but it's only for power and data."
    :too_few_pictures(_, bottleneck) => {
      more = if bottleneck is some(it) { " {why_no_copy(it)}" } else { "" }
      "Any more screens behind it can only be given a copy.{more}"
    }
    :chip_is_busy(_) => "Only USB graphics can add another, and an ordinary dock can't."
    :too_slow(jack, taken, wanted) => {
      (rate, left) = (gigabits(jack.port().rate), what_is_left(jack, taken))
      "It carries {rate} Gb/s.{left} A {wanted.label} picture needs {gigabits(wanted.rate)}."
    }
    :overloaded(jack, wanted) => {
      screens = if wanted.size == 1 { "screen needs" } else { "screens need" }
      need = wanted.sum(size => Int(size.rate))
      "It carries {gigabits(jack.port().rate)} Gb/s, where its {screens} {gigabits(need)}."
    }
    :analog(_) => "VGA smears each pixel into the next, whatever the resolution."
  }
}

fn why_no_copy(bottleneck: Bottleneck) -> Text {
  (jack, size) = (bottleneck.jack, bottleneck.size)
  "At {size.label}, the copy needs {gigabits(size.rate)} Gb/s, but {culprit(jack)} carries "
    + "{gigabits(jack.port().rate)}.{what_is_left(jack, bottleneck.taken)}"
}

// A sentence to follow the port's rate, if other screens use some of that.
fn what_is_left(jack: Jack, taken: Int) -> Text {
  if taken == 0 { return "" }
  " Other screens take {gigabits(taken)}, which leaves {gigabits(jack.port().rate - taken)}."
}

// What comes of it, as the end of a sentence that begins with the screen's name.
pub fn effect(finding: Finding, native: Resolution) -> Text {
  match finding.showing {
    :nothing => "stays blank"
    :copy_of(other) => "copies screen {other + 1}"
    :own(size) if size != native => "drops from {native.label} to {size.label}"
    :own(_) => if finding.limits.is_empty() { "is sharp at {native.label}" } else { "looks soft" }
  }
}

// What to try instead, if no screen should look as the complaint says.
pub fn unexplained(findings: [Finding], reported: Symptom) -> Text? {
  if findings.any(finding => finding.symptom() == reported) { return none }
  "This wiring doesn't explain a {reported.name} screen. {setting_to_check(reported)}"
}

table setting_to_check(reported: Symptom) -> Str {
  :blank   => "Check that the monitor is switched on, and that its menu is set to the socket that's in use."
  :blurry  => "In the laptop's display settings, choose the monitor's own resolution, and check the scaling."
  :copying => "In the laptop's display settings, choose to extend the desktop, and not to mirror it."
}
