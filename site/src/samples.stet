// Tickets that have been traced already, to show what the page does.

pub table Sample | caller: Str          | complaint: Str                                       | answers: Str {
  shared_dock    | "Priya, Finance"     | "The second screen went fuzzy when I got the bigger monitors." | "blurry.heron.draft.2.dp.harbor.laptop.1.draft.1.hdmi.harbor.none"
  backward_cable | "Tom, Legal"         | "The cable fits at both ends, but the screen says no signal." | "blank.heron.clerk.1.c_to_hdmi.laptop.1.clerk.2.dp_to_hdmi.laptop.none"
  travel_hub     | "Mei, Design"        | "My hub has two HDMI sockets, and both show the same thing." | "copying.kestrel.draft.1.hdmi.pebble.2.laptop.1.draft.1.hdmi-2.pebble.none"
  wrong_lead     | "Andre, Engineering" | "I tidied my cables, and now the dock does nothing." | "blank.osprey.vista.3.dp.anchor.2.charging.laptop.draft.2.dp-2.anchor.none"
  thin_laptop    | "Sofia, Sales"       | "This dock runs two screens for everyone but me."    | "copying.finch.clerk.2.dp.harbor.laptop.1.clerk.1.hdmi.harbor.none"
  third_screen   | "Walt, Facilities"   | "I added a third screen with a splitter from home."  | "copying.osprey.clerk.2.dp.harbor.laptop.clerk.1.hdmi.splitter.2.harbor.ledger.1.hdmi_dvi.splitter"
}
