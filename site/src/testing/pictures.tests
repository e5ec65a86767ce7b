// What a desk's screens should show once it works.
import ../rules/desk { Desk }
import ../rules/diagnosis { diagnose }

// Whether every screen is sharp, but for a Vista on the Dodo, which has to have its own at 1440p.
pub fn is_at_its_best(desk: Desk) -> Bool {
  findings = diagnose(desk)
  List.filled_by(findings.size, number => number).all(number => {
    if desk.laptop == :dodo and desk.screens[number].monitor == :vista {
      findings[number].showing == :own(:quad_hd)
    } else {
      findings[number].symptom() is none
    }
  })
}
