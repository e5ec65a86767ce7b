import ../rules/desk { Desk }
import ../rules/diagnosis { diagnose }
import ../testing/generators { crowded_desk }

test "what's too slow to share is fast enough once the other screens are gone" {
  var seen = 0
  for seed in 0..2000 {
    desk = crowded_desk(u16(seed))
    for number, finding in diagnose(desk) {
      alone = diagnose(Desk { laptop: desk.laptop, screens: [desk.screens[number]] })[0]
      for limit in finding.limits {
        if not cause(limit).ends_with("too slow to share") { continue }
        expect not alone.limits.any(it => cause(it) + " to share" == cause(limit))
        seen += 1
      }
    }
  }

  expect seen > 0
}
