import ./advice { advise }
import ./cupboard { Cupboard }
import ./plan { Job }
import ./traced { desk_from }

test "the steps lead to the advised desk, and never use a port that's taken" (seed: u16) {
  set_time_limit(120s)
  present = desk_from(seed)
  plan = advise(Job(present, Cupboard.usual())) else return

  var links = present.links()
  for step in steps(present, plan.desk()) {
    match step {
      :remove(piece) => links.retain(it => not [it.from.device, it.to.device].has(:piece(piece)))
      :unplug(link) => _ = links.remove(links.find(link) else panic("it isn't plugged in"))
      :plug(link) => {
        expect not links.any(it => it.touches(link.from) or it.touches(link.to))
        links.push(link)
      }
    }
  }

  wanted = plan.desk().links()
  expect links.size == wanted.size and wanted.all(link => links.has(link))
}
