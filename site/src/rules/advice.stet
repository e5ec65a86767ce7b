// Decides what to tell the service desk.
import ./catalog { Laptop, Monitor }
import ./cupboard { Cupboard }
import ./desk { Desk, Screen }
import ./plan {
  Job, Plan, is_in_stock, needs_only_existing_parts, solves, uses_the_cupboard_first,
  uses_the_desk_first,
}
import ./search { search }

// Returns none if nothing that was tried works, even with new parts.
pub fn advise(job: Job) -> Plan? {
  claim if result is some(plan) { plan.present == job.present and solves(job, plan.desk()) }

  // Buying is advised only when no arrangement that was tried with existing parts works.
  claim if result is some(plan) and plan.buys() {
    every desk in tried_with_existing_parts(job) {
      not (solves(job, desk) and needs_only_existing_parts(job, desk))
    }
  }

  // Nobody is sent to the cupboard for more than it holds, or left a part short.
  claim if result is some(plan) { is_in_stock(job, plan.items) }
  claim if result is some(plan) and not plan.buys() { needs_only_existing_parts(job, plan.desk()) }

  // Nobody fetches a part while its twin lies idle on the desk, or buys one that's in the cupboard.
  claim if result is some(plan) {
    uses_the_desk_first(job, plan.desk()) and uses_the_cupboard_first(job, plan.items)
  }

  // Nobody whose desk already works is told to buy something, or that nothing can be done.
  claim if solves(job, job.present) { result is some(plan) and not plan.buys() }

  if job.cheapest(tried_with_existing_parts(job)) is some(plan) { return plan }
  job.cheapest(search(job, :whole_catalog))
}

// The present wiring comes first, so that it wins a tie.
fn tried_with_existing_parts(job: Job) -> List<Desk> {
  [job.present] + search(job, :existing_parts)
}

// The first monitor that nothing could be found for, even as the laptop's only one.
pub fn hopeless_monitor(laptop: Laptop, screens: [Screen]) -> Monitor? {
  screens.map(screen => screen.monitor).first_where(monitor => {
    alone = Desk { laptop, screens: [Screen { monitor }] }
    advise(Job(alone, Cupboard.holding([]))) is none
  })
}
