// Decides what to tell the service desk.
import ./desk { Desk }
import ./plan {
  Job, Plan, changes_nothing, is_in_stock, is_no_dearer, needs_only_existing_parts, solves,
  uses_the_cupboard_first, uses_the_desk_first,
}
import ./search { search }
import ./splitters { has_no_lone_splitter }

// `without_marks` is what the fix would spend if no dock had to stay and no socket were taken. It's
// there just if that's less, or if only that fix exists.
pub data Advice { plan: Plan?, without_marks: Int? = none }

pub fn weigh(job: Job) -> Advice {
  claim result.plan == advise(job)

  claim match (result.plan, advise(job.without_restrictions())) {
    (_, none) => result.without_marks is none
    (none, some(free)) => result.without_marks == free.cost.spent
    (some(fix), some(free)) => if free.cost.spent < fix.cost.spent {
      result.without_marks == free.cost.spent
    } else {
      result.without_marks is none
    }
  }

  plan = advise(job)
  freer = job.without_restrictions()
  if freer.marks == job.marks or plan?.cost.spent == 0 { return Advice { plan } }

  other = advise(freer) else return Advice { plan }
  if plan is some(fix) and fix.cost.spent <= other.cost.spent { return Advice { plan } }
  Advice { plan, without_marks: other.cost.spent }
}

// Returns none if nothing that was tried works, even with new parts.
pub fn advise(job: Job) -> Plan? {
  claim if result is some(plan) {
    plan.present == job.present and plan.marks == job.marks and solves(job, plan.desk())
  }

  // Buying is advised only when no arrangement that was tried with existing parts works.
  claim if result is some(plan) and plan.buys() {
    every desk in tried_with_existing_parts(job) {
      not (solves(job, desk) and needs_only_existing_parts(job, desk))
    }
  }

  // Nobody is sent to the cupboard for more than it holds, or left a part short.
  claim if result is some(plan) { is_in_stock(job, plan.items) }
  claim if result is some(plan) and not plan.buys() { needs_only_existing_parts(job, plan.desk()) }

  // Nobody fetches a part while its twin lies idle on the desk, or buys one that's in the cupboard.
  claim if result is some(plan) {
    uses_the_desk_first(job, plan.desk()) and uses_the_cupboard_first(job, plan.items)
  }

  // Nobody whose desk already works is told to buy something, or that nothing can be done.
  claim if solves(job, job.present) { result is some(plan) and not plan.buys() }

  // Nor is that desk rewired, or given spares.
  claim if solves(job, job.present) and result is some(plan) { changes_nothing(plan) }

  // No other desk is left with a splitter or a hub that feeds just one screen.
  claim if not solves(job, job.present) and result is some(plan) {
    has_no_lone_splitter(plan.desk())
  }

  // There's advice just if something that was tried works, and then it's the cheapest of those.
  spec existing = tried_with_existing_parts(job)
  claim if not none_works(job, existing) {
    result is some(plan) and is_cheapest_of(job, existing, plan)
  }

  claim if none_works(job, existing) {
    tried = search(job, :whole_catalog)
    if result is some(plan) { is_cheapest_of(job, tried, plan) } else { none_works(job, tried) }
  }

  if job.cheapest(tried_with_existing_parts(job)) is some(plan) { return plan }
  job.cheapest(search(job, :whole_catalog))
}

spec fn none_works(job: Job, tried: [Desk]) -> Bool {
  every desk in tried { not solves(job, desk) }
}

// `Job.plan` is proved to price every wiring that solves the job.
spec fn is_cheapest_of(job: Job, tried: [Desk], plan: Plan) -> Bool {
  tried.has(plan.desk()) and every desk in tried {
    if job.plan(desk) is some(other) { is_no_dearer(plan.cost, other.cost) }
  }
}

// The present wiring comes first, so that it wins a tie.
fn tried_with_existing_parts(job: Job) -> List<Desk> {
  [job.present] + search(job, :existing_parts)
}
