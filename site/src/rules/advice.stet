// Decides what to tell the service desk.
import ./desk { Desk }
import ./plan {
  Job, Plan, changes_nothing, is_in_stock, is_no_dearer, needs_only_existing_parts, solves,
  uses_the_cupboard_first, uses_the_desk_first,
}
import ./search { search }
import ./sizes { lowered_monitors }
import ./splitters { has_no_lone_splitter }

// The page and the note both say just this. `without_marks` is what the fix would spend if no dock
// had to stay and no socket were taken. It's there just if that's less, or if only that fix exists.
pub type Advice =
  // The desk works, and every screen is sharp.
  | fine
  // The desk works as well as it ever can, with a screen that isn't sharp.
  | left_alone
  | fix(plan: Plan, without_marks: Int?)
  | no_fix(without_marks: Int?)

pub fn weigh(job: Job) -> Advice {
  claim match result {
    :fine | :left_alone => advise(job) is some(plan) and plan.desk() == job.present
    :fix(plan, _) => advise(job) == plan and plan.desk() != job.present
    :no_fix(_) => advise(job) is none
  }

  spec figure = quoted_without_marks(result)
  claim match (advise(job), advise(job.without_restrictions())) {
    (_, none) => figure is none
    (none, some(free)) => figure == free.cost.spent
    (some(fix), some(free)) => if free.cost.spent < fix.cost.spent {
      figure == free.cost.spent
    } else {
      figure is none
    }
  }

  plan = advise(job) else return :no_fix(spent_without_marks(job, none))
  if plan.desk() != job.present { return :fix(plan, spent_without_marks(job, plan.cost.spent)) }
  if lowered_monitors(job.present).is_empty() { :fine } else { :left_alone }
}

spec fn quoted_without_marks(advice: Advice) -> Int? {
  match advice {
    :fine | :left_alone => none
    :fix(_, without_marks) | :no_fix(without_marks) => without_marks
  }
}

// `spent` is what the fix with the marks spends, if there is one.
fn spent_without_marks(job: Job, spent: Int?) -> Int? {
  freer = job.without_restrictions()
  if freer.marks == job.marks or spent == 0 { return none }

  other = try advise(freer)
  if spent is some(with_marks) and with_marks <= other.cost.spent { none } else { other.cost.spent }
}

// Returns none if nothing that was tried works, even with new parts.
pub fn advise(job: Job) -> Plan? {
  claim if result is some(plan) {
    plan.present == job.present and plan.marks == job.marks and solves(job, plan.desk())
  }

  // Buying is advised only when no arrangement that was tried with existing parts works.
  claim if result is some(plan) and plan.buys() {
    every desk in tried_with_existing_parts(job) {
      not (solves(job, desk) and needs_only_existing_parts(job, desk))
    }
  }

  // Nobody is sent to the cupboard for more than it holds, or left a part short.
  claim if result is some(plan) { is_in_stock(job, plan.items) }
  claim if result is some(plan) and not plan.buys() { needs_only_existing_parts(job, plan.desk()) }

  // Nobody fetches a part while its twin lies idle on the desk, or buys one that's in the cupboard.
  claim if result is some(plan) {
    uses_the_desk_first(job, plan.desk()) and uses_the_cupboard_first(job, plan.items)
  }

  // Nobody whose desk already works is told to buy something, or that nothing can be done.
  claim if solves(job, job.present) { result is some(plan) and not plan.buys() }

  // Nor is that desk rewired, or given spares.
  claim if solves(job, job.present) and result is some(plan) { changes_nothing(plan) }

  // No other desk is left with a splitter or a hub that feeds just one screen.
  claim if not solves(job, job.present) and result is some(plan) {
    has_no_lone_splitter(plan.desk())
  }

  // There's advice just if something that was tried works, and then it's the cheapest of those.
  spec existing = tried_with_existing_parts(job)
  claim if not none_works(job, existing) {
    result is some(plan) and is_cheapest_of(job, existing, plan)
  }

  claim if none_works(job, existing) {
    tried = search(job, :whole_catalog)
    if result is some(plan) { is_cheapest_of(job, tried, plan) } else { none_works(job, tried) }
  }

  if job.cheapest(tried_with_existing_parts(job)) is some(plan) { return plan }
  job.cheapest(search(job, :whole_catalog))
}

spec fn none_works(job: Job, tried: [Desk]) -> Bool {
  every desk in tried { not solves(job, desk) }
}

// `Job.plan` is proved to price every wiring that solves the job.
spec fn is_cheapest_of(job: Job, tried: [Desk], plan: Plan) -> Bool {
  tried.has(plan.desk()) and every desk in tried {
    if job.plan(desk) is some(other) { is_no_dearer(plan.cost, other.cost) }
  }
}

// The present wiring comes first, so that it wins a tie.
fn tried_with_existing_parts(job: Job) -> List<Desk> {
  [job.present] + search(job, :existing_parts)
}
