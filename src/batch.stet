// Cuts a plan down to the swaps that one run may make under --limit.
import ./most { Plan, Policy }
import ./planner { Swap }
import ./requests { Request }
import ./roster { Roster }

pub type Limit = Int where it >= 1

// How many students a run may move, and those whom its own swaps have moved so far.
pub type Quota { pub readonly limit: Limit, pub readonly moved: Set<Text> }

pub fn Quota.new(limit: Limit) -> Quota { Quota { limit, moved: Set() } }

// Counts the students of a swap that has ended with this roster, apart from any who were put back.
pub fn Quota.count(edit self, swap: Swap, roster: Roster) {
  for request in swap.requests {
    if request.standing(roster) is not :original { @moved.add(request.student) }
  }
}

// The swaps up to where the limit is reached, or the next would pass it. None is skipped, since
// later ones may count on the places that it frees.
fn Quota.first_swaps(self, swaps: [Swap]) -> List<Swap> {
  var students = copy @moved
  for at, swap in swaps {
    is_reached = students.size >= @limit
    for request in swap.requests { students.add(request.student) }
    if is_reached or students.size > @limit { return copy swaps[..at] }
  }

  copy swaps
}

// `row_order` has the swaps that row order would make under the same limit, and `whole` is the plan
// with no limit.
pub data Batch { swaps: List<Swap>, row_order: List<Swap>, whole: Plan }

pub fn Batch.is_cut_short(self) -> Bool { @swaps != @whole.swaps }

pub fn plan(roster: Roster, wishes: [Request], policy: Policy, quota: Quota) -> Batch {
  whole = most.plan(roster, wishes, policy)
  (start, row_order) = (quota.first_swaps(whole.swaps), quota.first_swaps(whole.row_order))
  if start == whole.swaps { return Batch { swaps: start, row_order, whole } }
  :most(line) = policy else return Batch { swaps: start, row_order, whole }

  // The whole plan is no worse than row order, but its start can be.
  is_as_good = most.students_moved(start) >= most.students_moved(row_order)
    and most.keeps_promises(start, most.protected_rows(row_order, line))
    and stays_protected(roster, wishes, start, most.protected_rows(whole.row_order, line))
  Batch { swaps: if is_as_good { start } else { row_order }, row_order, whole }
}

// The next run only protects what row order would grant by then, and these swaps may change that.
fn stays_protected(roster: Roster, wishes: [Request], swaps: [Swap], promised: [Request]) -> Bool {
  most.keeps_promises(swaps, promised)
    or most.keeps_promises(most.then_row_order(roster, wishes, swaps), promised)
}
