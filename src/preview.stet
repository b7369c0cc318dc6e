// What a run would do, step by step, if nothing failed.
import ./batch { Batch, Quota }
import ./ledger { Ledger, Waiting }
import ./most { Policy }
import ./ordering
import ./planner { Swap }
import ./requests { Move, Request }
import ./roster { Roster, Step }

pub data Preview {
  swaps: List<Rehearsal>,
  waiting: List<Waiting>,
  in_place: List<Request>,
  comparison: Comparison?,  // with --most
}

pub data Rehearsal { swap: Swap, steps: List<(Step, StepKind)> }
pub type StepKind = ordinary | takes_extra_place | drops_first

// How many students would move.
pub data Comparison { with_most: Int, without: Int }

pub fn Preview.new(roster: Roster, wishes: [Request], policy: Policy, quota: Quota) -> Preview {
  plan = batch.plan(roster, wishes, policy, quota)
  var projected = copy roster, swaps = List<Rehearsal>()
  for swap in plan.swaps { swaps.push(rehearse(edit projected, swap)) }

  var rows = Ledger()
  rows.begin_planning(roster, wishes)
  rows.add_plan(roster, wishes, plan)

  Preview {
    swaps,
    waiting: rows.waiting(projected, wishes, is_complete: true),
    in_place: rows.already_in_place(),
    comparison: if policy is :most(_) { compare(plan) } else { none },
  }
}

fn compare(plan: Batch) -> Comparison {
  Comparison {
    with_most: most.students_moved(plan.swaps),
    without: most.students_moved(plan.row_order),
  }
}

fn rehearse(edit roster: Roster, swap: Swap) -> Rehearsal {
  moves = swap.moves()
  var steps = List<(Step, StepKind)>()
  while ordering.next_step(roster, moves) is some(step) {
    steps.push((step, kind_of(step, roster, moves)))
    roster.apply(step)
  }

  Rehearsal { swap, steps }
}

fn kind_of(step: Step, roster: Roster, moves: [Move]) -> StepKind {
  match step.action {
    :add => if roster.has_vacancy(step.section) { :ordinary } else { :takes_extra_place }
    :drop => if ordering.drops_first(roster, moves, step) { :drops_first } else { :ordinary }
  }
}
