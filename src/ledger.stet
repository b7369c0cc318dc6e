// What has become of each row of the file: which are granted, which are still open, and why the
// rest are waiting. `plan` and `run` both get their reasons here.
import ./batch { Batch }
import ./planner { Hindrance, Swap }
import ./requests { Request }
import ./roster { Roster }
import ./swapping { Outcome, Setback }

// Why a row hasn't been granted.
pub type Reason =
  | left_for_later  // by --limit
  | walked_back(Setback)
  | outdated  // It no longer fitted when its swap was due.
  | withheld  // Its swap would have dropped a refused student first.
  | hindered(Hindrance)
  | stopped_early
  | passed_over  // by --most
  | no_place

pub data Waiting { request: Request, reason: Reason }

pub type Ledger {
  pub readonly granted: Set<Request>,
  reasons: Map<Request, Reason> = Map(),   // why each of these isn't tried again in this run
  satisfied_at_first: List<Request> = [],  // when planning began
  passed_over: Set<Request>? = none,       // by the first plan
  left_for_later: Set<Request> = Set(),    // by the last plan
}

pub fn Ledger.new() -> Ledger { Ledger { granted: Set() } }

pub fn Ledger.open_rows(self, wishes: [Request]) -> List<Request> {
  wishes.filter(request => not @granted.has(request) and not @reasons.has(request))
}

pub fn Ledger.begin_planning(edit self, roster: Roster, wishes: [Request]) {
  @satisfied_at_first = wishes.filter(request => request.standing(roster) is :moved)
}

pub fn Ledger.add_plan(edit self, roster: Roster, wishes: [Request], plan: Batch) {
  if @passed_over is none { @passed_over = plan.whole.passed_over() }
  @left_for_later = left_by_limit(roster, wishes, plan)
}

pub fn Ledger.set_aside(edit self, request: Request, reason: Reason) { @reasons[request] = reason }

pub fn Ledger.add_swap(edit self, swap: Swap, outcome: Outcome) {
  // Only those who have moved are counted as granted.
  claim every request: Request {
    @granted.has(request)
      == ((old @granted).has(request)
        or swap.requests.has(request) and request.standing(outcome.roster) is :moved)
  }

  for request in swap.requests {
    if outcome.setback is some(setback) and setback.student() == request.student {
      @set_aside(request, :walked_back(setback))
    }

    if request.standing(outcome.roster) is :moved { @granted.add(request) }
  }
}

// The rows that this roster leaves unmet. `is_complete` is false if the run stopped early.
pub fn Ledger.waiting(self, roster: Roster, wishes: [Request], is_complete: Bool) -> List<Waiting> {
  unmet(roster, wishes).map(request => {
    Waiting { request, reason: @reason_for(request, roster, is_complete) }
  })
}

// Where a row has several reasons, it gets the first of these.
fn Ledger.reason_for(self, request: Request, roster: Roster, is_complete: Bool) -> Reason {
  if is_complete and @left_for_later.has(request) { return :left_for_later }
  if @reasons.get(request) is some(reason) { return reason }
  if planner.hindrance(roster, request) is some(hindrance) { return :hindered(hindrance) }
  if not is_complete { return :stopped_early }
  if @passed_over is some(rows) and rows.has(request) { :passed_over } else { :no_place }
}

// The rows that needed no swap. Each may be from an earlier run, or have been written backwards.
pub fn Ledger.already_in_place(self) -> List<Request> {
  // An unfinished swap's rows may have had other line numbers.
  moved = Set.of(@granted.map(request => (request.student, request.changes)))
  @satisfied_at_first.filter(request => not moved.has((request.student, request.changes)))
}

// The requests that haven't been granted, leaving out other choices of a student who has moved.
fn unmet(roster: Roster, wishes: [Request]) -> List<Request> {
  var left = Set<(Text, Text)>()
  for request in wishes {
    if request.standing(roster) is not :moved { continue }
    for change in request.changes { left.add((request.student, change.from)) }
  }

  wishes.filter(request => not request.changes.any(it => left.has((request.student, it.from))))
}

// The rows that would be met but for the limit. That takes in a student's other choices, and a row
// that's hindered until an earlier one is granted.
fn left_by_limit(roster: Roster, wishes: [Request], plan: Batch) -> Set<Request> {
  if not plan.is_cut_short() { return Set() }
  Set.of(wishes).difference(Set.of(unmet(planner.roster_after(roster, plan.whole.swaps), wishes)))
}
