// Cuts a plan down to the swaps that one run may make under --limit.
import ./most { Plan, Policy }
import ./planner { Swap }
import ./requests { Request }
import ./roster { Roster }

pub type Limit = Int where it >= 1

// How many students a run may move, and those whom its own swaps have moved so far.
pub type Quota { pub readonly limit: Limit, pub readonly moved: Set<Text> }
  claim @moved.size <= @limit

pub fn Quota.new(limit: Limit) -> Quota { Quota { limit, moved: Set() } }

// Whether the limit would hold even if every student of these swaps moved.
pub spec fn Quota.has_room_for(self, swaps: [Swap]) -> Bool { @headcount_after(swaps) <= @limit }

spec fn Quota.headcount_after(self, swaps: [Swap]) -> Int {
  opaque
  @students_after(swaps).size()
}

spec fn Quota.students_after(self, swaps: [Swap]) -> SpecSet<Text> {
  claim every student: Text { result.has(student) == @would_have(swaps, student) }

  SpecSet.of(@moved.keys() + swaps.flat_map(swap => swap.requests).map(request => request.student))
}

pub spec fn Quota.would_have(self, swaps: [Swap], student: Text) -> Bool {
  @moved.has(student) or any swap in swaps {
    any request in swap.requests { request.student == student }
  }
}

proof fn headcount_covers(quota: Quota, swaps: [Swap], students: Set<Text>) {
  require every student in students { quota.would_have(swaps, student) }
  claim students.size <= quota.headcount_after(swaps)
}

proof fn headcount_is(quota: Quota, swaps: [Swap], students: Set<Text>) {
  require every student: Text { students.has(student) == quota.would_have(swaps, student) }
  claim students.size == quota.headcount_after(swaps)

  headcount_covers(quota, swaps, students)
  pigeonhole(quota.students_after(swaps).keys(), it => it, students.keys())
}

// While only the students of these swaps are counted, there's still room for each of them.
pub proof fn room_remains(before: Quota, swaps: [Swap], now: Quota, swap: Swap) {
  require before.has_room_for(swaps) and swaps.has(swap) and now.limit == before.limit
  require every student in now.moved { before.would_have(swaps, student) }
  claim now.has_room_for([swap])
  claim every student: Text {
    if now.would_have([swap], student) { before.would_have(swaps, student) }
  }

  pigeonhole(now.students_after([swap]).keys(), it => it, before.students_after(swaps).keys())
}

// Counts the students of a swap that has ended with this roster, apart from any who were put back.
pub fn Quota.count(edit self, swap: Swap, roster: Roster) {
  proved require @has_room_for([swap])
  claim @limit == old @limit
  claim every student: Text {
    @moved.has(student)
      == ((old @moved).has(student) or any request in swap.requests {
        request.student == student and request.standing(roster) is not :original
      })
  }

  spec before = self
  gone = swap.requests.filter(request => request.standing(roster) is not :original)
  @moved.extend(gone.map(request => request.student))
  proof headcount_covers(before, [swap], @moved)
}

// The swaps up to where the limit is reached, or the next would pass it. None is skipped, since
// later ones may count on the places that it frees.
fn Quota.first_swaps(self, swaps: [Swap]) -> List<Swap> {
  claim result.size <= swaps.size and result == swaps[..result.size]
  claim @has_room_for(result)

  // It doesn't stop while there's room.
  claim result.size == swaps.size
    or @headcount_after(result) == @limit
    or not @has_room_for(swaps[..result.size + 1])

  var students = copy @moved
  for at, swap in swaps {
    // The set has those who were counted already, and everyone in the swaps so far.
    invariant every student: Text { students.has(student) == @would_have(swaps[..at], student) }

    proof headcount_is(self, swaps[..at], students)
    is_reached = students.size >= @limit
    students.extend(swap.requests.map(request => request.student))
    proof headcount_is(self, swaps[..at + 1], students)
    if is_reached or students.size > @limit { return copy swaps[..at] }
  }

  copy swaps
}

// `row_order` has the swaps that row order would make under the same limit, and `whole` is the plan
// with no limit.
pub data Batch { swaps: List<Swap>, row_order: List<Swap>, whole: Plan }

pub fn Batch.is_cut_short(self) -> Bool { @swaps != @whole.swaps }

// Returns a row for which a refused student would be dropped first. The whole plan is looked at, so
// that no such row is said to be left for later, or has the limit stop the run. The swaps to make
// may be row order's in place of its start, so they're looked at too.
pub fn Batch.first_risky_row(self, roster: Roster, refused: Set<Text>) -> Request? {
  if planner.first_risky_row(roster, @whole.swaps, refused) is some(request) { return request }
  if @is_cut_short() { planner.first_risky_row(roster, @swaps, refused) } else { none }
}

pub fn plan(roster: Roster, wishes: [Request], policy: Policy, quota: Quota) -> Batch {
  claim every swap in result.swaps { swap.is_from(wishes) }
  claim quota.has_room_for(result.swaps)
  claim result.row_order == quota.first_swaps(planner.plan(roster, wishes))
  claim result.whole == most.plan(roster, wishes, policy)
  claim result.swaps == quota.first_swaps(result.whole.swaps) or result.swaps == result.row_order
  claim if quota.first_swaps(result.whole.swaps) == result.whole.swaps { not result.is_cut_short() }

  // The limit doesn't make --most any worse than row order.
  claim most.movers(result.swaps).size() >= most.movers(result.row_order).size()
  claim if policy is :most(line) { most.protects(result.swaps, result.row_order, line) }

  whole = most.plan(roster, wishes, policy)
  (start, row_order) = (quota.first_swaps(whole.swaps), quota.first_swaps(whole.row_order))
  proof most.more_swaps_take_nothing_away(row_order, whole.row_order)
  if start == whole.swaps or start == row_order { return Batch { swaps: start, row_order, whole } }
  :most(line) = policy else return Batch { swaps: start, row_order, whole }

  // The whole plan is no worse than row order, but its start can be.
  is_as_good = most.students_moved(start) >= most.students_moved(row_order)
    and most.keeps_promises(start, most.protected_rows(row_order, line))
    and stays_protected(roster, wishes, start, most.protected_rows(whole.row_order, line))
  Batch { swaps: if is_as_good { start } else { row_order }, row_order, whole }
}

// The next run only protects what row order would grant by then, and these swaps may change that.
fn stays_protected(roster: Roster, wishes: [Request], swaps: [Swap], promised: [Request]) -> Bool {
  most.keeps_promises(swaps, promised)
    or most.keeps_promises(most.then_row_order(roster, wishes, swaps), promised)
}
