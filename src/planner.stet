// Decides which requests are granted, and groups them into swaps.
import json { Json }
import ./fitting
import ./ordering { Caution }
import ./requests { Move, Request }
import ./roster { Roster, Step }
import ./search { Market }

// A chain or a circle: requests of different students, which are carried out or undone as one.
pub data Swap is Json { requests: List<Request> }
  where Set.of(requests.map(it => it.student)).size == requests.size, "a student is in it twice"

pub spec fn Swap.covers(self, move: Move) -> Bool {
  any request in @requests { request.covers(move) }
}

pub spec fn Swap.is_from(self, rows: [Request]) -> Bool {
  every request in @requests { rows.has(request) }
}

// Whether the step is an add, or else its student already has the place that it's in exchange for.
pub spec fn Swap.leaves_a_place(self, roster: Roster, step: Step) -> Bool {
  step.action is :add or any request in @requests {
    request.student == step.student and request.holds_other_end(roster, step.section)
  }
}

pub fn Swap.moves(self) -> List<Move> {
  claim every move in result { @covers(move) }
  claim every request in @requests {
    every change in request.changes {
      result.has(Move { student: request.student, from: change.from, to: change.to })
    }
  }

  @requests.flat_map(request => request.moves())
}

// The sections that are over their capacity, and whose extra place the swap may have taken.
pub fn Swap.borrowed_places(self, roster: Roster) -> List<Text> {
  claim every section in result { roster.is_over_capacity(section) }
  claim every move in @moves() {
    if roster.holds(move.student, move.to) and roster.is_over_capacity(move.to) {
      result.has(move.to)
    }
  }

  moves = @moves()
  var borrowed = List<Text>()
  for move in moves {
    if roster.holds(move.student, move.to) and roster.is_over_capacity(move.to) {
      borrowed.push_unique(move.to)
    }

    // A walk back can borrow a place for one student in a section that another is to leave. If two
    // of a swap's students leave a section, it wasn't over its capacity to begin with.
    if moves.count(it => it.from == move.from) > 1 and roster.is_over_capacity(move.from) {
      borrowed.push_unique(move.from)
    }
  }

  borrowed
}

// Why a request can't be granted, whoever else moves.
pub type Hindrance =
  | no_such_section(Text)
  | not_enrolled(Text)
  | already_enrolled(Text)
  | over_capacity(Text)
  | clash(joined: Text, other: Text)
  | no_way_back(Text)  // If the swap failed, the student couldn't be put back in this.

pub fn hindrance(roster: Roster, request: Request) -> Hindrance? {
  claim if result is none { request.standing(roster) is :original }

  moves = request.moves()
  for move in moves {
    if not roster.sections.has(move.from) { return :no_such_section(move.from) }
    if not roster.sections.has(move.to) { return :no_such_section(move.to) }
    if not roster.holds(move.student, move.from) { return :not_enrolled(move.from) }
    if roster.holds(move.student, move.to) { return :already_enrolled(move.to) }
  }

  for move in moves {
    if ordering.clash_after(roster, moves, move) is some(other) { return :clash(move.to, other) }
    if roster.is_over_capacity(move.to) { return :over_capacity(move.to) }
  }

  // A drop that can't be undone has to be the swap's last step.
  final = moves.filter(move => not roster.could_rejoin_within_capacity(move.student, move.from))
  if final.first() is some(move) {
    if final.size > 1 or moves.any(it => roster.clash(move.from, it.to)) {
      return :no_way_back(move.from)
    }
  }

  none
}

// Everyone starts from their original sections, all of the moves fit, and at most one of the drops
// couldn't be undone.
pub spec fn Swap.is_ready(self, roster: Roster) -> Bool {
  (every request in @requests { request.standing(roster) is :original })
    and fitting.are_separate(@moves())
    and fitting.all_fit(roster, @moves())
    and final_drops(roster, @moves()) <= 1
}

spec fn final_drops(roster: Roster, moves: [Move]) -> Int {
  moves.count(move => not roster.could_rejoin_within_capacity(move.student, move.from))
}

// Returns a request that no longer fits, if enrollments have changed since the swap was planned.
pub fn Swap.outdated_request(self, roster: Roster) -> Request? {
  claim if result is none { @is_ready(roster) }

  for request in @requests {
    if hindrance(roster, request) is not none { return request }
  }

  moves = @moves()
  prove every move in moves {
    roster.holds(move.student, move.from) and not roster.holds(move.student, move.to)
  }

  if Set.of(moves.map(it => it.drop())).size < moves.size { panic("no row names a section twice") }
  prove moves.all_distinct(move => move.drop())  // Moves that are separate need this.
  if ordering.first_obstacle(roster, moves) is some((at, _)) {
    return @request_of(moves[at].student)
  }

  @request_of((try early_final_drop(roster, moves)).student)
}

// Makes the swap on `roster`, by the steps that a run takes if nothing goes wrong.
fn Swap.rehearse(self, edit roster: Roster) {
  proved require @is_ready(roster)
  claim every request in @requests { request.standing(roster) is :moved }

  // No extra place is left in use.
  claim has_no_more_crowding(old roster, roster)

  _ = ordering.rehearse(edit roster, @moves())
}

// No section is over its capacity, unless it was, and it's no larger.
spec fn has_no_more_crowding(before: Roster, after: Roster) -> Bool {
  every id, section in after.sections {
    before.sections.get(id) is some(was)
      and section.capacity == was.capacity
      and section.students.size <= max(was.capacity, was.students.size)
  }
}

fn Swap.request_of(self, student: Str) -> Request {
  @requests.first_where(request => request.student == student)
    else panic("each move comes from a request")
}

// Returns a move whose drop couldn't be undone, and couldn't wait for the swap's last step either.
fn early_final_drop(roster: Roster, moves: [Move]) -> Move? {
  claim if result is none { final_drops(roster, moves) <= 1 }

  final = moves.filter(move => not roster.could_rejoin_within_capacity(move.student, move.from))
  move = try final.last()
  if final.size > 1 { return move }

  other_leavers = moves.count(it => it.from == move.from) - 1
  gain = moves.count(it => it.to == move.from) - other_leavers
  if gain > 0 and gain > roster.sections[move.from].vacancies() { move } else { none }
}

// Returns the row of the first refused student whom these swaps would have to drop first.
pub fn first_risky_row(roster: Roster, swaps: [Swap], refused: Set<Text>) -> Request? {
  last = try swaps.find_last_where(swap => swap.requests.any(it => refused.has(it.student)))
  caution = Caution { refused_earlier: refused }
  var projected = copy roster
  for swap in swaps[..last + 1] {
    if caution.first_forbidden(edit projected, swap.moves()) is some(step) {
      return swap.request_of(step.student)
    }
  }

  none
}

// Returns the swaps to carry out, in order. Earlier requests are served first.
pub fn plan(roster: Roster, wishes: [Request]) -> List<Swap> {
  claim every swap in result { swap.is_from(wishes) }

  var projected = copy roster, swaps = List<Swap>()
  loop {
    // A search with pairs can miss a swap that it finds later, so this goes on until none is found.
    found = plan_round(edit projected, wishes)
    if found.is_empty() { return swaps }
    swaps.append(found)
  }
}

fn plan_round(edit projected: Roster, wishes: [Request]) -> List<Swap> {
  claim every swap in result { swap.is_from(wishes) }
  claim has_no_more_crowding(old projected, projected)

  var market = Market(projected), by_student = Map<Text, List<Int>>(), swaps = List<Swap>()
  for at, request in wishes {
    review(edit market, projected, at, request)
    by_student.get_or_insert(request.student, []).push(at)
  }

  while market.next_group() is some(members) {
    swap = Swap { requests: members.map(at => wishes[at]) }
    if swap.outdated_request(projected) is not none {
      panic("the search only finds swaps that fit")
    }

    overfull = swap.moves().map(it => it.from).filter(id => projected.is_over_capacity(id))
    swap.rehearse(edit projected)
    market.grant(members)

    // The swap changes what its students' other rows can do, and may reopen a section.
    for request in swap.requests {
      for at in by_student[request.student] { review(edit market, projected, at, wishes[at]) }
    }

    for section in overfull {
      for at, request in wishes {
        if request.leaves(section) or request.joins(section) {
          review(edit market, projected, at, request)
        }
      }
    }

    swaps.push(swap)
  }

  swaps
}

fn review(edit market: Market, roster: Roster, at: Int, request: Request) {
  if hindrance(roster, request) is none {
    market.offer(roster, at, request)
  } else {
    market.withdraw(at)
  }
}

// The roster as it would be once these swaps had been made.
pub fn roster_after(roster: Roster, swaps: [Swap]) -> Roster {
  var projected = copy roster
  for swap in swaps { _ = ordering.rehearse(edit projected, swap.moves()) }
  projected
}
