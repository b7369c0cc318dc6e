// Decides which requests are granted, and groups them into swaps.
import json { Json }
import ./ordering
import ./requests { Move, Request }
import ./roster { Roster }
import ./search { Market }

// A chain or a circle: requests of different students, which are carried out or undone as one.
pub data Swap is Json { requests: List<Request> }
  where Set.of(requests.map(it => it.student)).size == requests.size, "a student is in it twice"

pub fn Swap.moves(self) -> List<Move> { @requests.flat_map(request => request.moves()) }

// The sections that one of the swap's students has joined, and that are over their capacity.
pub fn Swap.borrowed_places(self, roster: Roster) -> List<Text> {
  joined = @moves().filter(move => roster.holds(move.student, move.to)).map(move => move.to)
  Set.of(joined).keys().filter(section => roster.is_over_capacity(section))
}

// Why a request can't be granted, whoever else moves.
pub type Hindrance =
  | no_such_section(Text)
  | not_enrolled(Text)
  | already_enrolled(Text)
  | over_capacity(Text)
  | clash(joined: Text, other: Text)
  | no_way_back(Text)  // If the swap failed, the student couldn't be put back in this.

pub fn hindrance(roster: Roster, request: Request) -> Hindrance? {
  moves = request.moves()
  for move in moves {
    if not roster.sections.has(move.from) { return :no_such_section(move.from) }
    if not roster.sections.has(move.to) { return :no_such_section(move.to) }
    if not roster.holds(move.student, move.from) { return :not_enrolled(move.from) }
    if roster.holds(move.student, move.to) { return :already_enrolled(move.to) }
  }

  for move in moves {
    if ordering.clash_after(roster, moves, move) is some(other) { return :clash(move.to, other) }
    if roster.is_over_capacity(move.to) { return :over_capacity(move.to) }
  }

  // A drop that can't be undone has to be the swap's last step.
  final = moves.filter(move => not roster.could_rejoin(move.student, move.from))
  if final.first() is some(move) {
    if final.size > 1 or moves.any(it => roster.clash(move.from, it.to)) {
      return :no_way_back(move.from)
    }
  }

  none
}

// Returns the swaps to carry out, in order. Earlier requests are served first.
pub fn plan(roster: Roster, wishes: [Request]) -> List<Swap> {
  var projected = copy roster, swaps = List<Swap>()
  loop {
    // A swap can clear a clash that hindered another request, so this goes on until none is found.
    found = plan_round(edit projected, wishes)
    if found.is_empty() { return swaps }
    swaps.append(found)
  }
}

fn plan_round(edit projected: Roster, wishes: [Request]) -> List<Swap> {
  var market = Market(projected), by_student = Map<Text, List<Int>>(), swaps = List<Swap>()
  for at, request in wishes {
    if hindrance(projected, request) is none { market.offer(projected, at, request) }
    by_student.get_or_insert(request.student, []).push(at)
  }

  for first in 0..wishes.size {
    if not market.has_offer(first) { continue }
    members = market.group_for(first) else continue
    swap = Swap { requests: members.map(at => wishes[at]) }
    _ = ordering.rehearse(edit projected, swap.moves())

    for member in members {
      market.grant(member)
      for at in by_student[wishes[member].student] {
        if hindrance(projected, wishes[at]) is not none { market.withdraw(at) }
      }
    }

    swaps.push(swap)
  }

  swaps
}
