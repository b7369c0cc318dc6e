// Decides where the students of a failed swap should end up.
import ./ordering
import ./planner { Swap }
import ./requests { Move, Request }
import ./roster { Roster, Step }

// With pairs, the choices of who goes on can grow exponentially, so only this many are tried.
const max_choices = 2000

// What's known of the students of an earlier run's swap, whom staff may have helped since.
pub data TakeUp {
  left_alone: Set<Text> = Set(),
  remembered: Set<Text> = Set(),  // as stranded
}

// Staff may still be at work, so this looks at every read.
pub fn TakeUp.observe(edit self, swap: Swap, roster: Roster) {
  for request in swap.requests {
    if @remembered.has(request.student) and request.standing(roster) is not :stranded {
      @left_alone.add(request.student)
    }
  }
}

// Returns moves that put everyone back, as far as that can be done without the steps in `failed`.
// Someone who can't go back goes on to the sections that they asked for. Others go on too, if that
// saves a student from being stranded or gives an extra place back.
pub fn retreat(
  roster: Roster,
  whole: Swap,
  failed: Set<Step>,
  take_up: TakeUp = TakeUp {},
) -> List<Move> {
  claim every move in result {
    whole.covers(move) and not take_up.left_alone.has(move.student)
  }

  // It counts on no extra place, and leads to no clash.
  claim ordering.first_obstacle(roster, result) is none

  swap = Swap { requests: whole.requests.filter(it => not take_up.left_alone.has(it.student)) }
  var best = back_where_possible(roster, swap, failed)
  var least = aftermath(roster, whole, take_up, best).harm

  // Each choice says which requests go on. Those with the fewest come first.
  var choices = Set.of([List.filled(swap.requests.size, false)])
  for turn in 0..max_choices {
    if least is :nothing or turn == choices.size { break }

    goes_on = copy choices.key_at(turn)
    moves = whole_moves(swap, goes_on)
    var in_the_way = moves.filter(move => needs_any(roster, move, failed))
    if ordering.first_obstacle(roster, moves) is some((at, _)) {
      in_the_way = moves.filter(move => move.to == moves[at].to)
    } else if in_the_way.is_empty() {
      left = aftermath(copy roster, whole, take_up, moves)
      if Int(left.harm) < Int(least) { (best, least) = (moves, left.harm) }
      in_the_way = moves.filter(move => left.borrowed_places.has(move.to))
    }

    // A better choice has to send on one of the students who are in the way.
    for move in in_the_way {
      var next = copy goes_on
      next[position_of(swap, move)] = true
      choices.add(next)
    }
  }

  best
}

fn whole_moves(swap: Swap, goes_on: [Bool]) -> List<Move> {
  claim every move in result { swap.covers(move) }

  swap.moves().map(move => if goes_on[position_of(swap, move)] { move } else { move.reversed() })
}

fn position_of(swap: Swap, move: Move) -> Int {
  swap.requests.find_where(request => request.student == move.student)
    else panic("each move comes from a request")
}

// What's left for staff to put right, least first.
type Harm = nothing | extra_place | stranding

data Aftermath { harm: Harm, borrowed_places: List<Text> }

// A student who is left alone can't be helped, but may have an extra place that others can make
// good.
fn aftermath(take roster: Roster, swap: Swap, take_up: TakeUp, moves: [Move]) -> Aftermath {
  _ = ordering.rehearse(edit roster, moves)
  borrowed_places = swap.borrowed_places(roster)
  stranded = swap.requests.filter(request => request.standing(roster) is :stranded)
  if stranded.any(request => not take_up.left_alone.has(request.student)) {
    return Aftermath { harm: :stranding, borrowed_places }
  }

  Aftermath {
    harm: if borrowed_places.is_empty() { :nothing } else { :extra_place },
    borrowed_places,
  }
}

// Sends on only those who can't go back themselves, and only to places that are left over.
fn back_where_possible(roster: Roster, swap: Swap, failed: Set<Step>) -> List<Move> {
  claim every move in result { swap.covers(move) }
  claim ordering.first_obstacle(roster, result) is none

  // A server that takes drops but no adds would strand each student whom we tried to move back.
  is_shut_out = swap.requests.any(request => {
    request.moves().any(move => failed.has(move.add()) and failed.has(move.reversed().add()))
  })

  var ways = swap.requests.map(request => {
    if is_shut_out and request.standing(roster) is :moved { return List<Way>() }
    ways_out(request).filter(way => way.moves.all(move => not needs_any(roster, move, failed)))
  })

  // Each turn takes one way off the list of the student who doesn't fit.
  loop {
    invariant every own in ways {
      every way in own {
        every move in way.moves { swap.covers(move) }
      }
    }

    // Those who go back come first, so that a place goes to the student who had it before.
    chosen = ways.filter_map(own => own.first()).sorted_by(way => way.is_forward)
    moves = chosen.flat_map(way => way.moves)
    (at, _) = ordering.first_obstacle(roster, moves) else return moves
    _ = ways[position_of(swap, moves[at])].remove(0)
  }
}

data Way { moves: List<Move>, is_forward: Bool = false }

// Best first. If neither end of a pair can be reached, getting one old place back is still a help.
fn ways_out(request: Request) -> List<Way> {
  claim every way in result {
    every move in way.moves { request.covers(move) }
  }

  back = request.moves().map(move => move.reversed())
  var ways: List<Way> = [Way { moves: back }, Way { moves: request.moves(), is_forward: true }]
  if back.size > 1 { ways.append(back.map(move => Way { moves: [move] })) }
  ways
}

fn needs_any(roster: Roster, move: Move, steps: Set<Step>) -> Bool {
  [move.add(), move.drop()].any(step => steps.has(step) and not roster.shows_done(step))
}
