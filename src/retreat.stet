// Decides where the students of a swap should end up, when it's walked back.
import ./ordering { Caution }
import ./planner { Swap }
import ./requests { Move, Request }
import ./roster { Roster, Step }

// With pairs, the choices of who goes on can grow exponentially, so only this many are tried.
const max_choices = 2000

// What a retreat has to allow for, besides the roster.
pub data Terms {
  left_alone: Set<Text> = Set(),  // students who get no move
  kept_moved: Set<Text> = Set(),  // students who only go back where nothing else would do
  lent: Set<Text> = Set(),        // sections whose extra place is a dropped student's way back
}

pub fn Terms.still_lent(self, roster: Roster) -> List<Text> {
  @lent.keys().filter(id => roster.is_over_capacity(id))
}

// The roster as it would be if those extra places were ordinary ones.
fn Terms.with_lent_places(self, take roster: Roster) -> Roster {
  claim if @lent.is_empty() { identical(result, old roster) }

  for id in @lent {
    if edit roster.sections.get(id) is some(section) { section.capacity = section.permitted_size() }
  }

  roster
}

// A section that a walk back has had to leave to staff. Either it's over its capacity, or else a
// student who has a clash in it couldn't be dropped from it, since they'd have had no way back.
pub data NamedSection { id: Text, cause: Cause }
pub type Cause = extra_place | clash

// `avoided` has the drops that would have been made, if the caution hadn't forbidden them.
pub data Retreat { moves: List<Move>, avoided: List<Step> }

// Returns a retreat that needs no step that has failed, and no drop that `caution` forbids.
pub fn plan(
  roster: Roster,
  swap: Swap,
  failed: Set<Step>,
  caution: Caution,
  terms: Terms = Terms {},
) -> Retreat {
  claim every move in result.moves { swap.covers(move) and not terms.left_alone.has(move.student) }

  // A drop that's forbidden is like one that has failed, but is known before anyone has to move.
  var avoided = List<Step>(), ruled_out = copy failed
  loop {
    moves = best_moves(roster, swap, ruled_out, terms)
    var projected = copy roster
    step = caution.first_forbidden(edit projected, moves) else return Retreat { moves, avoided }
    avoided.push(step)
    ruled_out.add(step)
  }
}

// Returns moves that put everyone back, as far as that can be done without the steps in `failed`.
// Someone who can't go back goes on to the sections that they asked for. Others go on too, if that
// saves a student from being stranded or gives an extra place back.
fn best_moves(
  roster: Roster,
  whole: Swap,
  failed: Set<Step>,
  terms: Terms = Terms {},
) -> List<Move> {
  claim every move in result {
    whole.covers(move) and not terms.left_alone.has(move.student)
  }

  // It counts on no extra place but one that is lent, and leads to no clash.
  claim ordering.first_obstacle(terms.with_lent_places(roster), result) is none

  swap = Swap { requests: whole.requests.filter(it => not terms.left_alone.has(it.student)) }
  roomy = terms.with_lent_places(roster)
  var best = back_where_possible(roomy, swap, failed, terms.kept_moved)
  var least = aftermath(roster, whole, terms, best).harm

  // Each choice says which requests go on. They're tried by how many moved students they send back,
  // and then in the order that they're found, which has the nearest to the usual one first.
  usual = swap.requests.map(request => terms.kept_moved.has(request.student))
  var choices = Set.of([usual]), due = Heap<(Int, Int)>()
  due.push((0, 0), is_sooner)
  for _ in 0..max_choices {
    if least is :nothing { break }
    (sent_back, turn) = due.pop(is_sooner) else break

    goes_on = copy choices.key_at(turn)
    moves = whole_moves(swap, goes_on)
    var in_the_way = moves.filter(move => needs_any(roster, move, failed))
    if ordering.first_obstacle(roomy, moves) is some((at, _)) {
      in_the_way = moves.filter(move => move.to == moves[at].to)
    } else if in_the_way.is_empty() {
      left = aftermath(copy roster, whole, terms, moves)
      if Int(left.harm) < Int(least) { (best, least) = (moves, left.harm) }
      in_the_way = moves.filter(move => left.borrowed_places.has(move.to))
    }

    // A better choice has to turn around one of the students who are in the way.
    for at in in_the_way.map(move => position_of(swap, move)) {
      var next = copy goes_on
      next[at] = not usual[at]
      if choices.add(next) {
        due.push((sent_back + if usual[at] { 1 } else { 0 }, choices.size - 1), is_sooner)
      }
    }
  }

  best
}

fn is_sooner(a: (Int, Int), b: (Int, Int)) -> Bool { a < b }

fn whole_moves(swap: Swap, goes_on: [Bool]) -> List<Move> {
  claim every move in result { swap.covers(move) }

  swap.moves().map(move => if goes_on[position_of(swap, move)] { move } else { move.reversed() })
}

fn position_of(swap: Swap, move: Move) -> Int {
  swap.requests.find_where(request => request.student == move.student)
    else panic("each move comes from a request")
}

// What's left for staff to put right, least first.
type Harm = nothing | extra_place | stranding

data Aftermath { harm: Harm, borrowed_places: List<Text> }

// A student who is left alone doesn't count as stranded, but their extra place still counts.
fn aftermath(take roster: Roster, swap: Swap, terms: Terms, moves: [Move]) -> Aftermath {
  _ = ordering.rehearse(edit roster, moves)
  borrowed_places = swap.borrowed_places(roster) + terms.still_lent(roster)
  stranded = swap.requests.filter(request => request.standing(roster) is :stranded)
  if stranded.any(request => not terms.left_alone.has(request.student)) {
    return Aftermath { harm: :stranding, borrowed_places }
  }

  Aftermath {
    harm: if borrowed_places.is_empty() { :nothing } else { :extra_place },
    borrowed_places,
  }
}

// Sends on only those who can't go back themselves, and only to places that are left over. It's the
// other way around for those in `going_on`.
fn back_where_possible(
  roster: Roster,
  swap: Swap,
  failed: Set<Step>,
  going_on: Set<Text>,
) -> List<Move> {
  claim every move in result { swap.covers(move) }
  claim ordering.first_obstacle(roster, result) is none

  // A server that takes drops but no adds would strand each student whom we tried to move back.
  is_shut_out = swap.requests.any(request => {
    request.moves().any(move => failed.has(move.add()) and failed.has(move.reversed().add()))
  })

  var ways = swap.requests.map(request => {
    if is_shut_out and request.standing(roster) is :moved { return List<Way>() }
    ways_out(request, going_on.has(request.student))
      .filter(way => way.moves.all(move => not needs_any(roster, move, failed)))
  })

  // Each turn takes one way off the list of the student who doesn't fit.
  loop {
    invariant every own in ways {
      every way in own {
        every move in way.moves { swap.covers(move) }
      }
    }

    // Those who go back come first, so that a place goes to the student who had it before.
    chosen = ways.filter_map(own => own.first()).sorted_by(way => way.is_forward)
    moves = chosen.flat_map(way => way.moves)
    (at, _) = ordering.first_obstacle(roster, moves) else return moves
    _ = ways[position_of(swap, moves[at])].remove(0)
  }
}

data Way { moves: List<Move>, is_forward: Bool = false }

// Best first. If neither end of a pair can be reached, getting one old place back is still a help.
fn ways_out(request: Request, is_going_on: Bool) -> List<Way> {
  claim every way in result {
    every move in way.moves { request.covers(move) }
  }

  back = request.moves().map(move => move.reversed())
  var ways: List<Way> = [Way { moves: back }, Way { moves: request.moves(), is_forward: true }]
  if is_going_on { ways.reverse() }
  if back.size > 1 { ways.append(back.map(move => Way { moves: [move] })) }
  ways
}

fn needs_any(roster: Roster, move: Move, steps: Set<Step>) -> Bool {
  [move.add(), move.drop()].any(step => steps.has(step) and not roster.shows_done(step))
}
