// Decides where the students of a failed swap should end up.
import ./ordering
import ./planner { Swap }
import ./requests { Move, Request }
import ./roster { Roster, Step }

// Returns moves that put everyone back, as far as that can be done without the steps in `failed`.
// Someone who can't go back goes on to the sections that they asked for, if those have room.
pub fn retreat(roster: Roster, swap: Swap, failed: Set<Step>) -> List<Move> {
  claim every move in result { swap.covers(move) }

  // It counts on no extra place, and leads to no clash.
  claim ordering.first_obstacle(roster, result) is none

  // A server that takes drops but no adds would strand each student whom we tried to move back.
  is_shut_out = swap.requests.any(request => {
    request.moves().any(move => failed.has(move.add()) and failed.has(move.reversed().add()))
  })

  var ways = swap.requests.map(request => {
    if is_shut_out and request.standing(roster) is :moved { return List<Way>() }
    ways_out(request).filter(way => way.moves.all(move => not needs_any(roster, move, failed)))
  })

  // Each turn takes one way off the list of the student who doesn't fit.
  loop {
    invariant every own in ways {
      every way in own {
        every move in way.moves { swap.covers(move) }
      }
    }

    // Those who go back come first, so that a place goes to the student who had it before.
    chosen = ways.filter_map(own => own.first()).sorted_by(way => way.is_forward)
    moves = chosen.flat_map(way => way.moves)
    (at, _) = ordering.first_obstacle(roster, moves) else return moves
    blocked = swap.requests.find_where(request => request.student == moves[at].student)
      else panic("each move comes from a request")
    _ = ways[blocked].remove(0)
  }
}

data Way { moves: List<Move>, is_forward: Bool = false }

// Best first. If neither end of a pair can be reached, getting one old place back is still a help.
fn ways_out(request: Request) -> List<Way> {
  claim every way in result {
    every move in way.moves { request.covers(move) }
  }

  back = request.moves().map(move => move.reversed())
  var ways: List<Way> = [Way { moves: back }, Way { moves: request.moves(), is_forward: true }]
  if back.size > 1 { ways.append(back.map(move => Way { moves: [move] })) }
  ways
}

fn needs_any(roster: Roster, move: Move, steps: Set<Step>) -> Bool {
  [move.add(), move.drop()].any(step => steps.has(step) and not roster.shows_done(step))
}
