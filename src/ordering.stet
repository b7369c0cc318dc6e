// Puts a set of moves into an order of single adds and drops. It goes by the roster alone, so it
// works as well for moves that are half made, and for moves that lead back.
import ./fitting { all_fit, are_separate, final_size, is_made, joining, leaving }
import ./requests { Move }
import ./roster { Roster, Step }

pub type Obstacle = no_such_section(Text) | full(Text) | clash(joined: Text, other: Text)

// Returns the first move that wouldn't fit once all of them were made, by its position, and why.
// An extra place doesn't count here, since it has to be given back.
pub fn first_obstacle(roster: Roster, moves: [Move]) -> (Int, Obstacle)? {
  claim if result is none { all_fit(roster, moves) }

  var gained = Map<Text, Int>()
  for at, move in moves {
    invariant every id: Text { (gained.get(id) else 0) == -leaving(roster, moves[..at], id) }

    if roster.holds(move.student, move.from) { gained.get_or_insert(move.from, 0) -= 1 }
  }

  for at, move in moves {
    invariant every id: Text {
      (gained.get(id) else 0) == joining(roster, moves[..at], id) - leaving(roster, moves, id)
    }

    invariant every id, section in roster.sections {
      joining(roster, moves[..at], id) == 0 or (gained.get(id) else 0) <= section.vacancies()
    }

    if roster.holds(move.student, move.to) { continue }
    section = roster.sections.get(move.to) else return (at, :no_such_section(move.to))
    if clash_after(roster, moves, move) is some(other) { return (at, :clash(move.to, other)) }

    gained.increment(move.to)
    if gained[move.to] > section.vacancies() { return (at, :full(move.to)) }
  }

  none
}

// Returns a section that `move`'s student would have after all the moves, and that clashes with
// the one that `move` joins.
pub fn clash_after(roster: Roster, moves: [Move], move: Move) -> Text? {
  claim if result is none { fitting.will_be_free(roster, moves, move) }

  own = moves.filter(it => it.student == move.student)
  kept = roster.sections_of(move.student).filter(id => not own.any(it => it.from == id))
  timetable = kept + own.map(it => it.to)
  timetable.first_where(id => id != move.to and roster.clash(id, move.to))
}

// Whether the step drops a student before they hold the place that it's in exchange for.
pub fn drops_first(roster: Roster, moves: [Move], step: Step) -> Bool {
  moves.any(move => move.drop() == step and not roster.shows_done(move.add()))
}

// Whom a swap may not drop first.
pub data Caution {
  refused_earlier: Set<Text> = Set(),  // those whom the server refused to add, before this swap
  refused_in_swap: Set<Text> = Set(),  // those whom it has refused in this one
  needs_way_back: Bool = false,        // anyone whose section couldn't take them back
}

pub fn Caution.forbids(self, roster: Roster, moves: [Move], step: Step) -> Bool {
  // A refusal can leave half of a pair made, and a drop first may be the only way to make it whole.
  is_at_risk = @refused_earlier.has(step.student)
    or @refused_in_swap.has(step.student) and not has_whole_pair(moves, step.student)
    or @needs_way_back and not roster.could_rejoin_with_extra_place(step.student, step.section)
  is_at_risk and drops_first(roster, moves, step)
}

// Whether these moves take in both of the student's changes, so that they'd end with a whole pair.
fn has_whole_pair(moves: [Move], student: Str) -> Bool {
  moves.count(move => move.student == student) > 1
}

// Makes the moves on `roster` until it comes to a forbidden step, and returns that.
pub fn Caution.first_forbidden(self, edit roster: Roster, moves: [Move]) -> Step? {
  while next_step(roster, moves, self) is some(step) {
    if @forbids(roster, moves, step) { return step }
    roster.apply(step)
  }

  none
}

// The reasons to take a step, best first. A student gives up a place before having the new one
// only when nothing safer can be done.
type Reason =
  | seat_waiting_student  // the student has already given up the old place
  | fill_vacancy
  | pass_on_old_place
  | clear_clash_for_vacancy
  | borrow_extra_place
  | clear_clash_for_extra_place
  | open_circle        // everyone is waiting for someone else to leave
  | release_old_place  // nobody needs it, so it's kept until now in case of a walk back
  | forbidden          // a caution rules it out, so any other way is better
  | leave_for_good     // the student couldn't be added again, so this waits until all else is done

// Returns the step to take now. If the moves have no obstacle, it's none only once all are made. So
// it's one that `caution` forbids if there's no other way on.
pub fn next_step(roster: Roster, moves: [Move], caution: Caution = Caution {}) -> Step? {
  claim if result is some(step) { roster.allows(step) }

  // It only ever adds to a section that a move joins, and drops from one that a move leaves.
  claim if result is some(step) {
    any move in moves { step == move.add() or step == move.drop() }
  }

  claim if result is none and all_fit(roster, moves) {
    every move in moves { is_made(roster, move) }
  }

  proof fitting.some_move_is_free(roster, moves)
  candidates = moves.filter_map(move => candidate(roster, moves, move))
  best = try candidates.min_by(((reason, step)) => {
    Int(if caution.forbids(roster, moves, step) { Reason.forbidden } else { reason })
  })

  best.1
}

fn candidate(roster: Roster, moves: [Move], move: Move) -> (Reason, Step)? {
  claim if result is some((_, step)) { roster.allows(step) }
  claim if moves.has(move) and result is some((_, step)) {
    any it in moves { step == it.add() or step == it.drop() }
  }

  claim if result is none {
    is_made(roster, move) or fitting.is_stuck(roster, moves, move)
  }

  has_old_place = roster.holds(move.student, move.from)
  if roster.holds(move.student, move.to) {
    if not has_old_place { return none }
    is_needed = is_awaited(roster, moves, move.from)
    return leave(
      roster,
      moves,
      move,
      if is_needed { :pass_on_old_place } else { :release_old_place },
    )
  }

  target = try roster.sections.get(move.to)
  is_vacant = target.vacancies() > 0
  if roster.allows(move.add()) {
    if not has_old_place { return (:seat_waiting_student, move.add()) }
    return (if is_vacant { :fill_vacancy } else { :borrow_extra_place }, move.add())
  }

  if target.students.size < target.permitted_size() {
    in_the_way = try moves.first_where(
      it => it.student == move.student
        and roster.holds(it.student, it.from)
        and roster.clash(it.from, move.to)
    )
    reason: Reason = if is_vacant { :clear_clash_for_vacancy } else { :clear_clash_for_extra_place }
    return (reason, in_the_way.drop())
  }

  if has_old_place and is_awaited(roster, moves, move.from) {
    leave(roster, moves, move, :open_circle)
  } else {
    none
  }
}

fn leave(roster: Roster, moves: [Move], move: Move, reason: Reason) -> (Reason, Step) {
  can_undo = could_rejoin_ignoring_borrowed_place(roster, moves, move)
  (if can_undo { reason } else { :leave_for_good }, move.drop())
}

// Like `Roster.could_rejoin_within_capacity`, for the middle of a swap. A section that these moves
// join is only over its capacity while they borrow its extra place, so that doesn't count.
fn could_rejoin_ignoring_borrowed_place(roster: Roster, moves: [Move], move: Move) -> Bool {
  is_overfull = roster.is_over_capacity(move.from) and not moves.any(it => it.to == move.from)
  not is_overfull and not roster.has_clash(move.student, move.from)
}

fn is_awaited(roster: Roster, moves: [Move], section: Str) -> Bool {
  moves.any(move => move.to == section and not roster.holds(move.student, section))
}

// Makes the moves on `roster`, and returns the steps that it took.
pub fn rehearse(edit roster: Roster, moves: [Move]) -> List<Step> {
  // Moves that fit are all made, and any extra place that they borrow is given back.
  claim if are_separate(moves) and all_fit(old roster, moves) {
    (every move in moves { is_made(roster, move) }) and every id, section in roster.sections {
      section.students.size <= max(section.capacity, (old roster).sections[id].students.size)
    }
  }

  claim fitting.has_same_sections(old roster, roster)

  var steps = List<Step>()
  while next_step(roster, moves) is some(step) {
    invariant fitting.has_same_sections(old roster, roster)
    invariant if are_separate(moves) and all_fit(old roster, moves) {
      all_fit(roster, moves) and every id: Text {
        final_size(roster, moves, id) <= final_size(old roster, moves, id)
      }
    }

    spec before = roster
    roster.apply(step)
    proof fitting.step_keeps_fit(before, roster, moves, step)
    steps.push(step)
  }

  proof fitting.sizes_stay_within(old roster, roster, moves)
  steps
}
