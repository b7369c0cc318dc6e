// What it means for a set of moves to fit a roster, and why moves that fit can always be finished.
// Only claims use this module.
import ./requests { Move }
import ./roster { Roster, Step }

pub spec fn is_made(roster: Roster, move: Move) -> Bool {
  roster.holds(move.student, move.to) and not roster.holds(move.student, move.from)
}

// How many students have still to join a section, and how many to leave it.
pub spec fn joining(roster: Roster, moves: [Move], id: Str) -> Int {
  moves.count(move => move.to == id and not roster.holds(move.student, id))
}

pub spec fn leaving(roster: Roster, moves: [Move], id: Str) -> Int {
  moves.count(move => move.from == id and roster.holds(move.student, id))
}

spec fn size_of(roster: Roster, id: Str) -> Int { roster.sections.get(id)?.students.size else 0 }

pub spec fn final_size(roster: Roster, moves: [Move], id: Str) -> Int {
  size_of(roster, id) + joining(roster, moves, id) - leaving(roster, moves, id)
}

// Once all the moves are made, this one's student has an ordinary place, and is free for it.
spec fn will_fit(roster: Roster, moves: [Move], move: Move) -> Bool {
  roster.sections.get(move.to) is some(section)
    and final_size(roster, moves, move.to) <= section.capacity
    and will_be_free(roster, moves, move)
}

pub spec fn will_be_free(roster: Roster, moves: [Move], move: Move) -> Bool {
  every id: Text {
    if id != move.to and roster.clash(id, move.to) {
      (not any it in moves { it.student == move.student and it.to == id })
        and if roster.holds(move.student, id) {
          any it in moves { it.student == move.student and it.from == id }
        }
    }
  }
}

pub spec fn all_fit(roster: Roster, moves: [Move]) -> Bool {
  every move in moves {
    roster.holds(move.student, move.to) or will_fit(roster, moves, move)
  }
}

// No student leaves a section twice, or both leaves and joins one.
pub spec fn are_separate(moves: [Move]) -> Bool {
  moves.all_distinct(move => move.drop()) and every a in moves {
    every b in moves { a.student != b.student or a.from != b.to }
  }
}

// The move doesn't fit, or it waits for a place and its student has none that anyone else needs.
pub spec fn is_stuck(roster: Roster, moves: [Move], move: Move) -> Bool {
  not roster.holds(move.student, move.to)
    and (not roster.sections.has(move.to)
      or not will_be_free(roster, moves, move)
      or not roster.has_vacancy(move.to)
        and not (roster.holds(move.student, move.from) and joining(roster, moves, move.from) > 0))
}

pub spec fn has_same_sections(a: Roster, b: Roster) -> Bool {
  every id: Text {
    a.sections.get(id)?.capacity == b.sections.get(id)?.capacity
      and a.sections.get(id)?.meetings == b.sections.get(id)?.meetings
  }
}

// Someone has to leave the section that a stuck student waits for, and that one isn't stuck.
pub proof fn some_move_is_free(roster: Roster, moves: [Move]) {
  claim if all_fit(roster, moves)
      and every move in moves { is_made(roster, move) or is_stuck(roster, moves, move) } {
    every move in moves { is_made(roster, move) }
  }
}

// Taking one of the moves' steps doesn't change where they lead.
pub proof fn step_keeps_fit(before: Roster, after: Roster, moves: [Move], step: Step) {
  require any move in moves { step == move.add() or step == move.drop() }
  require has_same_sections(before, after)
  require after.shows_done(step) and not before.shows_done(step)
  require every student: Text, id: Text {
    student == step.student and id == step.section
      or after.holds(student, id) == before.holds(student, id)
  }

  require every id: Text {
    size_of(after, id) - size_of(before, id)
      == if id != step.section { 0 } else if step.action is :add { 1 } else { -1 }
  }

  claim if are_separate(moves) {
    every id: Text {
      final_size(after, moves, id) <= final_size(before, moves, id)
    }
  }

  claim if are_separate(moves) and all_fit(before, moves) { all_fit(after, moves) }
}

pub proof fn sizes_stay_within(before: Roster, after: Roster, moves: [Move]) {
  claim every id: Text {
    if all_fit(before, moves) and before.sections.get(id) is some(section) {
      final_size(before, moves, id) <= max(section.capacity, section.students.size)
    }
  }

  claim every id: Text {
    if every move in moves { is_made(after, move) } {
      final_size(after, moves, id) == size_of(after, id)
    }
  }
}
