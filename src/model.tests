// A slow model of the rules, which calls none of the program's own.
import ./requests { Request }
import ./roster { Roster, Section }
import ./worlds { World }

// Sample classes start and end on the hour.
pub fn share_an_hour(a: Section, b: Section) -> Bool { hours_of(a).has_any(hours_of(b)) }

fn hours_of(section: Section) -> Set<Int> {
  var busy = Set<Int>()
  for meeting in section.meetings {
    end = if meeting.end is :at(it) { Int(it.hour) } else { 24 }
    for hour in Int(meeting.start.hour)..end { busy.add(Int(meeting.day) * 24 + hour) }
  }

  busy
}

// Whether everyone who has joined a section fits within its capacity, and is free when it meets.
pub fn is_sound_change(before: Roster, after: Roster) -> Bool {
  after.sections.all((id, section) => {
    section.students.difference(before.sections[id].students).all(student => {
      section.students.size <= section.capacity and after.sections.all((other_id, other) => {
        other_id == id or not other.students.has(student) or not share_an_hour(section, other)
      })
    })
  })
}

fn is_double_booked(roster: Roster, student: Str, id: Str) -> Bool {
  roster.sections.any((other_id, other) => {
    other_id != id and other.students.has(student) and share_an_hour(roster.sections[id], other)
  })
}

// Whether the student could be added to this section of theirs again, after a drop.
pub fn could_return_within_capacity(roster: Roster, student: Str, id: Str) -> Bool {
  section = roster.sections[id]
  section.students.size <= section.capacity and not is_double_booked(roster, student, id)
}

// The same, if they may have the section's extra place.
pub fn could_return_with_extra_place(roster: Roster, student: Str, id: Str) -> Bool {
  section = roster.sections[id]
  places = section.capacity + if section.allows_extra_place { 1 } else { 0 }
  section.students.size <= places and not is_double_booked(roster, student, id)
}

// Puts the row's student in just its new sections, or just its old ones.
pub fn with_student_at(take roster: Roster, request: Request, is_new: Bool) -> Roster {
  for change in request.changes {
    (left, joined) = if is_new { (change.from, change.to) } else { (change.to, change.from) }
    roster.sections[left].students.swap_remove(request.student)
    roster.sections[joined].students.add(request.student)
  }

  roster
}

// How many students were wholly in their new sections, and no longer are.
pub fn sent_back(found: Roster, rows: [Request], after: Roster) -> Int {
  rows.count(
    it => with_student_at(found, it, true) == found and with_student_at(after, it, true) != after
  )
}

// Tries both ends for each student of an unfinished swap who isn't `fixed`. Of the endings that
// need no staff, and no drop that couldn't be undone, it returns the fewest that any sends back.
pub fn fewest_sent_back(found: Roster, rows: [Request], fixed: Set<Text>) -> Int? {
  var endings: List<Roster> = [found]
  for request in rows {
    ends = [true, false].filter(is_new => {
      after = with_student_at(found, request, is_new)
      left = timetable_of(found, request.student).difference(timetable_of(after, request.student))
      after == found
        or not fixed.has(request.student)
          and left.all(id => could_return_within_capacity(found, request.student, id))
    })

    endings = endings.flat_map(so_far => ends.map(it => with_student_at(so_far, request, it)))
  }

  named = found.sections.keys().filter(id => rows.any(it => it.leaves(id) or it.joins(id)))
  endings
    .filter(after => is_sound_change(found, after))
    .filter(
      after => named.all(id => after.sections[id].students.size <= after.sections[id].capacity)
    )
    .map(after => sent_back(found, rows, after))
    .min()
}

// The earliest request that's in any set of requests that could be granted as one swap.
pub fn earliest_grantable(roster: Roster, wishes: [Request]) -> Request? {
  var sets: List<List<Request>> = [[]]
  for request in wishes.filter(request => is_open(roster, request)) {
    without_student = sets.filter(set => set.all(it => it.student != request.student))
    sets.append(without_student.map(set => set + [request]))
  }

  sets[1..].sorted_by(set => set[0].line).first_where(set => could_grant(roster, set))?.first()
}

pub fn is_plain(world: World, student: Str) -> Bool {
  own = world.wishes.filter(request => request.student == student)
  left = Set.of(own.flat_map(request => request.changes.map(change => change.from)))
  left.size == 1 and left.all(id => could_return_within_capacity(world.roster, student, id))
}

// Whether each promised row is granted, or an earlier one with the same student and `from`.
pub fn honors(granted: [Request], promised: [Request]) -> Bool {
  promised.all(row => granted.any(it => {
    it == row
      or it.line < row.line
        and it.student == row.student
        and it.changes[0].from == row.changes[0].from
  }))
}

// The plain students' best plan that keeps these promises, as its rows in order, or else no rows.
// It tries every set of their rows.
pub fn best_plain_rows(world: World, promised: [Request] = []) -> List<Request> {
  var sets: List<List<Request>> = [[]]
  for request in world.wishes.filter(
    it => is_plain(world, it.student) and is_open(world.roster, it)
  ) {
    without_student = sets.filter(set => set.all(it => it.student != request.student))
    sets.append(without_student.map(set => set + [request]))
  }

  var best = List<Request>()
  for set in sets {
    if is_better(set, best) and honors(set, promised) and could_grant(world.roster, set) {
      best = set
    }
  }

  best
}

fn is_better(set: [Request], other: [Request]) -> Bool {
  if set.size != other.size { return set.size > other.size }
  only_in_one = set.filter(it => not other.has(it)) + other.filter(it => not set.has(it))
  only_in_one.min_by(it => it.line) is some(earliest) and set.has(earliest)
}

pub fn after_granting(roster: Roster, rows: [Request]) -> Roster {
  var after = copy roster
  for request in rows {
    for change in request.changes {
      after.sections[change.from].students.swap_remove(request.student)
      after.sections[change.to].students.add(request.student)
    }
  }

  after
}

fn is_open(roster: Roster, request: Request) -> Bool {
  request.changes.all(change => {
    (from, to) = (roster.sections[change.from], roster.sections[change.to])
    from.students.has(request.student)
      and not to.students.has(request.student)
      and to.students.size <= to.capacity
  })
}

// A drop that can't be undone comes last, so everything has to fit without it.
fn could_grant(roster: Roster, set: [Request]) -> Bool {
  var after = copy roster, final_drops = 0
  for request in set {
    for change in request.changes {
      after.sections[change.to].students.add(request.student)
      if could_return_within_capacity(roster, request.student, change.from) {
        after.sections[change.from].students.swap_remove(request.student)
      } else {
        final_drops += 1
      }
    }
  }

  final_drops <= 1 and is_sound_change(roster, after)
}

pub fn timetable_of(roster: Roster, student: Str) -> Set<Text> {
  Set.of(roster.sections.filter_map((id, it) => if it.students.has(student) { id } else { none }))
}

// Whether the student has the sections of `before`, changed only by whole requests of their own.
pub fn is_placed(before: Roster, wishes: [Request], after: Roster, student: Str) -> Bool {
  var possible: List<Set<Text>> = [timetable_of(before, student)]
  for request in wishes.filter(request => request.student == student) {
    left = Set.of(request.changes.map(change => change.from))
    joined = Set.of(request.changes.map(change => change.to))
    for held in possible.filter(held => held.has_all(left)) {
      possible.push(held.difference(left).union(joined))
    }
  }

  possible.has(timetable_of(after, student))
}
