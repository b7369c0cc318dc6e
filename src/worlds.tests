// Small random schools, and a slow model of the rules that calls none of the program's own.
import random
import ./requests { Request }
import ./roster { Roster, Section }
import ./samples

pub data World { roster: Roster, rows: List<Text>, wishes: List<Request> }

const students: List<Str> = ["ana", "bo", "cy", "dee", "ed", "flo"]
const hours: List<Str> = ["9-11", "10-12", "11-13", "13-15"]

// Everyone has one of two lectures and one of four workshops. Most sections are just full. In a
// crowded school, staff have put some of them over their capacity.
pub fn random_world(seed: u32, has_pairs: Bool, is_crowded: Bool = false) -> World {
  var rng = random.new(seed), members = Map<Text, List<Str>>(), rows = List<Text>()
  for id in ["L0", "L1", "W0", "W1", "W2", "W3"] { members[id] = [] }
  for student in students {
    (lecture, workshop) = (rng.below(2), rng.below(4))
    members["L{lecture}"].push(student)
    members["W{workshop}"].push(student)
    for _ in 0..1 + rng.below(2) {
      new_lecture = "L{lecture} L{1 - lecture}"
      new_workshop = "W{workshop} W{(workshop + 1 + rng.below(3)) % 4}"
      rows.push(match rng.below(if has_pairs { 5 } else { 3 }) {
        0 => "{student} {new_lecture}"
        1 | 2 => "{student} {new_workshop}"
        else => "{student} {new_lecture} {new_workshop}"
      })
    }
  }

  var lines = List<Text>()
  for id, enrolled in members {
    var capacity = enrolled.size + if rng.below(4) == 0 { 1 } else { 0 }
    if is_crowded and rng.below(3) == 0 { capacity = max(enrolled.size - 1 - rng.below(2), 0) }
    extra = if rng.below(3) == 0 { "+" } else { "" }
    day = ["mon", "tue", "wed"][rng.below(3)]
    lines.push("{id} {capacity}{extra} {day}{hours[rng.below(4)]} {enrolled.join(" ")}")
  }

  shuffled_world(edit rng, lines, rows)
}

// Six sections stand in a ring. Everyone has every other one, and mostly asks for the next. So
// circles are long, and one student's rows lie on the same one.
pub fn tangled_world(seed: u32, has_pairs: Bool) -> World {
  var rng = random.new(seed), members = List.filled(6, List<Str>()), rows = List<Text>()
  for number, student in students {
    for from in number % 2..6 by 2 {
      members[from].push(student)
      if rng.below(4) == 0 { continue }

      to = from + if rng.below(6) == 0 { 3 } else { 1 }
      var row = "{student} S{from} S{to % 6}"
      if has_pairs and rng.below(4) == 0 { row += " S{(from + 2) % 6} S{(to + 2) % 6}" }
      rows.push(row)
    }
  }

  var lines = List<Text>()
  for at, enrolled in members {
    capacity = enrolled.size + if rng.below(12) == 0 { 1 } else { 0 }
    extra = if rng.below(3) == 0 { "+" } else { "" }
    day = ["mon", "tue", "wed", "thu", "fri", "sat", "sun"][rng.below(7)]
    lines.push("S{at} {capacity}{extra} {day}{hours[rng.below(4)]} {enrolled.join(" ")}")
  }

  shuffled_world(edit rng, lines, rows)
}

// Everyone has one of five studios, and gives up to three choices of another. Some also have a
// class that may clash with a studio. With `others` above 0, that many have a lecture as well, and
// ask to change that too, alone or as a pair.
pub fn studio_world(seed: u32, others: Int = 0) -> World {
  var rng = random.new(seed), members = Map<Text, List<Str>>(), rows = List<Text>()
  for id in ["S0", "S1", "S2", "S3", "S4", "L0", "L1", "X"] { members[id] = [] }
  for number, student in students {
    (studio, lecture) = (rng.below(5), rng.below(2))
    members["S{studio}"].push(student)
    if studio != 0 and rng.below(3) == 0 { members["X"].push(student) }
    for _ in 0..1 + rng.below(3) {
      row = "{student} S{studio} S{(studio + 1 + rng.below(4)) % 5}"
      is_paired = number < others and rng.below(2) == 0
      rows.push(if is_paired { "{row} L{lecture} L{1 - lecture}" } else { row })
    }

    if number < others {
      members["L{lecture}"].push(student)
      if rng.below(3) == 0 { rows.push("{student} L{lecture} L{1 - lecture}") }
    }
  }

  var lines = List<Text>()
  for id, enrolled in members {
    capacity = enrolled.size + if rng.below(if id[0] == 'L' { 2 } else { 4 }) == 0 { 1 } else { 0 }
    extra = if rng.below(3) == 0 { "+" } else { "" }
    time = if id == "S0" or id == "X" {
      "fri9-11"
    } else if id[0] == 'L' {
      "thu9-11"
    } else {
      "mon{hours[rng.below(4)]}"
    }

    lines.push("{id} {capacity}{extra} {time} {enrolled.join(" ")}")
  }

  shuffled_world(edit rng, lines, rows)
}

// Everyone has one of two lectures and one of two workshops, all full, and many ask for the one
// free place, in V. So a pair can often be granted in two ways.
pub fn contested_world(seed: u32) -> World {
  var rng = random.new(seed), members = Map<Text, List<Str>>(), rows = List<Text>()
  for id in ["L0", "L1", "W0", "W1"] { members[id] = [] }
  for student in students {
    (lecture, workshop) = (rng.below(2), rng.below(2))
    members["L{lecture}"].push(student)
    members["W{workshop}"].push(student)
    (new_lecture, new_workshop) = ("L{lecture} L{1 - lecture}", "W{workshop} W{1 - workshop}")
    choices: List<Text> = [
      "L{lecture} V",
      "W{workshop} V",
      new_lecture,
      new_workshop,
      "{new_lecture} {new_workshop}",
    ]
    rows.push("{student} {choices[rng.below(choices.size)]}")
  }

  var lines: List<Text> = ["V 1 fri9-11"]
  for id, enrolled in members {
    day = if id[0] == 'L' { "mon" } else { "tue" }
    lines.push("{id} {enrolled.size} {day}9-11 {enrolled.join(" ")}")
  }

  shuffled_world(edit rng, lines, rows)
}

// One of the schools above, in which some students aren't plain.
pub fn mixed_world(seed: u32, kind: u8) -> World {
  match kind % 6 {
    0 => random_world(seed, has_pairs: true)
    1 => random_world(seed, has_pairs: true, is_crowded: true)
    2 => tangled_world(seed, has_pairs: true)
    else => studio_world(seed, others: kind % 6 - 2)
  }
}

fn shuffled_world(edit rng: random.Rng, lines: [Text], take rows: List<Text>) -> World {
  roster = samples.school(lines.map(line => line[..]))
  rng.shuffle(edit rows)
  World { roster, rows, wishes: samples.wishes(rows.map(row => row[..])) }
}

// Sample classes start and end on the hour.
pub fn share_an_hour(a: Section, b: Section) -> Bool { hours_of(a).has_any(hours_of(b)) }

fn hours_of(section: Section) -> Set<Int> {
  var busy = Set<Int>()
  for meeting in section.meetings {
    end = if meeting.end is :at(it) { Int(it.hour) } else { 24 }
    for hour in Int(meeting.start.hour)..end { busy.add(Int(meeting.day) * 24 + hour) }
  }

  busy
}

// Whether everyone who has joined a section fits within its capacity, and is free when it meets.
pub fn is_sound_change(before: Roster, after: Roster) -> Bool {
  after.sections.all((id, section) => {
    section.students.difference(before.sections[id].students).all(student => {
      section.students.size <= section.capacity and after.sections.all((other_id, other) => {
        other_id == id or not other.students.has(student) or not share_an_hour(section, other)
      })
    })
  })
}

fn is_double_booked(roster: Roster, student: Str, id: Str) -> Bool {
  roster.sections.any((other_id, other) => {
    other_id != id and other.students.has(student) and share_an_hour(roster.sections[id], other)
  })
}

// Whether the student could be added to this section of theirs again, after a drop.
pub fn could_return(roster: Roster, student: Str, id: Str) -> Bool {
  section = roster.sections[id]
  section.students.size <= section.capacity and not is_double_booked(roster, student, id)
}

// The same, if they may have the section's extra place.
pub fn could_take_back(roster: Roster, student: Str, id: Str) -> Bool {
  section = roster.sections[id]
  places = section.capacity + if section.allows_extra_place { 1 } else { 0 }
  section.students.size <= places and not is_double_booked(roster, student, id)
}

// Puts the row's student in just its new sections, or just its old ones.
pub fn with_student_at(take roster: Roster, request: Request, is_new: Bool) -> Roster {
  for change in request.changes {
    (left, joined) = if is_new { (change.from, change.to) } else { (change.to, change.from) }
    roster.sections[left].students.swap_remove(request.student)
    roster.sections[joined].students.add(request.student)
  }

  roster
}

// How many students were wholly in their new sections, and no longer are.
pub fn sent_back(found: Roster, rows: [Request], after: Roster) -> Int {
  rows.count(
    it => with_student_at(found, it, true) == found and with_student_at(after, it, true) != after
  )
}

// Tries both ends for each student of an unfinished swap who isn't `fixed`. Of the endings that
// need no staff, and no drop that couldn't be undone, it returns the fewest that any sends back.
pub fn fewest_sent_back(found: Roster, rows: [Request], fixed: Set<Text>) -> Int? {
  var endings: List<Roster> = [found]
  for request in rows {
    ends = [true, false].filter(is_new => {
      after = with_student_at(found, request, is_new)
      left = timetable_of(found, request.student).difference(timetable_of(after, request.student))
      after == found
        or not fixed.has(request.student)
          and left.all(id => could_return(found, request.student, id))
    })

    endings = endings.flat_map(so_far => ends.map(it => with_student_at(so_far, request, it)))
  }

  named = found.sections.keys().filter(id => rows.any(it => it.leaves(id) or it.joins(id)))
  endings
    .filter(after => is_sound_change(found, after))
    .filter(
      after => named.all(id => after.sections[id].students.size <= after.sections[id].capacity)
    )
    .map(after => sent_back(found, rows, after))
    .min()
}

// The earliest request that's in any set of requests that could be granted as one swap.
pub fn earliest_grantable(roster: Roster, wishes: [Request]) -> Request? {
  var sets: List<List<Request>> = [[]]
  for request in wishes.filter(request => is_open(roster, request)) {
    without_student = sets.filter(set => set.all(it => it.student != request.student))
    sets.append(without_student.map(set => set + [request]))
  }

  sets[1..].sorted_by(set => set[0].line).first_where(set => could_grant(roster, set))?.first()
}

pub fn is_plain(world: World, student: Str) -> Bool {
  own = world.wishes.filter(request => request.student == student)
  left = Set.of(own.flat_map(request => request.changes.map(change => change.from)))
  left.size == 1 and left.all(id => could_return(world.roster, student, id))
}

// Whether each promised row is granted, or an earlier one with the same student and `from`.
pub fn honors(granted: [Request], promised: [Request]) -> Bool {
  promised.all(row => granted.any(it => {
    it == row
      or it.line < row.line
        and it.student == row.student
        and it.changes[0].from == row.changes[0].from
  }))
}

// The plain students' best plan that keeps these promises, as its rows in order, or else no rows.
// It tries every set of their rows.
pub fn best_plain_rows(world: World, promised: [Request] = []) -> List<Request> {
  var sets: List<List<Request>> = [[]]
  for request in world.wishes.filter(
    it => is_plain(world, it.student) and is_open(world.roster, it)
  ) {
    without_student = sets.filter(set => set.all(it => it.student != request.student))
    sets.append(without_student.map(set => set + [request]))
  }

  var best = List<Request>()
  for set in sets {
    if is_better(set, best) and honors(set, promised) and could_grant(world.roster, set) {
      best = set
    }
  }

  best
}

fn is_better(set: [Request], other: [Request]) -> Bool {
  if set.size != other.size { return set.size > other.size }
  only_in_one = set.filter(it => not other.has(it)) + other.filter(it => not set.has(it))
  only_in_one.min_by(it => it.line) is some(earliest) and set.has(earliest)
}

pub fn after_granting(roster: Roster, rows: [Request]) -> Roster {
  var after = copy roster
  for request in rows {
    for change in request.changes {
      after.sections[change.from].students.swap_remove(request.student)
      after.sections[change.to].students.add(request.student)
    }
  }

  after
}

fn is_open(roster: Roster, request: Request) -> Bool {
  request.changes.all(change => {
    (from, to) = (roster.sections[change.from], roster.sections[change.to])
    from.students.has(request.student)
      and not to.students.has(request.student)
      and to.students.size <= to.capacity
  })
}

// A drop that can't be undone comes last, so everything has to fit without it.
fn could_grant(roster: Roster, set: [Request]) -> Bool {
  var after = copy roster, final_drops = 0
  for request in set {
    for change in request.changes {
      after.sections[change.to].students.add(request.student)
      if could_return(roster, request.student, change.from) {
        after.sections[change.from].students.swap_remove(request.student)
      } else {
        final_drops += 1
      }
    }
  }

  final_drops <= 1 and is_sound_change(roster, after)
}

pub fn timetable_of(roster: Roster, student: Str) -> Set<Text> {
  Set.of(roster.sections.filter_map((id, it) => if it.students.has(student) { id } else { none }))
}

// Whether the student has the sections of `before`, changed only by whole requests of their own.
pub fn is_placed(before: Roster, wishes: [Request], after: Roster, student: Str) -> Bool {
  var possible: List<Set<Text>> = [timetable_of(before, student)]
  for request in wishes.filter(request => request.student == student) {
    left = Set.of(request.changes.map(change => change.from))
    joined = Set.of(request.changes.map(change => change.to))
    for held in possible.filter(held => held.has_all(left)) {
      possible.push(held.difference(left).union(joined))
    }
  }

  possible.has(timetable_of(after, student))
}
