// Small random schools.
import random
import ./requests { Request }
import ./roster { Roster }
import ./samples

pub data World { roster: Roster, rows: List<Text>, wishes: List<Request> }

const students: List<Str> = ["ana", "bo", "cy", "dee", "ed", "flo"]
const week: List<Str> = ["mon", "tue", "wed", "thu", "fri", "sat", "sun"]

// Everyone has one of two lectures and one of four workshops. Most sections are just full. In a
// crowded school, staff have put some of them over their capacity.
pub fn random_world(seed: u32, has_pairs: Bool, is_crowded: Bool = false) -> World {
  var draft = Draft(seed, "L0 L1 W0 W1 W2 W3")
  for student in students {
    lecture = draft.enroll_in_one_of(student, "L", 2)
    workshop = draft.enroll_in_one_of(student, "W", 4)
    for _ in 0..1 + draft.rng.below(2) {
      new_workshop = draft.some_change("W", workshop, 4)
      changes = match draft.rng.below(if has_pairs { 5 } else { 3 }) {
        0 => other_of_two("L", lecture)
        1 | 2 => new_workshop
        else => "{other_of_two("L", lecture)} {new_workshop}"
      }

      draft.ask(student, changes)
    }
  }

  for id in draft.members.keys() {
    places = draft.some_places(id, vacant_one_in: 4, is_crowded)
    draft.open(id, places, draft.some_time(week[..3]))
  }

  draft.finish()
}

// Six sections stand in a ring. Everyone has every other one, and mostly asks for the next. So
// circles are long, and one student's rows lie on the same one.
pub fn tangled_world(seed: u32, has_pairs: Bool) -> World {
  var draft = Draft(seed, "S0 S1 S2 S3 S4 S5")
  for number, student in students {
    for from in number % 2..6 by 2 {
      draft.enroll(student, "S{from}")
      if draft.one_in(4) { continue }

      to = from + if draft.one_in(6) { 3 } else { 1 }
      var changes = "S{from} S{to % 6}"
      if has_pairs and draft.one_in(4) { changes += " S{(from + 2) % 6} S{(to + 2) % 6}" }
      draft.ask(student, changes)
    }
  }

  for id in draft.members.keys() {
    places = draft.some_places(id, vacant_one_in: 12)
    draft.open(id, places, draft.some_time(week))
  }

  draft.finish()
}

// Everyone has one of five studios, and gives up to three choices of another. Some also have a
// class that may clash with a studio. With `others` above 0, that many have a lecture as well, and
// ask to change that too, alone or as a pair.
pub fn studio_world(seed: u32, others: Int = 0) -> World {
  var draft = Draft(seed, "S0 S1 S2 S3 S4 L0 L1 X")
  for number, student in students {
    studio = draft.enroll_in_one_of(student, "S", 5)
    lecture = draft.rng.below(2)
    if studio != 0 and draft.one_in(3) { draft.enroll(student, "X") }
    for _ in 0..1 + draft.rng.below(3) {
      var changes = draft.some_change("S", studio, 5)
      if number < others and draft.one_in(2) { changes += " {other_of_two("L", lecture)}" }
      draft.ask(student, changes)
    }

    if number < others {
      draft.enroll(student, "L{lecture}")
      if draft.one_in(3) { draft.ask(student, other_of_two("L", lecture)) }
    }
  }

  for id in draft.members.keys() {
    places = draft.some_places(id, vacant_one_in: if id[0] == 'L' { 2 } else { 4 })
    time = match id {
      "S0" | "X" => "fri9-11"
      "L0" | "L1" => "thu9-11"
      else => "mon{draft.some_hours()}"
    }

    draft.open(id, places, time)
  }

  draft.finish()
}

// Everyone has one of two lectures and one of two workshops, all full, and many ask for the one
// free place, in V. So a pair can often be granted in two ways.
pub fn contested_world(seed: u32) -> World {
  var draft = Draft(seed, "V L0 L1 W0 W1")
  for student in students {
    lecture = draft.enroll_in_one_of(student, "L", 2)
    workshop = draft.enroll_in_one_of(student, "W", 2)
    (new_lecture, new_workshop) = (other_of_two("L", lecture), other_of_two("W", workshop))
    choices: List<Text> = [
      "L{lecture} V",
      "W{workshop} V",
      new_lecture,
      new_workshop,
      "{new_lecture} {new_workshop}",
    ]
    draft.ask(student, choices[draft.rng.below(choices.size)])
  }

  draft.open("V", "1", "fri9-11")
  for id in draft.members.keys()[1..] {
    draft.open(id, "{draft.members[id].size}", if id[0] == 'L' { "mon9-11" } else { "tue9-11" })
  }

  draft.finish()
}

// One of the schools above, in which some students aren't plain.
pub fn mixed_world(seed: u32, kind: u8) -> World {
  match kind % 6 {
    0 => random_world(seed, has_pairs: true)
    1 => random_world(seed, has_pairs: true, is_crowded: true)
    2 => tangled_world(seed, has_pairs: true)
    else => studio_world(seed, others: kind % 6 - 2)
  }
}

// A school that's being made up, with its sections and rows as samples.tests writes them.
type Draft {
  rng: random.Rng,
  members: Map<Text, List<Text>>,
  sections: List<Text> = [],
  rows: List<Text> = [],
}

fn Draft.new(seed: u32, ids: Str) -> Draft {
  Draft { rng: random.new(seed), members: Map.of(ids.words().list(), id => ("{id}", List<Text>())) }
}

fn Draft.one_in(edit self, odds: Int) -> Bool { @rng.below(odds) == 0 }

fn Draft.enroll(edit self, student: Str, id: Str) { @members[id].push(student) }

// The sections of a kind are numbered from 0, as L0 and L1 are. Returns the student's number.
fn Draft.enroll_in_one_of(edit self, student: Str, kind: Str, count: Int) -> Int {
  number = @rng.below(count)
  @enroll(student, "{kind}{number}")
  number
}

fn Draft.some_change(edit self, kind: Str, from: Int, count: Int) -> Text {
  "{kind}{from} {kind}{(from + 1 + @rng.below(count - 1)) % count}"
}

fn other_of_two(kind: Str, from: Int) -> Text { "{kind}{from} {kind}{1 - from}" }

fn Draft.ask(edit self, student: Str, changes: Str) { @rows.push("{student} {changes}") }

// A capacity that's near the section's size, perhaps with an extra place.
fn Draft.some_places(edit self, id: Str, vacant_one_in: Int, is_crowded: Bool = false) -> Text {
  size = @members[id].size
  var capacity = size + if @one_in(vacant_one_in) { 1 } else { 0 }
  if is_crowded and @one_in(3) { capacity = max(size - 1 - @rng.below(2), 0) }
  if @one_in(3) { "{capacity}+" } else { "{capacity}" }
}

fn Draft.some_time(edit self, days: [Str]) -> Text {
  day = days[@rng.below(days.size)]
  "{day}{@some_hours()}"
}

fn Draft.some_hours(edit self) -> Text { ["9-11", "10-12", "11-13", "13-15"][@rng.below(4)] }

fn Draft.open(edit self, id: Str, places: Str, time: Str) {
  @sections.push("{id} {places} {time} {@members[id].join(" ")}")
}

fn Draft.finish(edit self) -> World {
  @rng.shuffle(edit @rows)
  roster = samples.school(@sections.map(line => line[..]))
  World { roster, rows: @rows, wishes: samples.wishes(@rows.map(row => row[..])) }
}
