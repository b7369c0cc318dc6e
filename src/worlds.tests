// Small random schools.
import random
import ./requests { Request }
import ./roster { Roster }
import ./samples

pub data World { roster: Roster, rows: List<Text>, wishes: List<Request> }

const students: List<Str> = ["ana", "bo", "cy", "dee", "ed", "flo"]
const hours: List<Str> = ["9-11", "10-12", "11-13", "13-15"]

// Everyone has one of two lectures and one of four workshops. Most sections are just full. In a
// crowded school, staff have put some of them over their capacity.
pub fn random_world(seed: u32, has_pairs: Bool, is_crowded: Bool = false) -> World {
  var rng = random.new(seed), members = Map<Text, List<Str>>(), rows = List<Text>()
  for id in ["L0", "L1", "W0", "W1", "W2", "W3"] { members[id] = [] }
  for student in students {
    (lecture, workshop) = (rng.below(2), rng.below(4))
    members["L{lecture}"].push(student)
    members["W{workshop}"].push(student)
    for _ in 0..1 + rng.below(2) {
      new_lecture = "L{lecture} L{1 - lecture}"
      new_workshop = "W{workshop} W{(workshop + 1 + rng.below(3)) % 4}"
      rows.push(match rng.below(if has_pairs { 5 } else { 3 }) {
        0 => "{student} {new_lecture}"
        1 | 2 => "{student} {new_workshop}"
        else => "{student} {new_lecture} {new_workshop}"
      })
    }
  }

  var lines = List<Text>()
  for id, enrolled in members {
    var capacity = enrolled.size + if rng.below(4) == 0 { 1 } else { 0 }
    if is_crowded and rng.below(3) == 0 { capacity = max(enrolled.size - 1 - rng.below(2), 0) }
    extra = if rng.below(3) == 0 { "+" } else { "" }
    day = ["mon", "tue", "wed"][rng.below(3)]
    lines.push("{id} {capacity}{extra} {day}{hours[rng.below(4)]} {enrolled.join(" ")}")
  }

  shuffled_world(edit rng, lines, rows)
}

// Six sections stand in a ring. Everyone has every other one, and mostly asks for the next. So
// circles are long, and one student's rows lie on the same one.
pub fn tangled_world(seed: u32, has_pairs: Bool) -> World {
  var rng = random.new(seed), members = List.filled(6, List<Str>()), rows = List<Text>()
  for number, student in students {
    for from in number % 2..6 by 2 {
      members[from].push(student)
      if rng.below(4) == 0 { continue }

      to = from + if rng.below(6) == 0 { 3 } else { 1 }
      var row = "{student} S{from} S{to % 6}"
      if has_pairs and rng.below(4) == 0 { row += " S{(from + 2) % 6} S{(to + 2) % 6}" }
      rows.push(row)
    }
  }

  var lines = List<Text>()
  for at, enrolled in members {
    capacity = enrolled.size + if rng.below(12) == 0 { 1 } else { 0 }
    extra = if rng.below(3) == 0 { "+" } else { "" }
    day = ["mon", "tue", "wed", "thu", "fri", "sat", "sun"][rng.below(7)]
    lines.push("S{at} {capacity}{extra} {day}{hours[rng.below(4)]} {enrolled.join(" ")}")
  }

  shuffled_world(edit rng, lines, rows)
}

// Everyone has one of five studios, and gives up to three choices of another. Some also have a
// class that may clash with a studio. With `others` above 0, that many have a lecture as well, and
// ask to change that too, alone or as a pair.
pub fn studio_world(seed: u32, others: Int = 0) -> World {
  var rng = random.new(seed), members = Map<Text, List<Str>>(), rows = List<Text>()
  for id in ["S0", "S1", "S2", "S3", "S4", "L0", "L1", "X"] { members[id] = [] }
  for number, student in students {
    (studio, lecture) = (rng.below(5), rng.below(2))
    members["S{studio}"].push(student)
    if studio != 0 and rng.below(3) == 0 { members["X"].push(student) }
    for _ in 0..1 + rng.below(3) {
      row = "{student} S{studio} S{(studio + 1 + rng.below(4)) % 5}"
      is_paired = number < others and rng.below(2) == 0
      rows.push(if is_paired { "{row} L{lecture} L{1 - lecture}" } else { row })
    }

    if number < others {
      members["L{lecture}"].push(student)
      if rng.below(3) == 0 { rows.push("{student} L{lecture} L{1 - lecture}") }
    }
  }

  var lines = List<Text>()
  for id, enrolled in members {
    capacity = enrolled.size + if rng.below(if id[0] == 'L' { 2 } else { 4 }) == 0 { 1 } else { 0 }
    extra = if rng.below(3) == 0 { "+" } else { "" }
    time = if id == "S0" or id == "X" {
      "fri9-11"
    } else if id[0] == 'L' {
      "thu9-11"
    } else {
      "mon{hours[rng.below(4)]}"
    }

    lines.push("{id} {capacity}{extra} {time} {enrolled.join(" ")}")
  }

  shuffled_world(edit rng, lines, rows)
}

// Everyone has one of two lectures and one of two workshops, all full, and many ask for the one
// free place, in V. So a pair can often be granted in two ways.
pub fn contested_world(seed: u32) -> World {
  var rng = random.new(seed), members = Map<Text, List<Str>>(), rows = List<Text>()
  for id in ["L0", "L1", "W0", "W1"] { members[id] = [] }
  for student in students {
    (lecture, workshop) = (rng.below(2), rng.below(2))
    members["L{lecture}"].push(student)
    members["W{workshop}"].push(student)
    (new_lecture, new_workshop) = ("L{lecture} L{1 - lecture}", "W{workshop} W{1 - workshop}")
    choices: List<Text> = [
      "L{lecture} V",
      "W{workshop} V",
      new_lecture,
      new_workshop,
      "{new_lecture} {new_workshop}",
    ]
    rows.push("{student} {choices[rng.below(choices.size)]}")
  }

  var lines: List<Text> = ["V 1 fri9-11"]
  for id, enrolled in members {
    day = if id[0] == 'L' { "mon" } else { "tue" }
    lines.push("{id} {enrolled.size} {day}9-11 {enrolled.join(" ")}")
  }

  shuffled_world(edit rng, lines, rows)
}

// One of the schools above, in which some students aren't plain.
pub fn mixed_world(seed: u32, kind: u8) -> World {
  match kind % 6 {
    0 => random_world(seed, has_pairs: true)
    1 => random_world(seed, has_pairs: true, is_crowded: true)
    2 => tangled_world(seed, has_pairs: true)
    else => studio_world(seed, others: kind % 6 - 2)
  }
}

fn shuffled_world(edit rng: random.Rng, lines: [Text], take rows: List<Text>) -> World {
  roster = samples.school(lines.map(line => line[..]))
  rng.shuffle(edit rows)
  World { roster, rows, wishes: samples.wishes(rows.map(row => row[..])) }
}
