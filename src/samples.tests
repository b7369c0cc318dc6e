// Short ways for tests to write down a school, and the schools and rows that several use.
import time
import ./requests { Request }
import ./roster { Roster, Section, Step }
import ./timetable { Day, Meeting }

pub const two_full: List<Str> = ["A 1 mon9-12 ana", "B 1 tue9-12 bo"]
pub const three_full: List<Str> = two_full + ["C 1 wed9-12 cy"]

// A and B clash, so a trade between them has to drop both students first.
pub const same_hour: List<Str> = [
  "A 1 mon9-12 ana", "B 1 mon9-12 bo", "C 1 wed9-12 cy", "V 1 thu9-12", "W 1 fri9-12",
]

// No two sections clash, and V, L2 and W2 are empty.
pub const small_school: List<Str> = [
  "A 1 mon9-10 ana", "B 1 mon10-11 bo", "C 1 mon11-12 cy", "D 1 mon12-13 di", "V 1 mon13-14",
  "L1 1 tue9-10 ed", "L2 1 tue10-11", "W1 1 tue11-12 ed", "W2 1 tue12-13",
]

pub const trade: List<Str> = ["ana A B", "bo B A"]

// In both of these, row order moves one student fewer than --most does.
pub const trade_or_circle: List<Str> = ["ana A B", "bo B A", "bo B C", "cy C A"]
pub const one_or_two: List<Str> = ["ana A V", "bo B V", "cy C B"]

fn hour(text: Str) -> time.TimeOfDay {
  time.TimeOfDay.of(text.to_int() else panic("an hour"), 0, 0) else panic("an hour")
}

// Reads "mon9-12".
pub fn meeting(text: Str) -> Meeting {
  day = Day.from_name(text[..3]) else panic("a day")
  (start, some(end)) = text[3..].cut('-') else panic("two hours")
  Meeting { day, start: hour(start), end: :at(hour(end)) }
}

// Each line is like "A 2+ mon9-12,wed9-12 ana bo": a section, its capacity with a plus if it allows
// an extra place, its meetings and its students.
pub fn school(lines: [Str]) -> Roster {
  var sections = Map<Text, Section>()
  for line in lines {
    words = line.words().list()
    sections[words[0]] = Section {
      capacity: Size(words[1].trim_suffix("+").to_int() else panic("a capacity")),
      allows_extra_place: words[1].ends_with("+"),
      meetings: words[2].split(',').map(text => meeting(text)),
      students: Set.of(words[3..].map(word => "{word}")),
    }
  }

  Roster { sections }
}

// Reads "ana+A" as an add, and "ana-A" as a drop.
pub fn step(text: Str) -> Step {
  if text.cut('+') is (student, some(section)) { return Step { action: :add, student, section } }
  (student, some(section)) = text.cut('-') else panic("a step")
  Step { action: :drop, student, section }
}

// Reads "ana+B ana-A".
pub fn steps(text: Str) -> List<Step> { text.words().map(word => step(word)) }

pub fn step_text(step: Step) -> Text {
  "{step.student}{if step.action is :add { "+" } else { "-" }}{step.section}"
}

// Each row is like "ana A B", or "ana L1 L2 W1 W2" for a pair.
pub fn requests_file(rows: [Str]) -> Text {
  "student,from,to,paired_from,paired_to\n" + rows.map(row => row.replace(" ", ",") + "\n").join("")
}

pub fn wishes(rows: [Str]) -> List<Request> {
  requests.parse(requests_file(rows)) catch e { panic("{e.problem}") }
}
