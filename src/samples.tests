// Short ways for tests to write down a school.
import time
import ./requests { Request }
import ./roster { Roster, Section, Step }
import ./timetable { Day, Meeting }

fn hour(text: Str) -> time.TimeOfDay {
  time.TimeOfDay.of(text.to_int() else panic("an hour"), 0, 0) else panic("an hour")
}

// Reads "mon9-12".
pub fn meeting(text: Str) -> Meeting {
  day = Day.from_name(text[..3]) else panic("a day")
  (start, some(end)) = text[3..].cut('-') else panic("two hours")
  Meeting { day, start: hour(start), end: :at(hour(end)) }
}

// Each line is like "A 2+ mon9-12,wed9-12 ana bo": a section, its capacity with a plus if it allows
// an extra place, its meetings and its students.
pub fn school(lines: [Str]) -> Roster {
  var sections = Map<Text, Section>()
  for line in lines {
    words = line.words().list()
    sections[words[0]] = Section {
      capacity: Size(words[1].trim_suffix("+").to_int() else panic("a capacity")),
      allows_extra_place: words[1].ends_with("+"),
      meetings: words[2].split(',').map(text => meeting(text)),
      students: Set.of(words[3..].map(word => "{word}")),
    }
  }

  Roster { sections }
}

// Reads "ana+A" as an add, and "ana-A" as a drop.
pub fn step(text: Str) -> Step {
  if text.cut('+') is (student, some(section)) { return Step { action: :add, student, section } }
  (student, some(section)) = text.cut('-') else panic("a step")
  Step { action: :drop, student, section }
}

pub fn step_text(step: Step) -> Text {
  "{step.student}{if step.action is :add { "+" } else { "-" }}{step.section}"
}

// Each row is like "ana A B", or "ana L1 L2 W1 W2" for a pair.
pub fn requests_file(rows: [Str]) -> Text {
  "student,from,to,paired_from,paired_to\n" + rows.map(row => row.replace(" ", ",") + "\n").join("")
}

pub fn wishes(rows: [Str]) -> List<Request> {
  requests.parse(requests_file(rows)) catch e { panic("{e.problem}") }
}
