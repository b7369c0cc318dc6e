// Judges a run by what it printed and by the server's roster, and calls none of the program's code.
import ./fake_registrar { Call }
import ./model { timetable_of }
import ./requests { Request }
import ./roster { Roster, Step }

const unchecked = ", or perhaps not, since it couldn't be checked"

// The spec's rules for how a run ends. `lent` has the sections whose extra place the program took,
// and hasn't given back.
pub fn expect_fair_ending(
  before: Roster,
  wishes: [Request],
  after: Roster,
  lent: Set<Text>,
  report: Str,
) {
  named = named_for_staff(report)
  for request in wishes {
    expect model.is_placed(before, wishes, after, request.student) or named.has(request.student)
  }

  // "zed" enrolls from outside.
  for id, section in after.sections {
    ours = section.students.filter(student => student != "zed")
    is_swollen = not before.sections[id].students.has_all(ours) and ours.size > section.capacity
    if is_swollen or lent.has(id) {
      expect named.has("section {id}") or report.contains(unchecked)
    }
  }

  expect_true_names(before, wishes, after, report)
}

// The last line names just those whom the other lines show to be in need, and each of them is.
pub fn expect_true_names(before: Roster, wishes: [Request], after: Roster, report: Str) {
  expect named_for_staff(report)
    == report.lines().filter_map(line => in_need(before, wishes, after, line))
}

// The rows that the report has a STRANDED line for.
pub fn stranded_rows(wishes: [Request], report: Str) -> List<Request> {
  rests = report.lines().filter_map(line => line.strip_prefix("  STRANDED "))
  rests.map(rest => request_for(wishes, rest.cut_text(", is in ").0))
}

pub fn is_stranded(roster: Roster, request: Request) -> Bool {
  held = sections_held(roster, request)
  held != sections_left(request) and held != sections_joined(request)
}

// Whether the step takes a student out of one end of a change, while they aren't in the other.
pub fn drops_first(rows: [Request], roster: Roster, step: Step) -> Bool {
  held = timetable_of(roster, step.student)
  changes = rows.filter(it => it.student == step.student).flat_map(it => it.changes)
  other_ends = changes.filter(it => it.from == step.section).map(it => it.to)
    + changes.filter(it => it.to == step.section).map(it => it.from)
  step.action is :drop and not other_ends.any(id => held.has(id))
}

// Once an add has had a 409, its student is never dropped first, unless the refusal left them with
// half of a pair and they haven't been whole since. `calls` are one run's.
pub fn expect_care_after_refusals(before: Roster, wishes: [Request], calls: [Call], report: Str) {
  tried_pairs = wishes.filter(it => it.changes.size > 1 and report.contains(" {printed(it)}\n"))
  var refused = Map<Text, Text>(), whole_since = Set<Text>()
  for call in calls {
    student = call.step.student
    if call.step.action is :add and call.status == 409 { refused[student] = call.step.section }

    // Half of the refused pair can be just what another of the student's rows asks for.
    if refused.get(student) is some(id) and model.is_placed(before, wishes, call.roster, student) {
      pairs = tried_pairs.filter(it => it.student == student and (it.joins(id) or it.leaves(id)))
      if not pairs.any(it => is_half_made(call.roster, it)) { whole_since.add(student) }
    }

    if call.step.action is :drop and whole_since.has(student) {
      expect not drops_first(wishes, call.roster, call.step)
      expect timetable_of(call.roster, student).size > timetable_of(before, student).size
    }
  }
}

fn is_half_made(roster: Roster, pair: Request) -> Bool {
  held = sections_held(roster, pair)
  pair.changes.count(it => held.has(it.from)) == 1
    and pair.changes.count(it => held.has(it.to)) == 1
}

fn named_for_staff(report: Str) -> List<Text> {
  names = report.lines().last()?.strip_prefix("Needs staff help: ") else return []
  names.split_text(", ").map(name => "{name}")
}

// Returns who or what this line says is in need of staff, and expects that to be so.
fn in_need(before: Roster, wishes: [Request], after: Roster, line: Str) -> Text? {
  if line.strip_prefix("  EXTRA PLACE still in use in ") is some(id) {
    expect after.sections[id].students.size > after.sections[id].capacity
    expect after.sections[id].students != before.sections[id].students
    return "section {id}"
  }

  rest = try line.strip_prefix("  STRANDED ")
  if rest.strip_suffix(unchecked) is some(row) { return request_for(wishes, row).student }

  (row, some(places)) = rest.cut_text(", is in ") else panic("it says where the student is")
  request = request_for(wishes, row)
  held = sections_held(after, request)
  expect is_stranded(after, request)
  expect places
    == if held.is_empty() { "none of these" } else { held.keys().sorted().join(" and ") }
  request.student
}

// Plays the report's lines on everyone's first timetable, which has to lead to the server's. So no
// line is false, and nobody has moved without one.
pub fn expect_true_report(before: Roster, wishes: [Request], after: Roster, report: Str) {
  var timetables = Map.of(wishes, it => (it.student, timetable_of(before, it.student)))
  for line in report.lines() {
    (word, some(rest)) = line.trim().cut(' ') else continue
    if word is not "moved" | "stayed" | "STRANDED" { continue }

    request = request_for(wishes, rest.trim_suffix(unchecked).cut_text(", is in ").0)
    (left, joined) = (sections_left(request), sections_joined(request))
    edit held = timetables[request.student]
    expect held.has_all(left) and not held.has_any(joined)
    if word == "moved" { held = held.difference(left).union(joined) }
    if word == "STRANDED" {
      own = left.union(joined)
      held = held.difference(own).union(timetable_of(after, request.student).intersection(own))
    }
  }

  for student, held in timetables { expect held == timetable_of(after, student) }
}

// How many of the file's students have other sections than they had.
pub fn students_changed(before: Roster, wishes: [Request], after: Roster) -> Int {
  students = Set.of(wishes.map(request => request.student))
  students.count(student => timetable_of(before, student) != timetable_of(after, student))
}

// The lines that follow the swaps, in the report of one run.
pub fn expect_true_totals(wishes: [Request], after: Roster, report: Str) {
  waiting = report.lines().filter_map(line => line.strip_prefix("Not moved "))
  for line in waiting {
    request = request_for(wishes, line.cut_text(" (line ").0)
    held = timetable_of(after, request.student)
    expect held.has_any(sections_left(request)) or not held.has_all(sections_joined(request))
  }

  if report.contains(unchecked) { return }
  expect report.lines().has("{report.count("\n  moved ")} granted, {waiting.size} not.")

  // Nobody who is still where they began is left out.
  for request in wishes {
    if timetable_of(after, request.student).has_all(sections_left(request)) {
      expect waiting.any(line => line.contains(" (line {request.line}): "))
        or named_for_staff(report).has(request.student)
    }
  }
}

// Just before the totals, there's a line for each row that `before` satisfies, and for no other.
pub fn expect_rows_in_place(before: Roster, wishes: [Request], report: Str) {
  satisfied = wishes.filter(request => sections_held(before, request) == sections_joined(request))
  lines = satisfied.map(request => "Already in place {printed(request)} (line {request.line})")
  body = report.lines().filter(line => not line.starts_with("Needs staff help: "))
  expect body[..body.size - 1].last_items(lines.size).join("\n") == lines.join("\n")
  expect report.count("Already in place ") == lines.size
}

fn request_for(wishes: [Request], row: Str) -> Request {
  wishes.first_where(request => printed(request) == row) else panic("nobody asked for {row}")
}

fn printed(request: Request) -> Text {
  changes = request.changes.map(change => "{change.from} -> {change.to}")
  "{request.student}: {changes.join(", ")}"
}

fn sections_left(request: Request) -> Set<Text> { Set.of(request.changes.map(it => it.from)) }
fn sections_joined(request: Request) -> Set<Text> { Set.of(request.changes.map(it => it.to)) }

fn sections_held(roster: Roster, request: Request) -> Set<Text> {
  named = sections_left(request).union(sections_joined(request))
  timetable_of(roster, request.student).intersection(named)
}
