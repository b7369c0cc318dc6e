// The words that staff read.
import printf
import ./ledger { Ledger, Reason, Waiting }
import ./ordering { Obstacle }
import ./planner { Hindrance, Swap }
import ./preview { Preview, StepKind }
import ./requests { Request }
import ./retreat { NamedSection }
import ./roster { Roster, Step }
import ./swapping { Outcome, Setback }
import ./tally { Tally }

// Names come from the file and the server, so they can't be trusted to stay on their line.
fn line(text: Str) -> Text { printf.replace_control_chars(text) + "\n" }

fn describe(request: Request) -> Text {
  changes = request.changes.map(change => "{change.from} -> {change.to}")
  "{request.student}: {changes.join(", ")}"
}

fn heading(number: Int, swap: Swap) -> Text {
  moves = swap.moves()
  is_circle = moves.map(move => move.from).sorted() == moves.map(move => move.to).sorted()
  kind = if is_circle { "circle" } else { "chain" }
  "Swap {number}, a {kind} of {swap.requests.size}"
}

fn describe_step(step: Step) -> Text {
  match step.action {
    :add => "add {step.student} to {step.section}"
    :drop => "drop {step.student} from {step.section}"
  }
}

// All that `plan` prints.
pub fn plan(preview: Preview) -> Text {
  var text = "", granted = 0
  for at, rehearsal in preview.swaps {
    text += line(heading(at + 1, rehearsal.swap))
    for request in rehearsal.swap.requests { text += line("  move {describe(request)}") }
    for (step, kind) in rehearsal.steps { text += line("    {describe_step(step)}{remark(kind)}") }
    granted += rehearsal.swap.requests.size
  }

  text += other_rows(preview.waiting, preview.in_place)
  if preview.comparison is some(moved) {
    text += line("Students moved: {moved.with_most} with --most, {moved.without} without.")
  }

  text + line("{granted} would be granted, {preview.waiting.size} not. Nothing was changed.")
}

table remark(kind: StepKind) -> Str {
  :ordinary          => ""
  :takes_extra_place => " (extra place)"
  :drops_first       => " (before the new place is held)"
}

// The lines for the rows that no swap grants.
fn other_rows(waiting: [Waiting], in_place: [Request]) -> Text {
  var text = ""
  for row in waiting {
    text += line("Not moved {describe_with_line(row.request)}: {describe_reason(row.reason)}")
  }

  for request in in_place {
    text += line("Already in place {describe_with_line(request)}")
  }

  text
}

fn describe_with_line(request: Request) -> Text { "{describe(request)} (line {request.line})" }

fn describe_reason(reason: Reason) -> Text {
  match reason {
    :left_for_later => "left for a later run by --limit"
    :walked_back(setback) => describe_setback(setback)
    :outdated => "enrollments changed during the run, so try it again"
    :withheld => "not tried, since the server refused this student earlier"
    :hindered(hindrance) => describe_hindrance(hindrance)
    :stopped_early => "the run stopped early"
    :passed_over => "passed over by --most"
    :no_place => "no chain or circle was found that frees a place"
  }
}

fn describe_hindrance(hindrance: Hindrance) -> Text {
  match hindrance {
    :no_such_section(id) => "there's no section {id}"
    :not_enrolled(id) => "the student isn't in {id}"
    :already_enrolled(id) => "the student is already in {id}"
    :over_capacity(id) => "{id} is over its capacity"
    :clash(joined, other) => "{joined} clashes with {other}"
    :no_way_back(id) =>
      "the student couldn't be put back in {id} if a step failed, so staff must do this"
  }
}

// A swap's part of a run's report. It's printed as the swap ends, in case the run is cut off.
pub fn swap_lines(number: Int, swap: Swap, outcome: Outcome) -> List<Text> {
  // After the heading, there's a line for each student and each of those sections, and no other.
  claim every request in swap.requests { result.has(student_line(request, outcome.roster)) }
  claim every section in outcome.sections_to_help(swap) { result.has(section_line(section)) }
  claim result.size == 1 + swap.requests.size + outcome.sections_to_help(swap).size

  var lines: List<Text> = [verdict_line(number, swap, outcome)]
  for request in swap.requests { lines.push(student_line(request, outcome.roster)) }
  for section in outcome.sections_to_help(swap) { lines.push(section_line(section)) }
  lines
}

fn verdict_line(number: Int, swap: Swap, outcome: Outcome) -> Text {
  verdict = if outcome.setback is some(setback) { describe_setback(setback) } else { "done" }
  line("{heading(number, swap)}: {verdict}")
}

fn student_line(request: Request, roster: Roster) -> Text {
  // A student is called moved, put back or stranded exactly when they are.
  claim result.starts_with("  moved ") == (request.standing(roster) is :moved)
  claim result.starts_with("  stayed ") == (request.standing(roster) is :original)
  claim result.starts_with("  STRANDED ") == (request.standing(roster) is :stranded)

  match request.standing(roster) {
    :original => "  stayed " + line(describe(request))
    :moved => "  moved " + line(describe(request))
    :stranded => {
      held =
        roster.sections_of(request.student).filter(id => request.leaves(id) or request.joins(id))
      places = if held.is_empty() { "none of these" } else { held.join(" and ") }
      "  STRANDED " + line("{describe(request)}, is in {places}")
    }
  }
}

fn section_line(section: NamedSection) -> Text {
  line(match section.cause {
    :extra_place => "  EXTRA PLACE still in use in {section.id}"
    :clash =>
      "  NO WAY BACK into {section.id} for a student who has a clash, so they weren't dropped"
  })
}

// For a swap whose outcome couldn't be read.
pub fn unconfirmed_swap(number: Int, swap: Swap) -> Text {
  var text = line("{heading(number, swap)}: the server was lost partway")
  for request in swap.requests {
    text += line("  STRANDED {describe(request)}, or perhaps not, since it couldn't be checked")
  }

  text
}

pub fn still_stranded(stranded: [Request], roster: Roster) -> Text {
  stranded.map(request => student_line(request, roster)).join("")
}

fn describe_setback(setback: Setback) -> Text {
  match setback {
    :refused(step, why) => "the server refused to {describe_step(step)} ({why})"
    :failed(step, why) => "the server failed to {describe_step(step)} ({why})"
    :blocked(student, obstacle) => "{student} couldn't move, since {describe_obstacle(obstacle)}"
    :withheld(student) => "{student} couldn't move, since the server refused this student earlier"
    :interrupted => "an earlier run left it unfinished"
  }
}

fn describe_obstacle(obstacle: Obstacle) -> Text {
  match obstacle {
    :no_such_section(id) => "{id} is gone"
    :full(id) => "{id} filled up"
    :clash(joined, other) => "{joined} clashes with {other}"
  }
}

// The end of a run's report. It has no totals if it isn't known which rows are still waiting.
pub fn closing(tally: Tally, rows: Ledger, waiting: List<Waiting>?) -> Text {
  claim if tally.needs_staff() { result.ends_with(staff_line(tally)) }

  var text = other_rows(waiting else [], rows.already_in_place())
  if waiting is some(known) {
    text += line("{rows.granted.size} granted, {known.size} not.")
  }

  if tally.needs_staff() { text += staff_line(tally) }
  text
}

fn staff_line(tally: Tally) -> Text {
  names = tally.students_to_help + tally.sections_to_help.map(section => "section {section.id}")
  line("Needs staff help: {names.join(", ")}")
}

pub fn cleared(student: Str) -> Text { line("cleared {student}") }
