// The words that staff read.
import printf
import ./ordering
import ./planner { Hindrance, Swap }
import ./requests { Request }
import ./roster { Roster, Step }

// Names come from the file and the server, so they can't be trusted to stay on their line.
fn line(text: Str) -> Text { printf.replace_control_chars(text) + "\n" }

fn describe(request: Request) -> Text {
  changes = request.changes.map(change => "{change.from} -> {change.to}")
  "{request.student}: {changes.join(", ")}"
}

fn heading(number: Int, swap: Swap) -> Text {
  moves = swap.moves()
  is_circle = moves.map(move => move.from).sorted() == moves.map(move => move.to).sorted()
  kind = if is_circle { "circle" } else { "chain" }
  line("Swap {number}, a {kind} of {swap.requests.size}")
}

fn describe_step(step: Step) -> Text {
  match step.action {
    :add => "add {step.student} to {step.section}"
    :drop => "drop {step.student} from {step.section}"
  }
}

// What a run would do, step by step, if nothing failed.
pub fn preview(roster: Roster, wishes: [Request]) -> Text {
  var text = "", projected = copy roster, granted = 0
  for at, swap in planner.plan(roster, wishes) {
    text += heading(at + 1, swap)
    for request in swap.requests { text += line("  move {describe(request)}") }
    granted += swap.requests.size

    moves = swap.moves()
    while ordering.next_step(projected, moves) is some(step) {
      text += line("    {describe_step(step)}{caution(projected, swap, step)}")
      projected.apply(step)
    }
  }

  waiting = unmet(projected, wishes)
  for request in waiting {
    text += not_moved(request, why_unplanned(projected, request))
  }

  text + line("{granted} would be granted, {waiting.size} not. Nothing was changed.")
}

fn caution(roster: Roster, swap: Swap, step: Step) -> Str {
  if step.action is :add {
    return if roster.has_vacancy(step.section) { "" } else { " (extra place)" }
  }

  is_early = swap.moves().any(move => move.drop() == step and not roster.shows_done(move.add()))
  if is_early { " (before the new place is held)" } else { "" }
}

// The requests that haven't been granted, leaving out other choices of a student who has moved.
fn unmet(roster: Roster, wishes: [Request]) -> List<Request> {
  var left = Set<(Text, Text)>()
  for request in wishes {
    if request.standing(roster) is not :moved { continue }
    for change in request.changes { left.add((request.student, change.from)) }
  }

  wishes.filter(request => not request.changes.any(it => left.has((request.student, it.from))))
}

fn not_moved(request: Request, reason: Str) -> Text {
  line("Not moved {describe(request)} (line {request.line}): {reason}")
}

fn why_unplanned(roster: Roster, request: Request) -> Text {
  match planner.hindrance(roster, request) {
    none => "no chain or circle was found that frees a place"
    some(hindrance) => describe_hindrance(hindrance)
  }
}

fn describe_hindrance(hindrance: Hindrance) -> Text {
  match hindrance {
    :no_such_section(id) => "there's no section {id}"
    :not_enrolled(id) => "the student isn't in {id}"
    :already_enrolled(id) => "the student is already in {id}"
    :over_capacity(id) => "{id} is over its capacity"
    :clash(joined, other) => "{joined} clashes with {other}"
    :no_way_back(id) =>
      "the student couldn't be put back in {id} if a step failed, so staff must do this"
  }
}
