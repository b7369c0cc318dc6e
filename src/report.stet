// The words that staff read.
import printf
import ./batch { Batch, Quota }
import ./most { Policy }
import ./ordering { Obstacle }
import ./planner { Hindrance, Swap }
import ./requests { Request }
import ./retreat { NamedSection }
import ./roster { Roster, Step }
import ./swapping { Outcome, Setback }

// Names come from the file and the server, so they can't be trusted to stay on their line.
fn line(text: Str) -> Text { printf.replace_control_chars(text) + "\n" }

fn describe(request: Request) -> Text {
  changes = request.changes.map(change => "{change.from} -> {change.to}")
  "{request.student}: {changes.join(", ")}"
}

fn heading(number: Int, swap: Swap) -> Text {
  moves = swap.moves()
  is_circle = moves.map(move => move.from).sorted() == moves.map(move => move.to).sorted()
  kind = if is_circle { "circle" } else { "chain" }
  "Swap {number}, a {kind} of {swap.requests.size}"
}

fn describe_step(step: Step) -> Text {
  match step.action {
    :add => "add {step.student} to {step.section}"
    :drop => "drop {step.student} from {step.section}"
  }
}

// What a run would do, step by step, if nothing failed.
pub fn preview(roster: Roster, wishes: [Request], policy: Policy, quota: Quota) -> Text {
  plan = batch.plan(roster, wishes, policy, quota)
  var text = "", projected = copy roster, granted = 0
  for at, swap in plan.swaps {
    text += line(heading(at + 1, swap))
    for request in swap.requests { text += line("  move {describe(request)}") }
    granted += swap.requests.size

    moves = swap.moves()
    while ordering.next_step(projected, moves) is some(step) {
      text += line("    {describe_step(step)}{caution(projected, swap, step)}")
      projected.apply(step)
    }
  }

  waiting = unmet(projected, wishes)
  (held_back, passed_over) = (held_back_by_limit(roster, wishes, plan), plan.whole.passed_over())
  for request in waiting {
    reason = why_held_back(request, held_back)
      else why_hindered(projected, request)
      else why_no_place(request, passed_over)
    text += not_moved(request, reason)
  }

  for request in satisfied(roster, wishes) { text += already_in_place(request) }
  if policy is :most(_) {
    (with_most, without) = (most.students_moved(plan.swaps), most.students_moved(plan.row_order))
    text += line("Students moved: {with_most} with --most, {without} without.")
  }

  text + line("{granted} would be granted, {waiting.size} not. Nothing was changed.")
}

fn caution(roster: Roster, swap: Swap, step: Step) -> Str {
  if step.action is :add {
    return if roster.has_vacancy(step.section) { "" } else { " (extra place)" }
  }

  is_early = ordering.drops_first(roster, swap.moves(), step)
  if is_early { " (before the new place is held)" } else { "" }
}

// The requests that haven't been granted, leaving out other choices of a student who has moved.
fn unmet(roster: Roster, wishes: [Request]) -> List<Request> {
  var left = Set<(Text, Text)>()
  for request in wishes {
    if request.standing(roster) is not :moved { continue }
    for change in request.changes { left.add((request.student, change.from)) }
  }

  wishes.filter(request => not request.changes.any(it => left.has((request.student, it.from))))
}

// The rows that would be met but for the limit. That takes in a student's other choices, and a row
// that's hindered until an earlier one is granted.
fn held_back_by_limit(roster: Roster, wishes: [Request], plan: Batch) -> Set<Request> {
  if not plan.is_cut_short() { return Set() }
  Set.of(wishes).difference(Set.of(unmet(most.roster_after(roster, plan.whole.swaps), wishes)))
}

fn not_moved(request: Request, reason: Str) -> Text {
  line("Not moved {describe(request)} (line {request.line}): {reason}")
}

fn satisfied(roster: Roster, wishes: [Request]) -> List<Request> {
  wishes.filter(request => request.standing(roster) is :moved)
}

// The row may be from an earlier run, or it may have been written backwards.
fn already_in_place(request: Request) -> Text {
  line("Already in place {describe(request)} (line {request.line})")
}

fn why_held_back(request: Request, held_back: Set<Request>) -> Text? {
  if held_back.has(request) { "left for a later run by --limit" } else { none }
}

fn why_no_place(request: Request, passed_over: Set<Request>) -> Str {
  if passed_over.has(request) {
    "passed over by --most"
  } else {
    "no chain or circle was found that frees a place"
  }
}

fn why_hindered(roster: Roster, request: Request) -> Text? {
  describe_hindrance(try planner.hindrance(roster, request))
}

fn describe_hindrance(hindrance: Hindrance) -> Text {
  match hindrance {
    :no_such_section(id) => "there's no section {id}"
    :not_enrolled(id) => "the student isn't in {id}"
    :already_enrolled(id) => "the student is already in {id}"
    :over_capacity(id) => "{id} is over its capacity"
    :clash(joined, other) => "{joined} clashes with {other}"
    :no_way_back(id) =>
      "the student couldn't be put back in {id} if a step failed, so staff must do this"
  }
}

// What a run has come to so far. Each swap is reported as it ends, in case the run is cut off.
pub data Tally {
  swap_count: Int = 0,
  granted: Set<Request> = Set(),
  reasons: Map<Request, Text> = Map(),     // why each of these isn't tried again in this run
  satisfied_at_first: List<Request> = [],  // when planning began
  passed_over: Set<Request>? = none,       // by the first plan
  held_back: Set<Request> = Set(),         // by the limit, in the last plan
  students_to_help: List<Text> = [],
  sections_to_help: List<NamedSection> = [],
}

pub fn Tally.needs_staff(self) -> Bool {
  not @students_to_help.is_empty() or not @sections_to_help.is_empty()
}

pub fn Tally.is_settled(self, request: Request) -> Bool {
  @granted.has(request) or @reasons.has(request)
}

pub fn Tally.begin_planning(edit self, roster: Roster, wishes: [Request]) {
  @satisfied_at_first = satisfied(roster, wishes)
}

pub fn Tally.add_plan(edit self, roster: Roster, wishes: [Request], plan: Batch) {
  if @passed_over is none { @passed_over = plan.whole.passed_over() }
  @held_back = held_back_by_limit(roster, wishes, plan)
}

pub fn Tally.set_aside(edit self, request: Request, reason: Str) { @reasons[request] = reason }

// Returns the swap's part of the report.
pub fn Tally.add_swap(edit self, swap: Swap, outcome: Outcome) -> Text {
  // The list for staff gains just those who are stranded, and the sections that need help.
  claim @students_to_help
    == old @students_to_help
      + swap.requests.filter(it => it.standing(outcome.roster) is :stranded).map(it => it.student)
  claim @sections_to_help == old @sections_to_help + outcome.sections_to_help(swap)

  // Only those who have moved are counted as granted.
  claim every request: Request {
    @granted.has(request)
      == ((old @granted).has(request)
        or swap.requests.has(request) and request.standing(outcome.roster) is :moved)
  }

  claim result == swap_lines(@swap_count, swap, outcome).join("")

  @swap_count += 1
  for request in swap.requests {
    if outcome.setback is some(setback) and setback.student() == request.student {
      @set_aside(request, describe_setback(setback))
    }

    match request.standing(outcome.roster) {
      :original => {}
      :moved => @granted.add(request)
      :stranded => @students_to_help.push(request.student)
    }
  }

  @sections_to_help.append(outcome.sections_to_help(swap))
  swap_lines(@swap_count, swap, outcome).join("")
}

fn swap_lines(number: Int, swap: Swap, outcome: Outcome) -> List<Text> {
  // After the heading, there's a line for each student and each of those sections, and no other.
  claim every request in swap.requests { result.has(student_line(request, outcome.roster)) }
  claim every section in outcome.sections_to_help(swap) { result.has(section_line(section)) }
  claim result.size == 1 + swap.requests.size + outcome.sections_to_help(swap).size

  var lines: List<Text> = [verdict_line(number, swap, outcome)]
  for request in swap.requests { lines.push(student_line(request, outcome.roster)) }
  for section in outcome.sections_to_help(swap) { lines.push(section_line(section)) }
  lines
}

fn verdict_line(number: Int, swap: Swap, outcome: Outcome) -> Text {
  verdict = if outcome.setback is some(setback) { describe_setback(setback) } else { "done" }
  line("{heading(number, swap)}: {verdict}")
}

fn student_line(request: Request, roster: Roster) -> Text {
  // A student is called moved, put back or stranded exactly when they are.
  claim result.starts_with("  moved ") == (request.standing(roster) is :moved)
  claim result.starts_with("  stayed ") == (request.standing(roster) is :original)
  claim result.starts_with("  STRANDED ") == (request.standing(roster) is :stranded)

  match request.standing(roster) {
    :original => "  stayed " + line(describe(request))
    :moved => "  moved " + line(describe(request))
    :stranded => {
      held =
        roster.sections_of(request.student).filter(id => request.leaves(id) or request.joins(id))
      places = if held.is_empty() { "none of these" } else { held.join(" and ") }
      "  STRANDED " + line("{describe(request)}, is in {places}")
    }
  }
}

fn section_line(section: NamedSection) -> Text {
  line(match section.cause {
    :extra_place => "  EXTRA PLACE still in use in {section.id}"
    :clash =>
      "  NO WAY BACK into {section.id} for a student who has a clash, so they weren't dropped"
  })
}

// Like `add_swap`, for a swap whose outcome couldn't be read.
pub fn Tally.add_unconfirmed(edit self, swap: Swap) -> Text {
  claim @students_to_help == old @students_to_help + swap.requests.map(it => it.student)

  @swap_count += 1
  var text = line("{heading(@swap_count, swap)}: the server was lost partway")
  for request in swap.requests {
    @students_to_help.push(request.student)
    text += line("  STRANDED {describe(request)}, or perhaps not, since it couldn't be checked")
  }

  text
}

// Returns a line for each of these students who is still stranded, and hasn't been named yet.
pub fn Tally.add_stranded(edit self, remembered: [Request], roster: Roster) -> Text {
  // The list for staff gains just those who are still stranded.
  claim every student: Text {
    @students_to_help.has(student)
      == ((old @students_to_help).has(student) or any request in remembered {
        request.student == student and request.standing(roster) is :stranded
      })
  }

  claim @needs_staff()
    == ((old self).needs_staff()
      or any request in remembered { request.standing(roster) is :stranded })

  var text = ""
  for request in remembered {
    if request.standing(roster) is :stranded and not @students_to_help.has(request.student) {
      @students_to_help.push(request.student)
      text += student_line(request, roster)
    }
  }

  text
}

fn describe_setback(setback: Setback) -> Text {
  match setback {
    :refused(step, why) => "the server refused to {describe_step(step)} ({why})"
    :failed(step, why) => "the server failed to {describe_step(step)} ({why})"
    :blocked(student, obstacle) => "{student} couldn't move, since {describe_obstacle(obstacle)}"
    :held_back(student) => "{student} couldn't move, since the server refused this student earlier"
    :interrupted => "an earlier run left it unfinished"
  }
}

fn describe_obstacle(obstacle: Obstacle) -> Text {
  match obstacle {
    :no_such_section(id) => "{id} is gone"
    :full(id) => "{id} filled up"
    :clash(joined, other) => "{joined} clashes with {other}"
  }
}

// The end of a run's report. Without a roster, it can't say which requests are still waiting.
pub fn closing(tally: Tally, roster: Roster?, wishes: [Request], is_complete: Bool) -> Text {
  claim if tally.needs_staff() { result.ends_with(staff_line(tally)) }

  var text = "", totals = ""
  if roster is some(latest) {
    waiting = unmet(latest, wishes).filter(it => not tally.students_to_help.has(it.student))
    passed_over = tally.passed_over else Set()
    held_back = if is_complete { tally.held_back } else { Set() }
    for request in waiting {
      otherwise = if is_complete {
        why_no_place(request, passed_over)
      } else {
        "the run stopped early"
      }

      reason = why_held_back(request, held_back)
        else tally.reasons.get(request)
        else why_hindered(latest, request)
        else otherwise
      text += not_moved(request, reason)
    }

    totals = line("{tally.granted.size} granted, {waiting.size} not.")
  }

  // An unfinished swap's rows may have had other line numbers.
  moved = Set.of(tally.granted.map(request => (request.student, request.changes)))
  for request in tally.satisfied_at_first {
    if not moved.has((request.student, request.changes)) { text += already_in_place(request) }
  }

  text += totals
  if tally.needs_staff() { text += staff_line(tally) }
  text
}

fn staff_line(tally: Tally) -> Text {
  names = tally.students_to_help + tally.sections_to_help.map(section => "section {section.id}")
  line("Needs staff help: {names.join(", ")}")
}

pub fn cleared(student: Str) -> Text { line("cleared {student}") }
