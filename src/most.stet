// Plans to move as many students as can be moved, where row order serves one row at a time.
//
// For plain students there's an exact answer. For the others there's only row order, so this drafts
// a few plans that combine the two, and keeps the best of them.
import ./assignment
import ./ordering
import ./planner { Swap }
import ./requests { Request }
import ./roster { Roster }

// `row_order` has the swaps that row order would have made instead.
pub data Plan { swaps: List<Swap>, row_order: List<Swap> }

pub fn plan(roster: Roster, wishes: [Request]) -> Plan {
  row_order = planner.plan(roster, wishes)
  var swaps = best_draft(roster, wishes, row_order)

  // A run plans again once it has made these swaps, so the plan includes whatever that would find.
  loop {
    projected = roster_after(roster, swaps)
    open = still_open(wishes, swaps)
    more = best_draft(projected, open, planner.plan(projected, open))
    if more.is_empty() { return Plan { swaps, row_order } }
    swaps.append(more)
  }
}

fn granted(swaps: [Swap]) -> List<Request> { swaps.flat_map(swap => swap.requests) }

pub fn students_moved(swaps: [Swap]) -> Int { Set.of(granted(swaps).map(it => it.student)).size }

fn still_open(wishes: [Request], swaps: [Swap]) -> List<Request> {
  done = Set.of(granted(swaps))
  wishes.filter(request => not done.has(request))
}

fn roster_after(roster: Roster, swaps: [Swap]) -> Roster {
  var projected = copy roster
  for swap in swaps { _ = ordering.rehearse(edit projected, swap.moves()) }
  projected
}

fn best_draft(roster: Roster, wishes: [Request], row_order: List<Swap>) -> List<Swap> {
  plain = plain_students(roster, wishes)
  opening = best_for_plain(roster, wishes.filter(it => plain.has(it.student)))
  projected = roster_after(roster, opening)

  // A plain student who's left over may take a place that two of the others needed, or free one.
  var drafts = List<List<Swap>>()
  for rest in [still_open(wishes, opening), wishes.filter(it => not plain.has(it.student))] {
    drafts.push(opening + planner.plan(projected, rest))
  }

  drafts.push(row_order)
  drafts.min_by(draft => rank(draft)) else panic("row order is among the drafts")
}

// Better plans come first: those that move more students, and then the one with the earliest row
// that only one of them grants.
fn rank(swaps: [Swap]) -> (Int, List<Int>) {
  (-students_moved(swaps), granted(swaps).map(it => it.line).sorted() + [Int.max_value()])
}

// Such a student moves once at most, and nobody else's move changes which of their rows would do.
fn plain_students(roster: Roster, wishes: [Request]) -> Set<Text> {
  var plain = Set<Text>()
  for student, own in wishes.group_by(request => request.student) {
    from = own[0].changes[0].from
    if own.all(it => it.changes.size == 1 and it.leaves(from))
        and roster.could_rejoin(student, from) {
      plain.add(student)
    }
  }

  plain
}

// `wishes` has only plain students' rows.
fn best_for_plain(roster: Roster, wishes: [Request]) -> List<Swap> {
  offered = wishes.filter(request => planner.hindrance(roster, request) is none)
  sections = Set.of(roster.sections.keys())
  students = Map.of(offered, request => {
    section = position(sections, request.changes[0].from)
    (request.student, assignment.Student { section, is_promised: false })
  })

  names = Set.of(students.keys())
  rows = offered.map(request => assignment.Row {
    student: position(names, request.student),
    to: position(sections, request.changes[0].to),
  })

  vacancies = roster.sections.map((_, section) => Size(max(section.vacancies(), 0)))
  chosen = assignment.best_rows(vacancies, students.values(), rows).map(at => offered[at])

  // These rows fit together, and so do those that any chain or circle of them leaves. So row order
  // grants them all, each time taking the earliest one by a way that visits no section twice.
  planner.plan(roster, chosen)
}

fn position(names: Set<Text>, name: Str) -> Int {
  names.position(name) else panic("only the rows that are offered are looked up")
}
