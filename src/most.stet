// Plans to move as many students as can be moved, where row order serves one row at a time.
//
// For plain students there's an exact answer. For the others there's only row order, so this drafts
// a few plans that combine the two, and keeps the best of them.
import parallel
import ./assignment
import ./planner { Swap }
import ./requests { Request }
import ./roster { Roster }

// The rows up to `protected_line` get no less than row order would give them.
pub type Policy = row_order | most(protected_line: Int)

// `row_order` has the swaps that row order would make.
pub data Plan { swaps: List<Swap>, row_order: List<Swap> }

// The rows that row order would grant, and that this plan leaves out.
pub fn Plan.passed_over(self) -> Set<Request> { Set.of(still_open(granted(@row_order), @swaps)) }

pub spec fn movers(swaps: [Swap]) -> SpecSet<Text> {
  SpecSet.of(swaps.flat_map(swap => swap.requests).map(request => request.student))
}

// Whether the swaps grant this row, or an earlier one with the same student and `from`.
spec fn serves(swaps: [Swap], row: Request) -> Bool {
  any swap in swaps {
    any request in swap.requests {
      request.student == row.student
        and request.changes[0].from == row.changes[0].from
        and request.line <= row.line
    }
  }
}

pub spec fn protects(swaps: [Swap], row_order: [Swap], protected_line: Int) -> Bool {
  every swap in row_order {
    every row in swap.requests { row.line > protected_line or serves(swaps, row) }
  }
}

pub fn plan(roster: Roster, wishes: [Request], policy: Policy) -> Plan {
  claim every swap in result.swaps { swap.is_from(wishes) }
  claim result.row_order == planner.plan(roster, wishes)
  claim if policy is :row_order { result.swaps == result.row_order }

  // Nobody is worse off for it in the ways that staff have ruled out.
  claim movers(result.swaps).size() >= movers(result.row_order).size()
  claim if policy is :most(line) { protects(result.swaps, result.row_order, line) }

  // It leaves nothing that row order could then grant.
  claim if policy is :most(_) {
    rest =
      planner.plan(planner.roster_after(roster, result.swaps), still_open(wishes, result.swaps))
    movers(rest).size() == 0
  }

  row_order = planner.plan(roster, wishes)
  :most(protected_line) = policy else return Plan { swaps: row_order, row_order }
  var swaps = best_draft(roster, wishes, protected_line, row_order)

  // A run plans again once it has made these swaps, so the plan includes whatever that would find.
  loop {
    // Adding swaps keeps what the best draft has already ensured.
    invariant every swap in swaps { swap.is_from(wishes) }
    invariant movers(swaps).size() >= movers(row_order).size()
    invariant protects(swaps, row_order, protected_line)

    projected = planner.roster_after(roster, swaps)
    open = still_open(wishes, swaps)
    more = best_draft(projected, open, protected_line, planner.plan(projected, open))
    if more.is_empty() { return Plan { swaps, row_order } }
    proof more_swaps_take_nothing_away(swaps, swaps + more)
    swaps.append(more)
  }
}

pub proof fn more_swaps_take_nothing_away(fewer: [Swap], more: [Swap]) {
  require every swap in fewer { more.has(swap) }
  claim movers(more).size() >= movers(fewer).size()
  claim every row: Request {
    if serves(fewer, row) { serves(more, row) }
  }

  prove every request in fewer.flat_map(swap => swap.requests) {
    more.flat_map(swap => swap.requests).has(request)
  }

  prove every student in movers(fewer).keys() { movers(more).has(student) }

  pigeonhole(movers(fewer).keys(), it => it, movers(more).keys())
}

fn granted(swaps: [Swap]) -> List<Request> {
  claim every request: Request {
    result.has(request) == any swap in swaps { swap.requests.has(request) }
  }

  swaps.flat_map(swap => swap.requests)
}

pub fn students_moved(swaps: [Swap]) -> Int {
  claim result == movers(swaps).size()

  Set.of(granted(swaps).map(it => it.student)).size
}

fn still_open(wishes: [Request], swaps: [Swap]) -> List<Request> {
  done = Set.of(granted(swaps))
  wishes.filter(request => not done.has(request))
}

pub fn protected_rows(row_order: [Swap], protected_line: Int) -> List<Request> {
  granted(row_order).filter(request => request.line <= protected_line)
}

fn best_draft(
  roster: Roster,
  wishes: [Request],
  protected_line: Int,
  row_order: List<Swap>,
) -> List<Swap> {
  proved require every swap in row_order { swap.is_from(wishes) }
  claim every swap in result { swap.is_from(wishes) }
  claim movers(result).size() >= movers(row_order).size()
  claim protects(result, row_order, protected_line)

  promised = protected_rows(row_order, protected_line)
  drafts = parallel.map(outlines(roster, wishes, promised, row_order), it => it.draft(roster))

  prove every draft in drafts {
    every swap in draft { swap.is_from(wishes) }
  }

  // Of two that grant the same rows, the later has its swaps in the order of their earliest rows.
  var best = copy row_order
  for draft in drafts {
    if keeps_promises(draft, promised) and rank(draft) <= rank(best) { best = draft }
  }

  best
}

// A plan that begins with these swaps, and then serves the rest in row order.
data Outline { opening: List<Swap>, rest: List<Request> }

fn Outline.draft(self, roster: Roster) -> List<Swap> {
  claim every swap in result { @opening.has(swap) or swap.is_from(@rest) }

  @opening + planner.plan(planner.roster_after(roster, @opening), @rest)
}

// These swaps, and then what row order would do with the rows that are left.
pub fn then_row_order(roster: Roster, wishes: [Request], opening: [Swap]) -> List<Swap> {
  Outline { opening, rest: still_open(wishes, opening) }.draft(roster)
}

fn outlines(
  roster: Roster,
  wishes: [Request],
  promised: [Request],
  row_order: [Swap],
) -> List<Outline> {
  proved require every swap in row_order { swap.is_from(wishes) }
  claim every outline in result {
    (every swap in outline.opening { swap.is_from(wishes) })
      and every request in outline.rest { wishes.has(request) }
  }

  plain = plain_students(roster, wishes)
  plain_rows = wishes.filter(request => plain.has(request.student))
  other_rows = wishes.filter(request => not plain.has(request.student))
  var found = List<Outline>()

  // A promise may be one that only row order can keep, as when a pair is needed for it.
  if promised.last() is some(last) {
    count = 1 + (row_order.find_where(swap => swap.requests.has(last)) else panic("it's granted"))
    first = copy row_order[..count]
    opening = first + best_for_plain(planner.roster_after(roster, first), plain_rows, [])
    found.push(Outline { opening, rest: still_open(wishes, opening) })
  }

  // The other students' moves may open a way for promises that the plain students' plan ignores.
  unbound = best_for_plain(roster, plain_rows, [])
  found.push_unique(Outline { opening: unbound, rest: still_open(wishes, unbound) })

  // A plain student who's left over may free a place, or may take one that two others needed.
  opening = best_for_plain(roster, plain_rows, promised)
  found.push_unique(Outline { opening, rest: still_open(wishes, opening) })
  found.push_unique(Outline { opening, rest: other_rows })

  found.filter(outline => outline.rest.size < wishes.size)  // Otherwise it's just row order.
}

// A student's rows with the same `from` are their choices for one change, earliest first.
fn choice_key(request: Request) -> (Text, Text) { (request.student, request.changes[0].from) }

pub fn keeps_promises(swaps: [Swap], promised: [Request]) -> Bool {
  claim if result {
    every row in promised { serves(swaps, row) }
  }

  lines = Map.of(granted(swaps), request => (choice_key(request), request.line))
  promised.all(request => lines.get(choice_key(request)) is some(line) and line <= request.line)
}

// Better plans come first: those that move more students, and then the one with the earliest row
// that only one of them grants.
fn rank(swaps: [Swap]) -> (Int, List<Int>) {
  (-students_moved(swaps), granted(swaps).map(it => it.line).sorted() + [Int.max_value()])
}

// Such a student moves once at most, and nobody else's move changes which of their rows would do.
fn plain_students(roster: Roster, wishes: [Request]) -> Set<Text> {
  var plain = Set<Text>()
  for student, own in wishes.group_by(request => request.student) {
    from = own[0].changes[0].from
    if own.all(it => it.changes.size == 1 and it.leaves(from))
        and roster.could_rejoin_within_capacity(student, from) {
      plain.add(student)
    }
  }

  plain
}

// `wishes` has only plain students' rows. It keeps as many of their promises as can be kept.
fn best_for_plain(roster: Roster, wishes: [Request], promised: [Request]) -> List<Swap> {
  claim every swap in result { swap.is_from(wishes) }

  promised_lines = Map.of(promised, request => (request.student, request.line))
  offered = wishes.filter(request => {
    is_too_late = promised_lines.get(request.student) is some(line) and request.line > line
    not is_too_late and planner.hindrance(roster, request) is none
  })

  sections = Set.of(roster.sections.keys())
  students = Map.of(offered, request => {
    section = position(sections, request.changes[0].from)
    (
      request.student,
      assignment.Student { section, is_promised: promised_lines.has(request.student) },
    )
  })

  names = Set.of(students.keys())
  rows = offered.map(request => assignment.Row {
    student: position(names, request.student),
    to: position(sections, request.changes[0].to),
  })

  vacancies = roster.sections.map((_, section) => Size(max(section.vacancies(), 0)))
  chosen = assignment.best_rows(vacancies, students.values(), rows).map(at => offered[at])

  // These rows fit together, and so do those that any chain or circle of them leaves. So row order
  // grants them all, each time taking the earliest one by a way that visits no section twice.
  planner.plan(roster, chosen)
}

fn position(names: Set<Text>, name: Str) -> Int {
  names.position(name) else panic("only the rows that are offered are looked up")
}
