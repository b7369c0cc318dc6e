// What students ask for, and where a student stands with respect to it.
import csv
import unicode
import ./roster { Roster, Step }

// One student's change from one section to another.
pub data Move { student: Text, from: Text, to: Text }

pub fn Move.add(self) -> Step { Step { action: :add, student: @student, section: @to } }
pub fn Move.drop(self) -> Step { Step { action: :drop, student: @student, section: @from } }
pub fn Move.reversed(self) -> Move { Move { student: @student, from: @to, to: @from } }

pub data Change { from: Text, to: Text }

// A row of the file. It has one change, or two that are kept or undone together.
pub data Request { line: Int, student: Text, changes: List<Change> } where changes.size > 0

pub fn Request.moves(self) -> List<Move> {
  @changes.map(change => Move { student: @student, from: change.from, to: change.to })
}

pub fn Request.leaves(self, section: Str) -> Bool { @changes.any(change => change.from == section) }
pub fn Request.joins(self, section: Str) -> Bool { @changes.any(change => change.to == section) }

// Whether the move is one of this row's changes, made or undone by the row's own student.
pub spec fn Request.covers(self, move: Move) -> Bool {
  move.student == @student and any change in @changes {
    move.from == change.from and move.to == change.to
      or move.from == change.to and move.to == change.from
  }
}

// Whether the step is about this row's student, and a section that the row names.
pub spec fn Request.concerns(self, step: Step) -> Bool {
  step.student == @student
    and any change in @changes { step.section == change.from or step.section == change.to }
}

// Whether the student holds the other end of the change that this section is one end of.
pub spec fn Request.holds_other_end(self, roster: Roster, section: Text) -> Bool {
  any change in @changes {
    section == change.from and roster.holds(@student, change.to)
      or section == change.to and roster.holds(@student, change.from)
  }
}

pub type Standing = original | moved | stranded

pub fn Request.standing(self, roster: Roster) -> Standing {
  // A student is stranded unless they hold every old section and no new one, or the reverse.
  claim (result is :original) == every change in @changes {
    roster.holds(@student, change.from) and not roster.holds(@student, change.to)
  }

  claim (result is :moved) == every change in @changes {
    roster.holds(@student, change.to) and not roster.holds(@student, change.from)
  }

  if @changes.all(it => roster.holds(@student, it.from) and not roster.holds(@student, it.to)) {
    :original
  } else if @changes.all(
    it => roster.holds(@student, it.to) and not roster.holds(@student, it.from)
  ) {
    :moved
  } else {
    :stranded
  }
}

pub data InvalidFile { line: Int, problem: Text }

const single_header: List<Text> = ["student", "from", "to"]
const paired_header: List<Text> = ["student", "from", "to", "paired_from", "paired_to"]

// Reads the requests, in the order of their priority.
pub fn parse(text: Str) -> List<Request> fails InvalidFile {
  requests = read_rows(text) catch csv.ParseError(e) {
    fail InvalidFile { line: e.line, problem: "{e.kind.message()}" }
  }

  for _, own in requests.group_by(request => request.student) { refuse_round_trips(own) }
  requests
}

fn read_rows(text: Str) -> List<Request> {
  var rows = csv.reader(text, ','), requests = List<Request>()

  // Other columns aren't ignored, since a misspelled one would turn pairs into single changes.
  header: List<Text> = if rows.next() { trimmed(rows.row) } else { [] }
  if header != single_header and header != paired_header {
    problem = "the header must be {single_header.join(",")} or {paired_header.join(",")}"
    fail InvalidFile { line: rows.line, problem }
  }

  while rows.next() {
    cells = trimmed(rows.row)
    if cells.all(cell => cell.is_empty()) { continue }
    if cells.size > header.size {
      fail InvalidFile { line: rows.line, problem: "the row has more cells than the header" }
    }

    requests.push(request_of(rows.line, cells))
  }

  requests
}

fn trimmed(cells: [Text]) -> List<Text> { cells.map(cell => "{unicode.trim(cell)}") }

fn request_of(line: Int, cells: [Text]) -> Request {
  filled = cells[..(cells.find_last_where(cell => not cell.is_empty()) else 0) + 1]
  if filled.size != 3 and filled.size != 5 or filled.has("") {
    fail InvalidFile { line, problem: "a row needs a student, and both sections of each change" }
  }

  sections = filled[1..]
  if Set.of(sections).size < sections.size {
    fail InvalidFile { line, problem: "the row names a section twice" }
  }

  changes = sections.chunks(2).map(pair => Change { from: pair[0], to: pair[1] })
  Request { line, student: filled[0], changes }
}

// With A to B and also B to A, every run would move the student again.
fn refuse_round_trips(own: [Request]) {
  joined = Set.of(own.flat_map(request => request.changes.map(change => change.to)))
  for request in own {
    if request.changes.first_where(change => joined.has(change.from)) is some(change) {
      problem = "{request.student} asks both to leave {change.from} and to join it"
      fail InvalidFile { line: request.line, problem }
    }
  }
}
