import ./samples { school, wishes }

const header = "student,from,to,paired_from,paired_to\n"

test "a row has one change or a pair" {
  expect parse("{header}ana,A,B,,\n\n,,,,\n\"bo, jr\", L1 ,L2,W1,W2\r\ncy,B,A\n") == [
    Request { line: 2, student: "ana", changes: [Change { from: "A", to: "B" }] },
    Request {
      line: 5,
      student: "bo, jr",
      changes: [Change { from: "L1", to: "L2" }, Change { from: "W1", to: "W2" }],
    },
    Request { line: 6, student: "cy", changes: [Change { from: "B", to: "A" }] },
  ]
}

test "the paired columns may be left out, and a spreadsheet's byte-order mark is skipped" {
  expect parse("\u{feff}student,from,to\nana,A,B\nana,A,C").size == 2
  expect parse(header).is_empty()
}

test "a wrong header is refused" {
  text = each("", "ana,A,B\n", "student,to,from\n", "student,from,to,pair_from,pair_to\n")
  expect parse(text) fails InvalidFile { line: 1, .. }
}

test "a wrong row is refused, with its line" {
  row = each(
    "bo",
    "bo,A",
    ",A,B",
    "bo,A,A",
    "bo,A,B,C",
    "bo,A,B,,D",
    "bo,,,C,D",
    "bo,A,B,B,C",
    "bo,A,B,C,D,E",
    "bo,\"A,B",
  )
  expect parse("{header}ana,A,B\n{row}\n") fails InvalidFile { line: 3, .. }
  expect parse("student,from,to\nbo,A,B,C,D\n") fails InvalidFile { line: 2, .. }
}

test "a student can't ask both to join and to leave a section" {
  expect parse("{header}ana,A,B\nbo,B,A\nana,B,C\n") fails InvalidFile {
    line: 4,
    problem: "ana asks both to leave B and to join it",
  }
}

test "a student with half of a pair, or with both sections or neither, is stranded" {
  roster = school([
    "L1 9 mon9-10 ana cy",
    "L2 9 tue9-10 bo",
    "W1 9 wed9-10 ana dee",
    "W2 9 thu9-10 bo cy dee",
  ])
  requests =
    wishes(["ana L1 L2 W1 W2", "bo L1 L2 W1 W2", "cy L1 L2 W1 W2", "dee W1 W2", "ed W1 W2"])
  expect requests.map(request => request.standing(roster))
    == [:original, :moved, :stranded, :stranded, :stranded]
}
