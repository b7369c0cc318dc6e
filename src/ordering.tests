import ./samples { school, steps, wishes }

fn moves_of(rows: [Str]) -> List<Move> { wishes(rows).flat_map(request => request.moves()) }

fn expect_order(sections: [Str], rows: [Str], expected: Str) {
  var roster = school(sections)
  expect first_obstacle(roster, moves_of(rows)) is none
  expect rehearse(edit roster, moves_of(rows)) == steps(expected)
}

test "a chain starts at its vacancy, and borrows no extra place" {
  expect_order(
    ["A 1+ mon9-12 ana", "B 1+ tue9-12 bo", "C 1+ wed9-12"],
    ["ana A B", "bo B C"],
    "bo+C bo-B ana+B ana-A",
  )
}

test "a circle borrows an extra place, so that nobody is ever without one" {
  expect_order(
    ["A 1 mon9-12 ana", "B 1 tue9-12 bo", "C 1+ wed9-12 cy"],
    ["ana A B", "bo B C", "cy C A"],
    "bo+C bo-B ana+B ana-A cy+A cy-C",
  )
}

test "with no extra place, one student of a circle steps out first" {
  expect_order(
    ["A 1 mon9-12 ana", "B 1 tue9-12 bo"],
    ["ana A B", "bo B A"],
    "ana-A bo+A bo-B ana+B",
  )
}

test "between sections at the same hour, the drop comes just before its add" {
  expect_order(
    ["A 1 mon9-12 ana", "B 1 mon9-12 bo", "C 1 mon9-12"],
    ["ana A B", "bo B C"],
    "bo-B bo+C ana-A ana+B",
  )
  expect_order(
    ["A 1+ mon9-12 ana", "B 1 mon9-12 bo"],
    ["ana A B", "bo B A"],
    "bo-B bo+A ana-A ana+B",
  )
}

test "the extra place goes to a student who needn't drop first" {
  expect_order(
    ["A 1 mon9-12 ana", "B 1+ mon9-12 bo", "C 1+ wed9-12 cy"],
    ["ana A B", "bo B C", "cy C A"],
    "bo+C bo-B ana-A ana+B cy+A cy-C",
  )
}

test "a pair's new lecture may be at the hour of its old workshop" {
  expect_order(
    ["L1 1 mon9-10 ana", "L2 1 tue9-10", "W1 1 tue9-12 ana", "W2 1 wed9-12"],
    ["ana L1 L2 W1 W2"],
    "ana+W2 ana-W1 ana+L2 ana-L1",
  )
}

test "a section that's over its capacity is left last" {
  expect_order(
    ["L1 1 mon9-10 ana bo", "L2 1 tue9-10", "W1 1 wed9-12 ana", "W2 1 thu9-12"],
    ["ana L1 L2 W1 W2"],
    "ana+L2 ana+W2 ana-W1 ana-L1",
  )
}

test "moves that can't all be kept have an obstacle" {
  roster = school(["A 2 mon9-12 ana bo", "B 1+ tue9-12", "C 9 tue11-13 cy", "D 9 fri9-12 ana cy"])
  expect first_obstacle(roster, moves_of(["ana A B", "bo A B"])) == (1, :full("B"))
  expect first_obstacle(roster, moves_of(["ana A Z"])) == (0, :no_such_section("Z"))
  expect first_obstacle(roster, moves_of(["cy D B"])) == (0, :clash("B", "C"))
  expect first_obstacle(roster, moves_of(["ana A B D C"])) == (0, :clash("B", "C"))
}
