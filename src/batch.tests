import ./samples { school, wishes }

const sections: List<Str> = [
  "A 1 mon9-10 ana", "B 1 mon10-11 bo", "C 1 mon11-12 cy", "D 1 mon12-13 di", "V 1 mon13-14",
  "L1 1 tue9-10 ed", "L2 1 tue10-11", "W1 1 tue11-12 ed", "W2 1 tue12-13",
]

// Writes each swap as its students with the sections that they join.
fn planned(rows: [Str], limit: Limit, policy: Policy = :row_order) -> List<Text> {
  plan(school(sections), wishes(rows), policy, Quota(limit)).swaps.map(swap => {
    swap.moves().map(move => "{move.student}>{move.to}").join(" ")
  })
}

test "a swap that would pass the limit isn't split, and no later one goes ahead of it" {
  rows: [Str] = ["cy C V", "ana A B", "bo B A", "ed L1 L2"]
  expect planned(rows, 1) == ["cy>V"] and planned(rows, 2) == ["cy>V"]
  expect planned(rows, 3) == ["cy>V", "ana>B bo>A"]
  expect planned(rows, 4) == ["cy>V", "ana>B bo>A", "ed>L2"]
  expect planned(rows[1..], 1).is_empty()
}

test "a student counts once, and nothing more is done once the limit is reached" {
  rows: [Str] = ["ed L1 L2", "ed W1 W2", "ana A V", "bo B A"]
  expect planned(rows, 2) == ["ed>L2", "ed>W2", "ana>V"]
  expect planned(rows, 1) == ["ed>L2"]
  expect planned(["ed L1 L2 W1 W2", "ana A V"], 1) == ["ed>L2 ed>W2"]
}
