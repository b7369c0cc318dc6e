import ./model
import ./plans { planned }
import ./samples { school, three_full, wishes }
import ./worlds

test "the search finds a chain that ends at a vacancy, and a circle" {
  expect planned(three_full + ["D 1 thu9-12"], ["ana A B", "cy C D", "bo B C"])
    == ["ana>B bo>C cy>D"]
  expect planned(three_full, ["ana A B", "cy C A", "bo B C"]) == ["ana>B bo>C cy>A"]
}

test "a chain that ends at a full section isn't started, even if that has an extra place" {
  expect planned(["A 1 mon9-12 ana", "B 1 tue9-12 bo", "C 1+ wed9-12 cy"], ["ana A B", "bo B C"])
    .is_empty()
}

test "the earlier row gets the last place, and a student's first choice is tried first" {
  sections = three_full + ["D 1 thu9-12", "E 1 fri9-12"]
  expect planned(sections, ["bo B D", "ana A D"]) == ["bo>D"]
  expect planned(sections, ["ana A D", "ana A E"]) == ["ana>D"]
  expect planned(sections, ["bo B D", "ana A D", "ana A E"]) == ["bo>D", "ana>E"]
}

test "a row that had to wait for a later one still comes before the rest" {
  // Nobody can count on ana's place until she has left it, since she couldn't go back.
  sections = three_full + ["D 1 thu9-12"]
  expect planned(sections + ["X 1 mon11-13 ana"], ["bo B A", "ana A D", "cy C A"])
    == ["ana>D", "bo>A"]

  // Bo's clash is cleared by his other row.
  expect planned(sections + ["X 1 thu11-13 bo", "Y 1 fri9-12"], ["bo B D", "bo X Y", "cy C D"])
    == ["bo>Y", "bo>D"]

  // Once ana has a clash no longer, bo can count on her place.
  expect planned(three_full + ["X 1 mon11-13 ana", "Y 1 fri9-12"], [
    "bo B A", "ana X Y", "cy C A", "ana A B", "ana A C",
  ]) == ["ana>Y", "bo>A ana>B"]

  // And she gets her own turn again, in a circle.
  expect planned(three_full + ["X 1 mon11-13 ana", "Y 1 fri9-12"], ["ana A B", "ana X Y", "bo B A"])
    == ["ana>Y", "ana>B bo>A"]

  // A can be joined once it's down to its capacity.
  expect planned(
    ["A 1 mon9-12 ana dee", "B 1 tue9-12 bo", "C 1 wed9-12 cy", "D 2 thu9-12"],
    ["bo B A", "ana A D", "cy C D", "dee A D"],
  ) == ["ana>D", "bo>A dee>D"]
}

test "of two students who could make room, the one with the earlier row moves" {
  sections: [Str] = ["A 1 mon9-12 ana", "B 2 tue9-12 bo cy"]
  expect planned(sections, ["ana A B", "cy B A", "bo B A"]) == ["ana>B cy>A"]
}

test "the shortest way is taken" {
  sections: [Str] = [
    "A 1 mon9-12 ana", "B 1 tue9-12 bo", "C 1 wed9-12 cy", "D 1 thu9-12 dee", "E 1 fri9-12 ed",
  ]
  ways: List<Str> = each(["bo B C", "bo B D"], ["bo B D", "bo B C"])
  expect planned(sections, ["ana A B"] + ways + ["cy C A", "dee D E", "ed E A"])
    == ["ana>B bo>C cy>A"]
  expect planned(three_full, ["ana A B", "bo B C", "cy C A", "bo B A"]) == ["ana>B bo>A"]
}

// Bo or cy could make room in B, but bo is needed further on, and has one request in a swap.
test "a student with two rows doesn't hide a circle" {
  sections: [Str] = ["A 1 mon9-12 ana", "B 2 tue9-12 bo cy", "C 1 wed9-12 dee", "D 1 thu9-12 bo"]
  rows: [Str] = ["ana A B", "ed E D", "bo B C", "cy B C", "dee C D", "bo D A", "bo D E"]
  expect planned(sections + ["E 1 fri9-12 ed"], rows) == ["ana>B cy>C dee>D bo>A"]
}

// Cy's and dee's pairs lead nowhere, and use up the search for ana and for bo. Their last rows then
// take those pairs off the market, without opening a place that ana or bo waits for.
test "a row whose search gave up gets its swap once there's less to search" {
  run_as_written()
  var sections: List<Text> = [
    "A 2 mon9-12 ana cy",
    "B 2 tue9-12 bo dee",
    "X 2 wed9-12 cy dee",
    "Y 2 thu9-12",
    "V 2 wed13-15 ana bo",
    "W 2 thu13-15",
  ]
  var rows = List<Text>()
  side = search.max_groups.isqrt() + 1
  for first in 0..side {
    sections += ["D{first} 0 fri9-12", "E{first} 0 sat9-12"]
    for second in 0..side {
      rows += ["cy A D{first} X E{second}", "dee B D{first} X E{second}"]
    }
  }

  rows += ["ana A B V W", "bo B A V W", "cy X Y", "dee X Y"]
  expect planned(sections.map(it => it[..]), rows.map(it => it[..]))
    == ["cy>Y", "dee>Y", "ana>B ana>W bo>A bo>W"]
}

test "a clash breaks a circle, unless another swap clears it" {
  sections = three_full + ["X 1 tue11-13 ana", "Y 1 fri9-12"]
  expect planned(sections, ["ana A B", "bo B A"]).is_empty()
  expect planned(sections, ["ana A B", "bo B A", "ana X Y"]) == ["ana>Y", "ana>B bo>A"]
}

test "a pair is granted only when both of its places can be freed" {
  sections = ["L1 1 mon9-10 ana", "L2 1 tue9-10 bo", "W1 1 wed9-12 ana", "W2 1 thu9-12 cy"]
  expect planned(sections, ["ana L1 L2 W1 W2", "bo L2 L1"]).is_empty()
  expect planned(sections, ["ana L1 L2 W1 W2", "bo L2 L1", "cy W2 W1"])
    == ["ana>L2 ana>W2 bo>L1 cy>W1"]
}

test "nobody joins a section that's over its capacity, or leaves one with no way back" {
  roster = school(["A 1 mon9-12 ana bo", "B 2 tue9-12 cy", "C 1 mon9-12"])
  expect wishes(["cy B A", "ana A C", "ana A B"]).map(request => hindrance(roster, request))
    == [:over_capacity("A"), :no_way_back("A"), none]
}

test "a request has to lead from a section that the student is in to one that they aren't" {
  roster = school(["A 9 mon9-12 ana bo", "B 9 tue9-12 bo"])
  expect wishes(["ana Z A", "bo A B", "cy A B"]).map(request => hindrance(roster, request))
    == [:no_such_section("Z"), :already_enrolled("B"), :not_enrolled("A")]
}

test "a student whose timetable already clashes can leave by a chain, but not by a circle" {
  sections = three_full + ["X 1 mon11-13 ana", "D 1 thu9-12"]
  expect planned(sections, ["ana A B", "bo B A"]).is_empty()
  expect planned(sections, ["cy C A", "ana A B", "bo B D"]) == ["ana>B bo>D", "cy>A"]
}

test "a swap has one drop at most that can't be undone" {
  // Bo's pair frees the place that ana needs, and each of them leaves a section for good.
  others: List<Str> = ["B 1 tue9-12 bo", "C 1 wed9-12", "Y 1 fri9-12"]
  anas: List<Str> = each(["A 0 mon9-12 ana"], ["A 1 mon9-12 ana", "P 1 mon11-13 ana"])
  bos: List<Str> = each(["X 0 thu9-12 bo"], ["X 1 thu9-12 bo", "Q 1 thu11-13 bo"])
  rows: [Str] = ["ana A B", "bo B C X Y"]
  expect planned(others + anas + bos, rows) == ["bo>C bo>Y", "ana>B"]
  expect planned(others + anas + ["X 1 thu9-12 bo"], rows) == ["ana>B bo>C bo>Y"]
  expect planned(others + ["A 1 mon9-12 ana"] + bos, rows) == ["ana>B bo>C bo>Y"]
}

test "a pair can't leave both of its sections for good" {
  roster = school(["L1 0 mon9-10 ana", "L2 1 tue9-10", "W1 0 wed9-12 ana", "W2 1 thu9-12"])
  expect hindrance(roster, wishes(["ana L1 L2 W1 W2"])[0]) == :no_way_back("L1")
}

test "a planned swap is outdated once it needs a final drop before its last step" {
  sections = ["B 1 tue9-12 bo", "C 1 wed9-12", "X 0 thu9-12 bo", "Y 1 fri9-12"]
  swap = Swap { requests: wishes(["ana A B", "bo B C X Y"]) }
  expect swap.outdated_request(school(sections + ["A 1 mon9-12 ana"])) is none
  expect swap.outdated_request(school(sections + ["A 1 mon9-12 ana zed"]))?.student == "bo"

  // Ana has come to clash in A, so cy can have a vacancy there, but not her place.
  others = ["B 1 tue9-12", "C 1 wed9-12 cy", "P 1 mon11-13 ana"]
  chain = Swap { requests: wishes(["cy C A", "ana A B"]) }
  expect chain.outdated_request(school(others + ["A 2 mon9-12 ana"])) is none
  expect chain.outdated_request(school(others + ["A 1 mon9-12 ana"]))?.student == "ana"
}

// Few schools have two such drops to choose from, so this tries several for each seed.
test "every drop can be undone, except for a swap's last step" (seed: u32) {
  world = worlds.random_world(seed +% u32(each(0..10)), has_pairs: true, is_crowded: true)
  var roster = copy world.roster
  for swap in plan(world.roster, world.wishes) {
    before = copy roster
    steps = ordering.rehearse(edit roster, swap.moves())
    for step in steps[..steps.size - 1] {
      expect step.action is :add
        or model.could_return_within_capacity(before, step.student, step.section)
    }
  }
}

test "every swap can be carried out, and moves all of its students" (seed: u32, is_crowded: Bool) {
  world = worlds.random_world(seed, has_pairs: true, is_crowded)
  var roster = copy world.roster
  for swap in plan(world.roster, world.wishes) {
    expect swap.requests.all(request => request.standing(roster) is :original)
    expect swap.outdated_request(roster) is none
    before = copy roster
    _ = ordering.rehearse(edit roster, swap.moves())
    expect swap.requests.all(request => request.standing(roster) is :moved)
    expect model.is_sound_change(before, roster)
  }

  expect plan(roster, world.wishes).is_empty()
}

// The model tries every set of the requests.
fn expect_earliest_rows_are_served(world: worlds.World) {
  var roster = copy world.roster
  for swap in plan(world.roster, world.wishes) {
    expect model.earliest_grantable(roster, world.wishes) == swap.requests[0]
    _ = ordering.rehearse(edit roster, swap.moves())
  }

  expect model.earliest_grantable(roster, world.wishes) is none
}

test "each swap is for the earliest row that can have one, and none is missed" (
  seed: u32,
  has_pairs: Bool,
  is_crowded: Bool,
) {
  expect_earliest_rows_are_served(worlds.random_world(seed, has_pairs, is_crowded))
}

test "no earlier row's swap is missed where a student's rows lie on one circle" (
  seed: u32,
  has_pairs: Bool,
) {
  expect_earliest_rows_are_served(worlds.tangled_world(seed, has_pairs))
}
