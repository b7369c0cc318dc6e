import ./model
import ./plans { headcount, planned, rows_of }
import ./samples { school, three_full, wishes }
import ./worlds { World }

test "a chain that needs the place of a later row's student is one swap with it" {
  expect planned(three_full + ["V 1 thu9-12"], ["ana A V", "cy C B", "bo B V"], :most(0))
    == ["cy>B bo>V"]
}

test "two circles through one section are two swaps" {
  sections: [Str] = ["A 1 mon9-12 ana", "B 2 tue9-12 bo dee", "C 1 wed9-12 cy"]
  expect planned(sections, ["ana A B", "bo B C", "cy C B", "dee B A"], :most(0))
    == ["ana>B dee>A", "bo>C cy>B"]
}

test "rows that can't be granted don't spoil the others' plan" {
  sections = three_full + ["V 1 thu9-12", "X 0 fri9-12 zed"]
  rows: [Str] = ["ana A V", "bo B X", "bo B Z", "dee Z V", "ed A V", "bo B V", "cy C B"]
  expect planned(sections, rows, :most(0)) == ["bo>V", "cy>B"]
}

test "row order is kept where a pair opens the way for more students" {
  sections = three_full + ["V 1 thu9-12", "L1 1 fri9-10 bo", "L2 1 fri9-10"]
  expect planned(sections, ["bo B V L1 L2", "ana A V", "cy C B"], :most(0))
    == ["bo>V bo>L2", "cy>B"]
}

test "a student who gets three changes counts once" {
  sections = three_full + ["V 1 thu9-12", "L1 1 fri9-10 ana", "L2 1 fri9-10", "W 1 sat9-12 ana"]
  rows: [Str] = ["ana A V", "ana L1 A2", "ana W L2", "bo B V", "cy C B"]
  both = plan(school(sections + ["A2 1 sun9-12"]), wishes(rows), :most(0))
  expect (students_moved(both.swaps), students_moved(both.row_order)) == (3, 1)
}

// Ana's pair frees A, which either bo or cy can have. Only cy's move makes room for dee.
test "a plain student who's left over doesn't take a place from two others" {
  sections =
    three_full + ["D 1 thu9-12 dee", "V 1 fri9-12", "L1 3 sat9-10 ana cy dee", "L2 3 sat9-10"]
  expect planned(sections, ["ana A V L1 L2", "bo B A", "cy C A L1 L2", "dee D C L1 L2"], :most(0))
    == ["ana>V ana>L2", "cy>A cy>L2", "dee>C dee>L2"]
}

test "a place that students with pairs free goes to a plain student who's left over" {
  sections = three_full + [
    "D 1 thu9-12 dee",
    "E 1 sun9-12 ed",
    "V 1 fri9-12",
    "L1 3 sat9-10 ana cy dee",
    "L2 3 sat9-10",
  ]
  expect planned(
    sections,
    ["ana A V L1 L2", "bo B A", "cy C A L1 L2", "dee D C L1 L2", "ed E D"],
    :most(0),
  ) == ["ana>V ana>L2", "cy>A cy>L2", "dee>C dee>L2", "ed>D"]
}

test "a protected row is granted, and the row after it isn't protected" {
  sections = three_full + ["V 1 thu9-12"]
  rows: [Str] = ["dee Z V", "ana A V", "bo B V", "cy C B"]
  expect planned(sections, rows, :most(2)) == ["bo>V", "cy>B"]
  expect planned(sections, rows, :most(3)) == ["ana>V"]
}

test "a protected student may get an earlier choice than row order gives, but not a later one" {
  // Row order takes bo to A, since that makes ana's circle shorter.
  expect planned(three_full, ["ana A B", "bo B C", "bo B A", "cy C A"], :most(4))
    == ["ana>B bo>C cy>A"]
  expect planned(three_full, ["ana A B", "bo B A", "bo B C", "cy C A"], :most(4)) == ["ana>B bo>A"]
}

test "a protected pair is granted, and the plain students get the best of what's left" {
  sections = three_full + ["V 2 thu9-12", "D 1 fri9-12 dee", "L1 1 sat9-10 dee", "L2 1 sat9-10"]
  rows: [Str] = ["dee D V L1 L2", "ana A V", "bo B V", "cy C B"]
  expect planned(sections, rows, :most(0)) == ["ana>V", "bo>V", "cy>B"]
  expect planned(sections, rows, :most(2)) == ["dee>V dee>L2", "bo>V", "cy>B"]
}

// Each swap fits in its turn, and they leave nothing that could be granted.
fn expect_sound_and_complete(world: World, swaps: [Swap]) {
  var roster = copy world.roster
  for swap in swaps {
    expect swap.outdated_request(roster) is none
    after = model.after_granting(roster, swap.requests)
    expect model.is_sound_change(roster, after)
    roster = after
  }

  expect model.earliest_grantable(roster, world.wishes) is none
}

// From nothing protected to everything.
fn some_line(world: World, choice: u8) -> Int { Int(choice) % (world.wishes.size + 3) }

fn promised_rows(world: World, protected_line: Int) -> List<Request> {
  rows_of(planner.plan(world.roster, world.wishes)).filter(it => it.line <= protected_line)
}

test "plain students get the best plan, in simple swaps that go by their earliest rows" (
  seed: u32,
  line: u8,
) {
  world = worlds.studio_world(seed)
  protected_line = each(0, some_line(world, line))
  swaps = plan(world.roster, world.wishes, :most(protected_line)).swaps
  expect rows_of(swaps) == model.best_plain_rows(world, promised_rows(world, protected_line))
  expect_sound_and_complete(world, swaps)

  expect swaps.map(swap => rows_of([swap])[0].line).is_sorted()
  for moves in swaps.map(swap => swap.moves()) {
    expect Set.of(moves.map(it => it.from)).size == moves.size
    expect Set.of(moves.map(it => it.to)).size == moves.size
  }
}

test "in any school, --most keeps its promises and moves as many as either simpler plan" (
  seed: u32,
  kind: u8,
  line: u8,
) {
  world = worlds.mixed_world(seed, kind)
  protected_line = each(0, some_line(world, line))
  swaps = plan(world.roster, world.wishes, :most(protected_line)).swaps
  expect_sound_and_complete(world, swaps)
  promised = promised_rows(world, protected_line)
  expect model.honors(rows_of(swaps), promised)
  moved = headcount(rows_of(swaps))
  expect moved >= headcount(rows_of(planner.plan(world.roster, world.wishes)))

  // The best plan for the plain students and then row order, however those words are taken.
  promised_to_plain = promised.filter(it => model.is_plain(world, it.student))
  for opening in [model.best_plain_rows(world), model.best_plain_rows(world, promised_to_plain)] {
    after = model.after_granting(world.roster, opening)
    for rest in [world.wishes, world.wishes.filter(it => not model.is_plain(world, it.student))] {
      rows = opening + rows_of(planner.plan(after, rest))
      expect moved >= headcount(rows) or not model.honors(rows, promised)
    }
  }
}
