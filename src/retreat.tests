import random
import ./journal { Entry }
import ./model
import ./samples { school, trade, wishes }
import ./take_up { TakeUp }
import ./worlds

// `sections` shows the swap partly made.
fn expect_retreat(
  sections: [Str],
  rows: [Str],
  failed: Str,
  expected: Str,
  terms: Terms = Terms {},
) {
  var roster = school(sections)
  moves = best_moves(roster, Swap { requests: wishes(rows) }, Set.of(samples.steps(failed)), terms)
  expect ordering.rehearse(edit roster, moves) == samples.steps(expected)
}

test "a chain is walked back from where it broke" {
  expect_retreat(
    ["A 1 mon9-12 ana", "B 1 tue9-12", "C 1 wed9-12 bo", "D 1 thu9-12 cy"],
    ["ana A B", "bo B C", "cy C D"],
    failed: "ana+B",
    expected: "bo+B bo-C cy+C cy-D",
  )
}

test "nobody gives up a new place when the old one has been taken" {
  expect_retreat(["A 1 mon9-12 bo", "B 1 mon9-12 zed"], trade, failed: "ana+B", expected: "")
}

test "a student who can't go back goes on, if there's room" {
  expect_retreat(
    ["A 1 mon9-12 bo", "B 1 tue9-12 bo"],
    trade,
    failed: "bo-A",
    expected: "bo-B ana+B",
  )
}

test "a step that was given up doesn't stand in the way once it has been taken after all" {
  expect_retreat(
    ["A 1 mon9-12 ana", "B 1 tue9-12 ana"],
    ["ana A B"],
    failed: "ana+A",
    expected: "ana-B",
  )
}

test "a place goes to the student who had it before" {
  expect_retreat(
    ["A 1 mon9-12 zed", "B 1 tue9-12", "C 1 wed9-12"],
    ["ana A B", "bo B C"],
    failed: "bo+C",
    expected: "bo+B",
  )
}

const circle: List<Str> = ["ana A B", "bo B C", "cy C A"]

test "a circle that can't be walked back is finished, rather than strand a student" {
  sections: [Str] = ["A 1 mon9-12 cy", "B 1 tue9-12 bo", "C 1 wed9-12"]
  expect_retreat(sections, circle, failed: "cy+C", expected: "bo+C bo-B ana+B")
}

test "a circle that can't be walked back is finished, rather than keep an extra place" {
  sections: [Str] = ["A 1 mon9-12", "B 1 tue9-12 ana", "C 1+ wed9-12 cy bo"]
  expect_retreat(sections, circle, failed: "ana+A", expected: "cy+A cy-C")
}

test "a pair whose lecture can't be undone is completed" {
  expect_retreat(
    ["L1 1 mon9-10 zed", "L2 1 tue9-10 ana", "W1 1 wed9-12 ana", "W2 1 thu9-12"],
    ["ana L1 L2 W1 W2"],
    failed: "",
    expected: "ana+W2 ana-W1",
  )
}

test "a student who has lost both workshops still gets the old lecture back" {
  expect_retreat(
    ["L1 1 mon9-10", "L2 1 tue9-10", "W1 1 wed9-12 zed", "W2 1 thu9-12 yan"],
    ["ana L1 L2 W1 W2"],
    failed: "",
    expected: "ana+L1",
  )
}

test "once a student is refused both ways, those who have moved are left where they are" {
  sections: [Str] = ["A 1 mon9-12", "B 1 mon9-12", "C 1 mon9-12 bo"]
  expect_retreat(sections, ["ana A B", "bo B C"], failed: "ana+B ana+A", expected: "")
}

fn expect_every_failure_is_undone(seed: u32, is_crowded: Bool = false) {
  world = worlds.random_world(seed, has_pairs: true, is_crowded)
  var roster = copy world.roster
  for swap in planner.plan(world.roster, world.wishes) {
    before = copy roster
    while ordering.next_step(roster, swap.moves()) is some(next) {
      var undone = copy roster
      steps = ordering.rehearse(edit undone, best_moves(roster, swap, Set.of([next])))
      expect undone == before and not steps.has(next)
      roster.apply(next)
    }
  }
}

test "whichever step of a swap fails, everyone gets back" (seed: u32, is_crowded: Bool) {
  expect_every_failure_is_undone(seed, is_crowded)
}

test "students whose timetables already clash get back, whichever step fails" {
  expect_every_failure_is_undone(each(1164648637, 39338989))
}

// Whether a student is stranded, and whether a section has been left with an extra student.
fn harm(before: Roster, swap: Swap, after: Roster) -> (Bool, Bool) {
  (
    swap.requests.any(it => not model.is_placed(before, swap.requests, after, it.student)),
    after.sections.any((id, section) => {
      section.students.size > max(section.capacity, before.sections[id].students.size)
    }),
  )
}

// Tries each end of each request, and returns the sound rosters that need no step of `failed`.
fn whole_endings(roster: Roster, swap: Swap, failed: Set<Step>) -> List<Roster> {
  var endings: List<Roster> = [roster]
  for request in swap.requests {
    ends = [request.moves(), request.moves().map(move => move.reversed())]
    endings = endings.flat_map(so_far => ends.filter_map(moves => forced(so_far, moves, failed)))
  }

  endings.filter(after => model.is_sound_change(roster, after))
}

fn forced(take roster: Roster, moves: [Move], failed: Set<Step>) -> Roster? {
  for move in moves {
    if roster.sections[move.to].students.add(move.student) and failed.has(move.add()) {
      return none
    }

    if roster.sections[move.from].students.swap_remove(move.student) and failed.has(move.drop()) {
      return none
    }
  }

  roster
}

// Has some steps refused and some places taken from outside, with the swap as far on as `roster`.
fn expect_no_needless_harm(edit rng: random.Rng, before: Roster, swap: Swap, take roster: Roster) {
  var failed = Set<Step>()
  for move in swap.moves() + swap.moves().map(move => move.reversed()) {
    for refused in [move.add(), move.drop()] {
      if rng.below(8) == 0 { failed.add(refused) }
    }

    if roster.has_vacancy(move.to) and rng.below(8) == 0 {
      roster.sections[move.to].students.add("zed")
    }
  }

  var after = copy roster
  steps = ordering.rehearse(edit after, best_moves(roster, swap, failed))
  expect not steps.any(it => failed.has(it))
  for ending in whole_endings(roster, swap, failed) {
    expect harm(before, swap, after) <= harm(before, swap, ending)
  }
}

test "whatever has failed, staff are only needed if every choice of who goes on would need them" (
  seed: u32,
  is_crowded: Bool,
) {
  world = worlds.random_world(seed, has_pairs: true, is_crowded)
  var roster = copy world.roster, rng = random.new(seed +% 1)
  for swap in planner.plan(world.roster, world.wishes) {
    before = copy roster
    while ordering.next_step(roster, swap.moves()) is some(next) {
      for _ in 0..5 { expect_no_needless_harm(edit rng, before, swap, roster) }
      roster.apply(next)
    }
  }
}

// ## Swaps that an earlier run left unfinished

// The terms that a take-up sets on finding this school.
fn take_up_terms(sections: [Str], rows: [Str]) -> Terms {
  (roster, swap) = (school(sections), Swap { requests: wishes(rows) })
  var take_up = TakeUp(Entry("registrar", swap, roster), [], roster)
  take_up.observe(swap, roster)
  take_up.terms
}

test "a student who is found moved stays there, and the others go back if they can" {
  sections: [Str] = ["A 1 mon9-12 ana", "B 1 tue9-12 ana", "C 1 wed9-12 bo"]
  rows: [Str] = ["ana A B", "bo B C"]
  terms = take_up_terms(sections, rows)
  expect_retreat(sections, rows, failed: "", expected: "ana-B", terms)
}

test "any number of others go on, rather than a student who is found moved go back" {
  sections: [Str] = ["A 1 mon9-12 dee", "B 1 tue9-12 bo", "C 1 wed9-12 cy", "D 1 thu9-12"]
  rows: [Str] = ["ana A B", "bo B C", "cy C D", "dee D A"]
  terms = take_up_terms(sections, rows)
  expect_retreat(sections, rows, failed: "", expected: "cy+D cy-C bo+C bo-B ana+B", terms)

  // Now only going back helps ana.
  expect_retreat(sections, rows, failed: "bo+C", expected: "dee+D dee-A ana+A", terms)

  // And now nothing does.
  expect_retreat(sections, rows, failed: "bo+C ana+A", expected: "", terms)
}
