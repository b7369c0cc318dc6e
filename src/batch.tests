import ./samples { school, wishes }
import ./worlds { World }

const sections: List<Str> = [
  "A 1 mon9-10 ana", "B 1 mon10-11 bo", "C 1 mon11-12 cy", "D 1 mon12-13 di", "V 1 mon13-14",
  "L1 1 tue9-10 ed", "L2 1 tue10-11", "W1 1 tue11-12 ed", "W2 1 tue12-13",
]

// Writes each swap as its students with the sections that they join.
fn planned(rows: [Str], limit: Limit, policy: Policy = :row_order) -> List<Text> {
  plan(school(sections), wishes(rows), policy, Quota(limit)).swaps.map(swap => {
    swap.moves().map(move => "{move.student}>{move.to}").join(" ")
  })
}

test "a swap that would pass the limit isn't split, and no later one goes ahead of it" {
  rows: [Str] = ["cy C V", "ana A B", "bo B A", "ed L1 L2"]
  expect planned(rows, 1) == ["cy>V"] and planned(rows, 2) == ["cy>V"]
  expect planned(rows, 3) == ["cy>V", "ana>B bo>A"]
  expect planned(rows, 4) == ["cy>V", "ana>B bo>A", "ed>L2"]
  expect planned(rows[1..], 1).is_empty()
}

test "a student counts once, and nothing more is done once the limit is reached" {
  rows: [Str] = ["ed L1 L2", "ed W1 W2", "ana A V", "bo B A"]
  expect planned(rows, 2) == ["ed>L2", "ed>W2", "ana>V"]
  expect planned(rows, 1) == ["ed>L2"]
  expect planned(["ed L1 L2 W1 W2", "ana A V"], 1) == ["ed>L2 ed>W2"]
}

test "--most gives way to row order where the limit would have it move fewer" {
  rows: [Str] = ["ana A B", "bo B A", "bo B C", "cy C A"]
  expect planned(rows, 1, :most(0)).is_empty()
  expect planned(rows, 2, :most(0)) == ["ana>B bo>A"]
  expect planned(rows, 3, :most(0)) == ["ana>B bo>C cy>A"]
}

test "--most gives way to row order where the limit would cut off a protected student" {
  rows: [Str] = ["ed L1 L2 W1 W2", "ana A V"]
  expect planned(rows, 1, :most(0)) == ["ana>V"]
  expect planned(rows, 1, :most(2)) == ["ed>L2 ed>W2"]
}

// The --most plan begins with flo. Row order would then give her place to dee, and none to cy.
test "--most gives way to row order where the next run would no longer protect a row" {
  roster = school([
    "P 2 mon9-10 bo cy",
    "Q 2 mon10-11 dee ed",
    "R 1 mon11-12 flo",
    "V 1 mon12-13",
    "W 1 mon13-14",
    "L1 1 tue9-10 bo",
    "L2 1 tue10-11",
  ])
  rows = wishes(["bo P Q", "flo R V", "dee Q R", "cy P R", "dee Q P", "ed Q W", "bo L1 L2"])
  expect rows_of(plan(roster, rows, :most(0), Quota(1)).swaps) == [rows[1]]
  protected = plan(roster, rows, :most(5), Quota(1))
  expect protected.whole.swaps[0].requests == [rows[1]] and protected.swaps.is_empty()
}

fn rows_of(swaps: [Swap]) -> List<Request> { swaps.flat_map(swap => swap.requests) }
fn headcount(swaps: [Swap]) -> Int { rows_of(swaps).group_by(request => request.student).size }

// The ticket's words: go through the swaps, stop at so many students, and never move more.
fn up_to(limit: Int, swaps: [Swap]) -> List<Swap> {
  var taken = List<Swap>()
  for swap in swaps {
    if headcount(taken) == limit or headcount(taken + [swap]) > limit { break }
    taken.push(swap)
  }

  taken
}

fn promises(swaps: [Swap], protected_line: Int) -> List<Request> {
  rows_of(swaps).filter(request => request.line <= protected_line)
}

fn some_world(seed: u32, kind: u8) -> World {
  if kind % 3 == 0 { worlds.studio_world(seed) } else { worlds.mixed_world(seed, kind / 3) }
}

test "in any school, a limit keeps the start of the plan, unless row order's would be better" (
  seed: u32,
  kind: u8,
  line: u8,
) {
  world = some_world(seed, kind)
  (limit, protected_line) = (Limit(each(1..=6)), each(0, Int(line) % (world.wishes.size + 3)))
  all_in_order = planner.plan(world.roster, world.wishes)
  row_order = up_to(limit, all_in_order)
  expect plan(world.roster, world.wishes, :row_order, Quota(limit)).swaps == row_order

  start = up_to(limit, most.plan(world.roster, world.wishes, :most(protected_line)).swaps)
  next_run = planner.plan(worlds.after_granting(world.roster, rows_of(start)), world.wishes)
  is_as_good = headcount(start) >= headcount(row_order)
    and worlds.honors(rows_of(start), promises(row_order, protected_line))
    and worlds.honors(rows_of(start + next_run), promises(all_in_order, protected_line))
  limited = plan(world.roster, world.wishes, :most(protected_line), Quota(limit))
  expect limited.swaps == if is_as_good { start } else { row_order }
  expect limited.row_order == row_order
}

test "in any school, runs with a limit end up granting each protected row" (
  seed: u32,
  kind: u8,
  line: u8,
) {
  world = some_world(seed, kind)
  (step, protected_line) = (each(1..=3), Int(line) % (world.wishes.size + 3))
  var granted = List<Request>(), limit = step
  loop {
    roster = worlds.after_granting(world.roster, granted)
    limited = plan(roster, world.wishes, :most(protected_line), Quota(Limit(limit)))
    if limited.whole.swaps.is_empty() { break }
    granted.append(rows_of(limited.swaps))
    limit = if limited.swaps.is_empty() { limit + 1 } else { step }
  }

  expect worlds.honors(granted, promises(planner.plan(world.roster, world.wishes), protected_line))
}
