import ./model
import ./plans { headcount, planned, rows_of }
import ./samples { school, small_school, trade_or_circle, wishes }
import ./worlds { World }

test "a swap that would pass the limit isn't split, and no later one goes ahead of it" {
  rows: [Str] = ["cy C V", "ana A B", "bo B A", "ed L1 L2"]
  expect planned(small_school, rows, limit: 1) == ["cy>V"]
    and planned(small_school, rows, limit: 2) == ["cy>V"]
  expect planned(small_school, rows, limit: 3) == ["cy>V", "ana>B bo>A"]
  expect planned(small_school, rows, limit: 4) == ["cy>V", "ana>B bo>A", "ed>L2"]
  expect planned(small_school, rows[1..], limit: 1).is_empty()
}

test "a student counts once, and nothing more is done once the limit is reached" {
  rows: [Str] = ["ed L1 L2", "ed W1 W2", "ana A V", "bo B A"]
  expect planned(small_school, rows, limit: 2) == ["ed>L2", "ed>W2", "ana>V"]
  expect planned(small_school, rows, limit: 1) == ["ed>L2"]
  expect planned(small_school, ["ed L1 L2 W1 W2", "ana A V"], limit: 1) == ["ed>L2 ed>W2"]
}

test "--most gives way to row order where the limit would have it move fewer" {
  rows = trade_or_circle
  expect planned(small_school, rows, :most(0), limit: 1).is_empty()
  expect planned(small_school, rows, :most(0), limit: 2) == ["ana>B bo>A"]
  expect planned(small_school, rows, :most(0), limit: 3) == ["ana>B bo>C cy>A"]
}

test "--most gives way to row order where the limit would cut off a protected student" {
  rows: [Str] = ["ed L1 L2 W1 W2", "ana A V"]
  expect planned(small_school, rows, :most(0), limit: 1) == ["ana>V"]
  expect planned(small_school, rows, :most(2), limit: 1) == ["ed>L2 ed>W2"]
}

// The --most plan begins with flo. Row order would then give her place to dee, and none to cy.
test "--most gives way to row order where the next run would no longer protect a row" {
  roster = school([
    "P 2 mon9-10 bo cy",
    "Q 2 mon10-11 dee ed",
    "R 1 mon11-12 flo",
    "V 1 mon12-13",
    "W 1 mon13-14",
    "L1 1 tue9-10 bo",
    "L2 1 tue10-11",
  ])
  rows = wishes(["bo P Q", "flo R V", "dee Q R", "cy P R", "dee Q P", "ed Q W", "bo L1 L2"])
  expect rows_of(plan(roster, rows, :most(0), Quota(1)).swaps) == [rows[1]]
  protected = plan(roster, rows, :most(5), Quota(1))
  expect protected.whole.swaps[0].requests == [rows[1]] and protected.swaps.is_empty()
}

// The rule in plain words: go through the swaps, stop at so many students, and never move more.
fn up_to(limit: Int, swaps: [Swap]) -> List<Swap> {
  var taken = List<Swap>()
  for swap in swaps {
    if headcount(rows_of(taken)) == limit or headcount(rows_of(taken + [swap])) > limit { break }
    taken.push(swap)
  }

  taken
}

fn promises(swaps: [Swap], protected_line: Int) -> List<Request> {
  rows_of(swaps).filter(request => request.line <= protected_line)
}

fn some_world(seed: u32, kind: u8) -> World {
  if kind % 3 == 0 { worlds.studio_world(seed) } else { worlds.mixed_world(seed, kind / 3) }
}

test "in any school, a limit keeps the start of the plan, unless row order's would be better" (
  seed: u32,
  kind: u8,
  line: u8,
) {
  world = some_world(seed, kind)
  (limit, protected_line) = (Limit(each(1..=6)), each(0, Int(line) % (world.wishes.size + 3)))
  all_in_order = planner.plan(world.roster, world.wishes)
  row_order = up_to(limit, all_in_order)
  expect plan(world.roster, world.wishes, :row_order, Quota(limit)).swaps == row_order

  start = up_to(limit, most.plan(world.roster, world.wishes, :most(protected_line)).swaps)
  next_run = planner.plan(model.after_granting(world.roster, rows_of(start)), world.wishes)
  is_as_good = headcount(rows_of(start)) >= headcount(rows_of(row_order))
    and model.honors(rows_of(start), promises(row_order, protected_line))
    and model.honors(rows_of(start + next_run), promises(all_in_order, protected_line))
  limited = plan(world.roster, world.wishes, :most(protected_line), Quota(limit))
  expect limited.swaps == if is_as_good { start } else { row_order }
  expect limited.row_order == row_order
}

test "in any school, runs with a limit end up granting each protected row" (
  seed: u32,
  kind: u8,
  line: u8,
) {
  world = some_world(seed, kind)
  (step, protected_line) = (each(1..=3), Int(line) % (world.wishes.size + 3))
  var granted = List<Request>(), limit = step
  loop {
    roster = model.after_granting(world.roster, granted)
    limited = plan(roster, world.wishes, :most(protected_line), Quota(Limit(limit)))
    if limited.whole.swaps.is_empty() { break }
    granted.append(rows_of(limited.swaps))
    limit = if limited.swaps.is_empty() { limit + 1 } else { step }
  }

  expect model.honors(granted, promises(planner.plan(world.roster, world.wishes), protected_line))
}
