// The spec's rules, whatever goes wrong. The fake server also checks each add for size and clashes.
import random
import server/scenarios { Peers, run_command, set_peer, start_command, wait }
import ../audit
import ../fake_registrar { FakeRegistrar }
import ../main { with_school, with_world }
import ../requests { Request }
import ../roster { Roster }
import ../samples { school }
import ../worlds
import ./helpers { make_trouble, some_options }

with scenarios, Peers = FakeRegistrar()

fn expect_fair_ending(before: Roster, wishes: [Request], report: Str) {
  audit.expect_fair_ending(before, wishes, Peers.current(), Peers.lent_places(), report)
}

table Story | sections: Str                                | rows: Str {
  chain     | "A 1 mon9-12 ana;B 1 mon9-12 bo;C 1 wed9-12" | "ana A B;bo B C"
  circle    | "A 1 mon9-12 ana;B 1 tue9-12 bo"             | "ana A B;bo B A"
  borrowing | "A 1 mon9-12 ana;B 1+ tue9-12 bo"            | "ana A B;bo B A"
  pair      | "A 1 mon9-10 ana;B 1 tue9-10;C 1 wed9-12 ana;D 1 wed9-12 bo" | "ana A B C D;bo D C"
}

test "after crashes, disk faults and lost or late calls, a second run grants everything" {
  set_time_limit(300s)
  story = each(Story.all)
  (before, rows) = (school(story.sections.split(';').list()), story.rows.split(';').list())
  with_school(before, rows, () => {
    first = simulate(() => run_command("run in.csv"))
    if first.exit_code == 0 or first.stdout.contains("Needs staff help") {
      expect_fair_ending(before, samples.wishes(rows), first.stdout)
      audit.expect_true_report(before, samples.wishes(rows), Peers.current(), first.stdout)
    }

    expect run_command("run in.csv").exit_code == 0
    wait(1m)
    after = Peers.current()
    expect_fair_ending(before, samples.wishes(rows), "")
    expect samples.wishes(rows)
      .all(it => it.changes.all(change => after.holds(it.student, change.to)))
  })
}

test "with refusals, outsiders and a flaky server, everyone is placed or named" (
  seed: u32,
  is_flaky: Bool,
  is_crowded: Bool,
) {
  set_time_limit(300s)
  world = worlds.random_world(seed, has_pairs: true, is_crowded)
  expect_everyone_is_placed_or_named(world, seed, is_flaky, "run in.csv")
}

test "with trouble and --limit, everyone is placed or named, and the limit holds" (
  seed: u32,
  is_flaky: Bool,
  kind: u8,
  choice: u8,
) {
  set_time_limit(300s)
  (world, limit) = (worlds.mixed_world(seed, kind), 1 + Int(seed % 5))
  command = "run in.csv {some_options(choice)} --limit {limit}"
  expect_everyone_is_placed_or_named(world, seed, is_flaky, command)
  expect audit.students_changed(world.roster, world.wishes, Peers.current()) <= limit
}

test "with trouble and --most, everyone is placed or named" (seed: u32, is_flaky: Bool, kind: u8) {
  set_time_limit(300s)
  world = worlds.mixed_world(seed, kind)
  expect_everyone_is_placed_or_named(world, seed, is_flaky, "run in.csv --most --protect 2")
}

fn expect_everyone_is_placed_or_named(
  world: worlds.World,
  seed: u32,
  is_flaky: Bool,
  command: Str,
) {
  with_world(world, () => {
    make_trouble(world, seed +% 1)
    if is_flaky { set_peer("registrar", :flaky(25), optional: true) }
    run = run_command(command)
    wait(1m)

    expect_fair_ending(world.roster, world.wishes, run.stdout)
    audit.expect_true_report(world.roster, world.wishes, Peers.current(), run.stdout)
    if not is_flaky {
      audit.expect_care_after_refusals(world.roster, world.wishes, Peers.new_calls(), run.stdout)
      expect not run.stdout.contains("couldn't be checked")
      audit.expect_true_totals(world.wishes, Peers.current(), run.stdout)
    }

    if run.stdout.contains("Needs staff help") {
      expect run.exit_code == 1
    } else {
      expect run.exit_code == 0 or is_flaky and run.exit_code == 3
    }
  })
}

test "a server that's busy for three tries of each step doesn't change the report" (seed: u32) {
  set_time_limit(300s)
  world = worlds.random_world(seed, has_pairs: true)
  with_world(world, () => {
    make_trouble(world, seed +% 1, has_outsider: false)
    calm = run_command("run in.csv")

    Peers.set_roster(world.roster)
    for request in world.wishes {
      for id, _ in world.roster.sections {
        Peers.put_off("{request.student}+{id} {request.student}-{id}")
      }
    }

    expect run_command("run in.csv") == calm
  })
}

test "a run that's killed in any school is put right by the next, and both reports are true" (
  seed: u32,
  is_crowded: Bool,
) {
  set_time_limit(300s)
  world = worlds.random_world(seed, has_pairs: true, is_crowded)
  with_world(world, () => {
    make_trouble(world, seed +% 1)
    set_peer("registrar", :slow(1s))
    process = start_command("run in.csv")
    wait(2500ms + 1s * random.new(seed +% 2).below(10))

    var report = ""
    if process.exit_code() is none {
      process.signal(:kill)
      report = run_command("run in.csv").stdout
    }

    report = process.stdout() + report
    expect not report.contains("couldn't be checked")
    expect_fair_ending(world.roster, world.wishes, report)
    audit.expect_true_report(world.roster, world.wishes, Peers.current(), report)
  })
}
