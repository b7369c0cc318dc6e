// These tests run the real main against a fake registration server, on a simulated machine. This
// file sets that up and tries bad input, and end_to_end/ has a file for each other topic.
import random
import server/scenarios {
  CommandResult, Peers, run_command, set_peer, start_command, wait, write_file,
}
import ./audit
import ./fake_registrar { FakeRegistrar }
import ./requests { Request }
import ./roster { Roster }
import ./samples { requests_file, school, trade, two_full }
import ./worlds
import ./end_to_end/helpers { make_trouble, some_options }

with scenarios, Peers = FakeRegistrar()

pub fn with_school(roster: Roster, rows: [Str], story: fn()) {
  Peers.set_roster(roster)
  settings = fake_registrar.settings() + ["SWAPS_STATE=state"]
  scenarios.run(
    main,
    autostart: false,
    settings: settings.map(it => it[..]),
    files: [("in.csv", requests_file(rows))],
    story,
  )
}

pub fn with_world(world: worlds.World, story: fn()) {
  with_school(world.roster, world.rows.map(row => row[..]), story)
}

// ## Bad input

fn expect_bad_input(command: Str, complaint: Str, file: Str = requests_file(trade)) {
  with_school(school(two_full), [], () => {
    write_file("in.csv", file)
    run = run_command(command)
    expect run.exit_code == 2 and run.stdout == "" and run.stderr.contains(complaint)
  })
}

test "a wrong header or row ends with 2, whatever the options" {
  (file, complaint) = each(
    ("name,old,new\nana,A,B\n", "header"),
    ("student,from,to\nana,L1,L2,W1,W2\n", "cells"),
    (requests_file(["ana L1 L2 W1 L2"]), "twice"),
    (requests_file(["ana A B", "", "bo L1 L2 W1"]), "line 4"),
    (requests_file(["ana A B", "ana B A"]), "both"),
    (requests_file(["ana A V", "ana A B", "ana B W"]), "both"),
  )
  command = each(
    "plan in.csv",
    "plan in.csv --most",
    "plan in.csv --limit 1",
    "run in.csv",
    "run in.csv --most --protect 99 --settle 2s",
    "run in.csv --limit 99999999999999999999999 --settle 2s",
  )
  expect_bad_input(command, complaint, file)
}

test "the message for a wrong row gives its line and its mistake" {
  with_school(school(two_full), ["ana A A"], () => {
    expect run_command("plan in.csv")
      == CommandResult { exit_code: 2, stderr: "swaps: line 2: the row names a section twice\n" }
  })
}

test "a missing requests file ends with 2" {
  expect_bad_input("{each("plan", "run")} missing.csv", "missing.csv")
}

test "a missing server address ends with 2" {
  expect_bad_input("REGISTRAR_URL= plan in.csv", "REGISTRAR_URL")
}

test "--settle is only for run, and has to be more than nothing" {
  expect_bad_input(each("run in.csv --settle 0s", "plan in.csv --settle 2s"), "--settle")
}

test "a wrong --protect ends with 2, before the settings are looked at" {
  values: [Str] = ["1", "0", "-2", "two", "2.5", "+2", "2x", "''", "", "-99999999999999999999"]
  options = each(["--protect 2"] + values.map(value => "--most --protect {value}"))
  expect_bad_input("REGISTRAR_URL= {each("plan", "run")} in.csv {options}", "--protect")
}

test "a wrong --limit ends with 2, before the settings are looked at" {
  value = each("0", "00", "-1", "ten", "1.5", "+1", "1e3", "' 1'", "''", "", "-{"9".repeat(30)}")
  command = "{each("plan", "run")} in.csv {each("", "--most")}"
  expect_bad_input("REGISTRAR_URL= {command} --limit {value}", "--limit")
}

test "clear takes one student, who has to be remembered" {
  (command, complaint) = each(
    ("clear ana", "swaps: ana isn't remembered as stranded"),
    ("clear bo", "swaps: bo isn't remembered as stranded"),
    ("clear ana --most", "--most"),
    ("clear 'Ana de la Cruz'", "swaps: Ana de la Cruz isn't remembered as stranded"),
    ("clear", "STUDENT"),
    ("clear ana bo", "too many arguments"),
  )
  expect_bad_input(command, complaint)
}

// ## Whatever goes wrong

fn expect_fair_ending(before: Roster, wishes: [Request], report: Str) {
  audit.expect_fair_ending(before, wishes, Peers.current(), Peers.lent_places(), report)
}

table Story | sections: Str                                | rows: Str {
  chain     | "A 1 mon9-12 ana;B 1 mon9-12 bo;C 1 wed9-12" | "ana A B;bo B C"
  circle    | "A 1 mon9-12 ana;B 1 tue9-12 bo"             | "ana A B;bo B A"
  borrowing | "A 1 mon9-12 ana;B 1+ tue9-12 bo"            | "ana A B;bo B A"
  pair      | "A 1 mon9-10 ana;B 1 tue9-10;C 1 wed9-12 ana;D 1 wed9-12 bo" | "ana A B C D;bo D C"
}

test "after crashes, disk faults and lost or late calls, a second run grants everything" {
  set_time_limit(300s)
  story = each(Story.all)
  (before, rows) = (school(story.sections.split(';').list()), story.rows.split(';').list())
  with_school(before, rows, () => {
    first = simulate(() => run_command("run in.csv"))
    if first.exit_code == 0 or first.stdout.contains("Needs staff help") {
      expect_fair_ending(before, samples.wishes(rows), first.stdout)
      audit.expect_true_report(before, samples.wishes(rows), Peers.current(), first.stdout)
    }

    expect run_command("run in.csv").exit_code == 0
    wait(1m)
    after = Peers.current()
    expect_fair_ending(before, samples.wishes(rows), "")
    expect samples.wishes(rows)
      .all(it => it.changes.all(change => after.holds(it.student, change.to)))
  })
}

test "with refusals, outsiders and a flaky server, everyone is placed or named" (
  seed: u32,
  is_flaky: Bool,
  is_crowded: Bool,
) {
  set_time_limit(300s)
  world = worlds.random_world(seed, has_pairs: true, is_crowded)
  expect_everyone_is_placed_or_named(world, seed, is_flaky, "run in.csv")
}

test "with trouble and --limit, everyone is placed or named, and the limit holds" (
  seed: u32,
  is_flaky: Bool,
  kind: u8,
  choice: u8,
) {
  set_time_limit(300s)
  (world, limit) = (worlds.mixed_world(seed, kind), 1 + Int(seed % 5))
  command = "run in.csv {some_options(choice)} --limit {limit}"
  expect_everyone_is_placed_or_named(world, seed, is_flaky, command)
  expect audit.students_changed(world.roster, world.wishes, Peers.current()) <= limit
}

test "with trouble and --most, everyone is placed or named" (seed: u32, is_flaky: Bool, kind: u8) {
  set_time_limit(300s)
  world = worlds.mixed_world(seed, kind)
  expect_everyone_is_placed_or_named(world, seed, is_flaky, "run in.csv --most --protect 2")
}

fn expect_everyone_is_placed_or_named(
  world: worlds.World,
  seed: u32,
  is_flaky: Bool,
  command: Str,
) {
  with_world(world, () => {
    make_trouble(world, seed +% 1)
    if is_flaky { set_peer("registrar", :flaky(25), optional: true) }
    run = run_command(command)
    wait(1m)

    expect_fair_ending(world.roster, world.wishes, run.stdout)
    audit.expect_true_report(world.roster, world.wishes, Peers.current(), run.stdout)
    if not is_flaky {
      audit.expect_care_after_refusals(world.roster, world.wishes, Peers.new_calls(), run.stdout)
      expect not run.stdout.contains("couldn't be checked")
      audit.expect_true_totals(world.wishes, Peers.current(), run.stdout)
    }

    if run.stdout.contains("Needs staff help") {
      expect run.exit_code == 1
    } else {
      expect run.exit_code == 0 or is_flaky and run.exit_code == 3
    }
  })
}

test "a server that's busy for three tries of each step doesn't change the report" (seed: u32) {
  set_time_limit(300s)
  world = worlds.random_world(seed, has_pairs: true)
  with_world(world, () => {
    make_trouble(world, seed +% 1, has_outsider: false)
    calm = run_command("run in.csv")

    Peers.set_roster(world.roster)
    for request in world.wishes {
      for id, _ in world.roster.sections {
        Peers.put_off("{request.student}+{id} {request.student}-{id}")
      }
    }

    expect run_command("run in.csv") == calm
  })
}

test "a run that's killed in any school is put right by the next, and both reports are true" (
  seed: u32,
  is_crowded: Bool,
) {
  set_time_limit(300s)
  world = worlds.random_world(seed, has_pairs: true, is_crowded)
  with_world(world, () => {
    make_trouble(world, seed +% 1)
    set_peer("registrar", :slow(1s))
    process = start_command("run in.csv")
    wait(2500ms + 1s * random.new(seed +% 2).below(10))

    var report = ""
    if process.exit_code() is none {
      process.signal(:kill)
      report = run_command("run in.csv").stdout
    }

    report = process.stdout() + report
    expect not report.contains("couldn't be checked")
    expect_fair_ending(world.roster, world.wishes, report)
    audit.expect_true_report(world.roster, world.wishes, Peers.current(), report)
  })
}
