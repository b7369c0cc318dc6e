// These tests run the real main against a fake registration server, on a simulated machine. This
// file sets that up and tries bad input, and end_to_end/ has a file for each other topic.
import server/scenarios { CommandResult, Peers, run_command, write_file }
import ./fake_registrar { FakeRegistrar }
import ./roster { Roster }
import ./samples { requests_file, school, trade, two_full }
import ./worlds

with scenarios, Peers = FakeRegistrar()

pub fn with_school(roster: Roster, rows: [Str], story: fn()) {
  Peers.set_roster(roster)
  settings = fake_registrar.settings() + ["SWAPS_STATE=state"]
  scenarios.run(
    main,
    autostart: false,
    settings: settings.map(it => it[..]),
    files: [("in.csv", requests_file(rows))],
    story,
  )
}

pub fn with_world(world: worlds.World, story: fn()) {
  with_school(world.roster, world.rows.map(row => row[..]), story)
}

// ## Bad input

fn expect_bad_input(command: Str, complaint: Str, file: Str = requests_file(trade)) {
  with_school(school(two_full), [], () => {
    write_file("in.csv", file)
    run = run_command(command)
    expect run.exit_code == 2 and run.stdout == "" and run.stderr.contains(complaint)
  })
}

test "a wrong header or row ends with 2, whatever the options" {
  (file, complaint) = each(
    ("name,old,new\nana,A,B\n", "header"),
    ("student,from,to\nana,L1,L2,W1,W2\n", "cells"),
    (requests_file(["ana L1 L2 W1 L2"]), "twice"),
    (requests_file(["ana A B", "", "bo L1 L2 W1"]), "line 4"),
    (requests_file(["ana A B", "ana B A"]), "both"),
    (requests_file(["ana A V", "ana A B", "ana B W"]), "both"),
  )
  command = each(
    "plan in.csv",
    "plan in.csv --most",
    "plan in.csv --limit 1",
    "run in.csv",
    "run in.csv --most --protect 99 --settle 2s",
    "run in.csv --limit 99999999999999999999999 --settle 2s",
  )
  expect_bad_input(command, complaint, file)
}

test "the message for a wrong row gives its line and its mistake" {
  with_school(school(two_full), ["ana A A"], () => {
    expect run_command("plan in.csv")
      == CommandResult { exit_code: 2, stderr: "swaps: line 2: the row names a section twice\n" }
  })
}

test "a missing requests file ends with 2" {
  expect_bad_input("{each("plan", "run")} missing.csv", "missing.csv")
}

test "a missing server address ends with 2" {
  expect_bad_input("REGISTRAR_URL= plan in.csv", "REGISTRAR_URL")
}

test "--settle is only for run, and has to be more than nothing" {
  expect_bad_input(each("run in.csv --settle 0s", "plan in.csv --settle 2s"), "--settle")
}

test "a wrong --protect ends with 2, before the settings are looked at" {
  values: [Str] = ["1", "0", "-2", "two", "2.5", "+2", "2x", "''", "", "-99999999999999999999"]
  options = each(["--protect 2"] + values.map(value => "--most --protect {value}"))
  expect_bad_input("REGISTRAR_URL= {each("plan", "run")} in.csv {options}", "--protect")
}

test "a wrong value is reported before a missing --most" {
  expect_bad_input("run in.csv --protect 3 --settle {each("0s", "soon")}", "--settle")
}

test "a wrong --limit ends with 2, before the settings are looked at" {
  value = each("0", "00", "-1", "ten", "1.5", "+1", "1e3", "' 1'", "''", "", "-{"9".repeat(30)}")
  command = "{each("plan", "run")} in.csv {each("", "--most")}"
  expect_bad_input("REGISTRAR_URL= {command} --limit {value}", "--limit")
}

test "clear takes one student, who has to be remembered" {
  (command, complaint) = each(
    ("clear ana", "swaps: ana isn't remembered as stranded"),
    ("clear bo", "swaps: bo isn't remembered as stranded"),
    ("clear ana --most", "--most"),
    ("clear 'Ana de la Cruz'", "swaps: Ana de la Cruz isn't remembered as stranded"),
    ("clear", "STUDENT"),
    ("clear ana bo", "too many arguments"),
  )
  expect_bad_input(command, complaint)
}
