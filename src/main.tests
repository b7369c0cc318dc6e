// These tests run the real main against a fake registration server, on a simulated machine. This
// file sets that up and tries bad input, and end_to_end/ has a file for each other topic.
import random
import server/scenarios {
  CommandResult, Peers, run_command, set_peer, start_command, wait, write_file,
}
import ./audit
import ./fake_registrar { FakeRegistrar }
import ./requests { Request }
import ./roster { Roster }
import ./samples {
  one_or_two, requests_file, school, small_school, trade, trade_or_circle, two_full,
}
import ./worlds
import ./end_to_end/helpers {
  expect_run, expect_run_as_planned, kill_run_after, later, make_trouble, no_place, some_options,
}

with scenarios, Peers = FakeRegistrar()

pub fn with_school(roster: Roster, rows: [Str], story: fn()) {
  Peers.set_roster(roster)
  settings = fake_registrar.settings() + ["SWAPS_STATE=state"]
  scenarios.run(
    main,
    autostart: false,
    settings: settings.map(it => it[..]),
    files: [("in.csv", requests_file(rows))],
    story,
  )
}

pub fn with_world(world: worlds.World, story: fn()) {
  with_school(world.roster, world.rows.map(row => row[..]), story)
}

// ## Bad input

fn expect_bad_input(command: Str, complaint: Str, file: Str = requests_file(trade)) {
  with_school(school(two_full), [], () => {
    write_file("in.csv", file)
    run = run_command(command)
    expect run.exit_code == 2 and run.stdout == "" and run.stderr.contains(complaint)
  })
}

test "a wrong header or row ends with 2, whatever the options" {
  (file, complaint) = each(
    ("name,old,new\nana,A,B\n", "header"),
    ("student,from,to\nana,L1,L2,W1,W2\n", "cells"),
    (requests_file(["ana L1 L2 W1 L2"]), "twice"),
    (requests_file(["ana A B", "", "bo L1 L2 W1"]), "line 4"),
    (requests_file(["ana A B", "ana B A"]), "both"),
    (requests_file(["ana A V", "ana A B", "ana B W"]), "both"),
  )
  command = each(
    "plan in.csv",
    "plan in.csv --most",
    "plan in.csv --limit 1",
    "run in.csv",
    "run in.csv --most --protect 99 --settle 2s",
    "run in.csv --limit 99999999999999999999999 --settle 2s",
  )
  expect_bad_input(command, complaint, file)
}

test "the message for a wrong row gives its line and its mistake" {
  with_school(school(two_full), ["ana A A"], () => {
    expect run_command("plan in.csv")
      == CommandResult { exit_code: 2, stderr: "swaps: line 2: the row names a section twice\n" }
  })
}

test "a missing requests file ends with 2" {
  expect_bad_input("{each("plan", "run")} missing.csv", "missing.csv")
}

test "a missing server address ends with 2" {
  expect_bad_input("REGISTRAR_URL= plan in.csv", "REGISTRAR_URL")
}

test "--settle is only for run, and has to be more than nothing" {
  expect_bad_input(each("run in.csv --settle 0s", "plan in.csv --settle 2s"), "--settle")
}

test "a wrong --protect ends with 2, before the settings are looked at" {
  values: [Str] = ["1", "0", "-2", "two", "2.5", "+2", "2x", "''", "", "-99999999999999999999"]
  options = each(["--protect 2"] + values.map(value => "--most --protect {value}"))
  expect_bad_input("REGISTRAR_URL= {each("plan", "run")} in.csv {options}", "--protect")
}

test "a wrong --limit ends with 2, before the settings are looked at" {
  value = each("0", "00", "-1", "ten", "1.5", "+1", "1e3", "' 1'", "''", "", "-{"9".repeat(30)}")
  command = "{each("plan", "run")} in.csv {each("", "--most")}"
  expect_bad_input("REGISTRAR_URL= {command} --limit {value}", "--limit")
}

test "clear takes one student, who has to be remembered" {
  (command, complaint) = each(
    ("clear ana", "swaps: ana isn't remembered as stranded"),
    ("clear bo", "swaps: bo isn't remembered as stranded"),
    ("clear ana --most", "--most"),
    ("clear 'Ana de la Cruz'", "swaps: Ana de la Cruz isn't remembered as stranded"),
    ("clear", "STUDENT"),
    ("clear ana bo", "too many arguments"),
  )
  expect_bad_input(command, complaint)
}

// ## Moving as many students as can be moved

test "plan --most takes a circle of three over a trade, and compares itself with row order" {
  with_school(school(small_school), trade_or_circle, () => {
    expected = """
      Swap 1, a circle of 3
        move ana: A -> B
        move bo: B -> C
        move cy: C -> A
          drop ana from A (before the new place is held)
          add cy to A
          drop cy from C
          add bo to C
          drop bo from B
          add ana to B
      Students moved: 3 with --most, 2 without.
      3 would be granted, 0 not. Nothing was changed.

      """
    expect run_command("plan in.csv --most") == CommandResult { stdout: expected }

    write_file("in.csv", requests_file(trade_or_circle + ["ed L1 L2 W1 W2"]))
    expect run_command("plan in.csv --most").stdout.lines().last_items(2).join(" ")
      == "Students moved: 4 with --most, 3 without. 4 would be granted, 0 not. Nothing was changed."
  })
}

test "plan --most says who is passed over, unless they're protected" {
  with_school(school(small_school), one_or_two + ["di D V", "ed L2 L1"], () => {
    expect run_command("plan in.csv --most").stdout.ends_with("""
      Not moved ana: A -> V (line 2): passed over by --most
      Not moved di: D -> V (line 5): {no_place}
      Already in place ed: L2 -> L1 (line 6)
      Students moved: 2 with --most, 1 without.
      2 would be granted, 2 not. Nothing was changed.

      """)

    line = each("2", "002", "99", "9".repeat(30))
    protected = run_command("plan in.csv --most --protect {line}").stdout
    expect protected.replace("Students moved: 1 with --most, 1 without.\n", "")
      == run_command("plan in.csv").stdout
  })
}

test "run --most moves two students in place of one, and says who was passed over" {
  with_school(school(small_school), one_or_two, () => {
    report = """
      Swap 1, a chain of 1: done
        moved bo: B -> V
      Swap 2, a chain of 1: done
        moved cy: C -> B
      Not moved ana: A -> V (line 2): passed over by --most
      2 granted, 1 not.
      """
    expect_run(0, report, options: "--most")
  })
}

test "run --most grants a protected row" {
  with_school(school(small_school), one_or_two, () => {
    report = """
      Swap 1, a chain of 1: done
        moved ana: A -> V
      Not moved bo: B -> V (line 3): {no_place}
      Not moved cy: C -> B (line 4): {no_place}
      1 granted, 2 not.
      """
    expect_run(0, report, options: "--most --protect 2")
  })
}

test "of two plans that move as many, the one with the earliest row is run" {
  with_school(school(small_school), ["cy C B", "ana A V", "bo B V", "di D A"], () => {
    report = """
      Swap 1, a chain of 2: done
        moved cy: C -> B
        moved bo: B -> V
      Not moved ana: A -> V (line 3): {no_place}
      Not moved di: D -> A (line 5): {no_place}
      2 granted, 2 not.
      """
    expect_run(0, report, options: "--most")
  })
}

test "after a refusal, a student who was passed over may move after all" {
  with_school(school(small_school), one_or_two, () => {
    Peers.refuse("bo+V bo+B")
    report = """
      Swap 1, a chain of 1: the server refused to add bo to V (on hold)
        stayed bo: B -> V
      Swap 2, a chain of 1: done
        moved ana: A -> V
      Not moved bo: B -> V (line 3): the server refused to add bo to V (on hold)
      Not moved cy: C -> B (line 4): {no_place}
      1 granted, 2 not.
      """
    expect_run(0, report, options: "--most")
  })
}

// Row order would have given V to di at first, and gives it to ana once di has been refused.
test "a plan after a refusal moves the most, protects afresh, and calls nobody else passed over" {
  with_school(school(small_school), ["di D V"] + one_or_two, () => {
    Peers.refuse("di+V")
    (line, steps) = each((2, "bo+V bo-B cy+B cy-C"), (3, "ana+V ana-A"))
    run = run_command("run in.csv --most --protect {line}")
    expect run.exit_code == 0 and Peers.history() == steps
    expect run.stdout.contains(no_place) and not run.stdout.contains("passed over")
  })
}

test "a row that was passed over keeps any other reason that it has" {
  with_school(school(small_school), one_or_two, () => {
    Peers.refuse("cy+B", 500)
    run = run_command("run in.csv --most")
    expect run.exit_code == 3 and run.stdout.contains("(line 2): the run stopped early\n")
  })
}

test "an unfinished swap is taken up first, whichever options either run had" {
  with_school(school(small_school), trade_or_circle, () => {
    (first, second) = each(("--most", ""), ("", "--most"))
    set_peer("registrar", :slow(1s))
    process = start_command("run in.csv {first}")
    while Peers.history().is_empty() { wait(100ms) }
    process.signal(:kill)

    run = run_command("run in.csv {second}")
    expect run.exit_code == 0 and run.stdout.lines()[0].ends_with("left it unfinished")
    expect run.stdout.ends_with(
      if second == "" { "2 granted, 1 not.\n" } else { "3 granted, 0 not.\n" }
    )
  })
}

test "in any school, run --most takes the steps that plan showed, and gives the same reasons" (
  seed: u32,
  kind: u8,
  line: u8,
) {
  set_time_limit(300s)
  world = worlds.mixed_world(seed, kind)
  with_world(world, () => {
    options = if line % 2 == 0 { "--most" } else { "--most --protect {2 + line / 32}" }
    _ = expect_run_as_planned(options)
  })
}

// ## Moving only so many students

test "plan --limit shows the first swaps, and counts both plans under the limit" {
  with_school(school(small_school), one_or_two, () => {
    expected = """
      Swap 1, a chain of 1
        move bo: B -> V
          add bo to V
          drop bo from B
      Not moved ana: A -> V (line 2): passed over by --most
      Not moved cy: C -> B (line 4): {later}
      Students moved: 1 with --most, 1 without.
      1 would be granted, 2 not. Nothing was changed.

      """
    expect run_command("plan in.csv --most --limit 1") == CommandResult { stdout: expected }
    expect run_command("plan in.csv --most --limit {each("2", "050", "9".repeat(30))}")
      == run_command("plan in.csv --most")
  })
}

test "plan --most --limit never shows fewer students than row order" {
  with_school(school(small_school), trade_or_circle, () => {
    expect run_command("plan in.csv --most --limit 2").stdout.ends_with("""
      Not moved cy: C -> A (line 5): {later}
      Students moved: 2 with --most, 2 without.
      2 would be granted, 1 not. Nothing was changed.

      """)
  })
}

// X clashes with L1, which ed is to leave first.
test "a row is left for later just if it would have no line without the limit" {
  rows: [Str] = ["ana A V", "ed L1 Z", "ed L1 L2", "ed L1 D", "ed W1 X", "cy C Z", "di D B"]
  with_school(school(small_school + ["X 1 tue9-10"]), rows, () => {
    expect run_command("plan in.csv --limit 1").stdout.ends_with("""
      Not moved ed: L1 -> Z (line 3): {later}
      Not moved ed: L1 -> L2 (line 4): {later}
      Not moved ed: L1 -> D (line 5): {later}
      Not moved ed: W1 -> X (line 6): {later}
      Not moved cy: C -> Z (line 7): there's no section Z
      Not moved di: D -> B (line 8): {no_place}
      1 would be granted, 6 not. Nothing was changed.

      """)
  })
}

test "run --limit stops at that many students, and the next run counts from zero" {
  with_school(school(small_school), trade + ["cy C V", "di D A"], () => {
    first = """
      Swap 1, a circle of 2: done
        moved ana: A -> B
        moved bo: B -> A
      Not moved cy: C -> V (line 4): {later}
      Not moved di: D -> A (line 5): {no_place}
      2 granted, 2 not.
      """
    expect_run(0, first, options: "--limit 2")

    second = """
      Swap 1, a chain of 1: done
        moved cy: C -> V
      Not moved di: D -> A (line 5): {no_place}
      Already in place ana: A -> B (line 2)
      Already in place bo: B -> A (line 3)
      1 granted, 1 not.
      """
    expect_run(0, second, options: "--limit 2")
  })
}

test "a student with two changes counts once, and a limit that isn't reached changes nothing" {
  with_school(school(small_school), ["ed L1 L2", "ed W1 W2", "ana A V", "bo B A"], () => {
    report = """
      Swap 1, a chain of 1: done
        moved ed: L1 -> L2
      Swap 2, a chain of 1: done
        moved ed: W1 -> W2
      Swap 3, a chain of 1: done
        moved ana: A -> V
      Not moved bo: B -> A (line 5): {later}
      3 granted, 1 not.
      """
    expect_run(0, report, options: "--limit 2")

    Peers.set_roster(school(small_school))
    unlimited = run_command("run in.csv")
    Peers.set_roster(school(small_school))
    expect run_command("run in.csv --limit 50") == unlimited
  })
}

test "a student who is put back doesn't count towards the limit" {
  with_school(school(small_school), one_or_two, () => {
    Peers.refuse("ana+V ana+A")
    report = """
      Swap 1, a chain of 1: the server refused to add ana to V (on hold)
        stayed ana: A -> V
      Swap 2, a chain of 1: done
        moved bo: B -> V
      Not moved ana: A -> V (line 2): the server refused to add ana to V (on hold)
      Not moved cy: C -> B (line 4): {later}
      1 granted, 2 not.
      """
    expect_run(0, report, options: "--limit 1")
  })
}

test "a student who has moved still counts, once, when a later change of theirs is refused" {
  rows: [Str] = ["ed L1 L2", "ed W1 W2", "ed W1 V", "ana A W2", "bo B A"]
  with_school(school(small_school), rows, () => {
    Peers.refuse(each("ed+W2", "ed+W2 ed+V"))
    run = run_command("run in.csv --limit 2")
    expect run.exit_code == 0 and run.stdout.contains("bo: B -> A (line 6): {later}\n")
    expect Peers.history().starts_with("ed+L2 ed-L1") and Peers.history().ends_with("ana+W2 ana-A")
  })
}

// Bo has to leave B before he joins C, and then can't go back.
test "a student who goes on in a walk back counts towards the limit" {
  sections = two_full + ["C 1 tue9-12", "D 1 wed9-12 di", "E 1 thu9-12 ed", "V 2 fri9-12"]
  with_school(school(sections), ["ana A B", "bo B C", "di D V", "ed E V"], () => {
    Peers.refuse("ana+B bo+B")
    expect run_command("run in.csv --limit 2").stdout
      .ends_with("ed: E -> V (line 5): {later}\n2 granted, 2 not.\n")
  })
}

test "an earlier run's unfinished swap doesn't count towards the limit" {
  with_school(school(small_school), trade + ["cy C V", "di D C"], () => {
    kill_run_after("ana-A bo+A bo-B")
    stderr = "swaps: waiting 35s before checking on an earlier run's unfinished swap\n"
    stdout = """
      Swap 1, a circle of 2: done
        moved ana: A -> B
        moved bo: B -> A
      Swap 2, a chain of 1: done
        moved cy: C -> V
      Not moved di: D -> C (line 5): {later}
      3 granted, 1 not.

      """
    expect run_command("run in.csv --limit 1") == CommandResult { stdout, stderr }
  })
}

test "no row is left for later by a run that stops early, or once its place has gone" {
  with_school(school(small_school), ["ana A V", "ed L1 L2"], () => {
    Peers.refuse("ana+V", 500)
    stopped = run_command("run in.csv --limit 1")
    expect stopped.exit_code == 3 and stopped.stdout.contains("(line 3): the run stopped early\n")

    Peers.relent()
    Peers.intrude(after: "ana+V", step: "zed+L2")
    expect run_command("run in.csv --limit 1").stdout.contains("(line 3): {no_place}\n")
  })
}

test "a refused row is left for later if the student's next choice is" {
  with_school(school(small_school), ["ana A V", "ed L1 L2", "ana A W2"], () => {
    Peers.refuse("ana+V")
    expect run_command("run in.csv --limit 1").stdout
      .ends_with("(line 2): {later}\nNot moved ana: A -> W2 (line 4): {later}\n1 granted, 2 not.\n")
  })
}

test "in any school, run --limit does what plan showed, and says which rows the limit held back" (
  seed: u32,
  kind: u8,
  choice: u8,
) {
  set_time_limit(300s)
  (world, limit) = (worlds.mixed_world(seed, kind), 1 + Int(seed % 5))
  with_world(world, () => {
    unlimited = run_command("plan in.csv {some_options(choice)}").stdout
    report = expect_run_as_planned("{some_options(choice)} --limit {limit}")
    expect audit.students_changed(world.roster, world.wishes, Peers.current()) <= limit
    audit.expect_true_totals(world.wishes, Peers.current(), report)
    for line in report.lines().filter(it => it.starts_with("Not moved ")) {
      expect line.ends_with(later) == not unlimited.contains(line.cut_text("): ").0)
    }
  })
}

// ## Whatever goes wrong

fn expect_fair_ending(before: Roster, wishes: [Request], report: Str) {
  audit.expect_fair_ending(before, wishes, Peers.current(), Peers.lent_places(), report)
}

table Story | sections: Str                                | rows: Str {
  chain     | "A 1 mon9-12 ana;B 1 mon9-12 bo;C 1 wed9-12" | "ana A B;bo B C"
  circle    | "A 1 mon9-12 ana;B 1 tue9-12 bo"             | "ana A B;bo B A"
  borrowing | "A 1 mon9-12 ana;B 1+ tue9-12 bo"            | "ana A B;bo B A"
  pair      | "A 1 mon9-10 ana;B 1 tue9-10;C 1 wed9-12 ana;D 1 wed9-12 bo" | "ana A B C D;bo D C"
}

test "after crashes, disk faults and lost or late calls, a second run grants everything" {
  set_time_limit(300s)
  story = each(Story.all)
  (before, rows) = (school(story.sections.split(';').list()), story.rows.split(';').list())
  with_school(before, rows, () => {
    first = simulate(() => run_command("run in.csv"))
    if first.exit_code == 0 or first.stdout.contains("Needs staff help") {
      expect_fair_ending(before, samples.wishes(rows), first.stdout)
      audit.expect_true_report(before, samples.wishes(rows), Peers.current(), first.stdout)
    }

    expect run_command("run in.csv").exit_code == 0
    wait(1m)
    after = Peers.current()
    expect_fair_ending(before, samples.wishes(rows), "")
    expect samples.wishes(rows)
      .all(it => it.changes.all(change => after.holds(it.student, change.to)))
  })
}

test "with refusals, outsiders and a flaky server, everyone is placed or named" (
  seed: u32,
  is_flaky: Bool,
  is_crowded: Bool,
) {
  set_time_limit(300s)
  world = worlds.random_world(seed, has_pairs: true, is_crowded)
  expect_everyone_is_placed_or_named(world, seed, is_flaky, "run in.csv")
}

test "with trouble and --limit, everyone is placed or named, and the limit holds" (
  seed: u32,
  is_flaky: Bool,
  kind: u8,
  choice: u8,
) {
  set_time_limit(300s)
  (world, limit) = (worlds.mixed_world(seed, kind), 1 + Int(seed % 5))
  command = "run in.csv {some_options(choice)} --limit {limit}"
  expect_everyone_is_placed_or_named(world, seed, is_flaky, command)
  expect audit.students_changed(world.roster, world.wishes, Peers.current()) <= limit
}

test "with trouble and --most, everyone is placed or named" (seed: u32, is_flaky: Bool, kind: u8) {
  set_time_limit(300s)
  world = worlds.mixed_world(seed, kind)
  expect_everyone_is_placed_or_named(world, seed, is_flaky, "run in.csv --most --protect 2")
}

fn expect_everyone_is_placed_or_named(
  world: worlds.World,
  seed: u32,
  is_flaky: Bool,
  command: Str,
) {
  with_world(world, () => {
    make_trouble(world, seed +% 1)
    if is_flaky { set_peer("registrar", :flaky(25), optional: true) }
    run = run_command(command)
    wait(1m)

    expect_fair_ending(world.roster, world.wishes, run.stdout)
    audit.expect_true_report(world.roster, world.wishes, Peers.current(), run.stdout)
    if not is_flaky {
      audit.expect_care_after_refusals(world.roster, world.wishes, Peers.new_calls(), run.stdout)
      expect not run.stdout.contains("couldn't be checked")
      audit.expect_true_totals(world.wishes, Peers.current(), run.stdout)
    }

    if run.stdout.contains("Needs staff help") {
      expect run.exit_code == 1
    } else {
      expect run.exit_code == 0 or is_flaky and run.exit_code == 3
    }
  })
}

test "a server that's busy for three tries of each step doesn't change the report" (seed: u32) {
  set_time_limit(300s)
  world = worlds.random_world(seed, has_pairs: true)
  with_world(world, () => {
    make_trouble(world, seed +% 1, has_outsider: false)
    calm = run_command("run in.csv")

    Peers.set_roster(world.roster)
    for request in world.wishes {
      for id, _ in world.roster.sections {
        Peers.put_off("{request.student}+{id} {request.student}-{id}")
      }
    }

    expect run_command("run in.csv") == calm
  })
}

test "a run that's killed in any school is put right by the next, and both reports are true" (
  seed: u32,
  is_crowded: Bool,
) {
  set_time_limit(300s)
  world = worlds.random_world(seed, has_pairs: true, is_crowded)
  with_world(world, () => {
    make_trouble(world, seed +% 1)
    set_peer("registrar", :slow(1s))
    process = start_command("run in.csv")
    wait(2500ms + 1s * random.new(seed +% 2).below(10))

    var report = ""
    if process.exit_code() is none {
      process.signal(:kill)
      report = run_command("run in.csv").stdout
    }

    report = process.stdout() + report
    expect not report.contains("couldn't be checked")
    expect_fair_ending(world.roster, world.wishes, report)
    audit.expect_true_report(world.roster, world.wishes, Peers.current(), report)
  })
}
