// Moving only so many students, with --limit.
import server/scenarios { CommandResult, Peers, run_command }
import ../audit
import ../fake_registrar { FakeRegistrar }
import ../main { with_school, with_world }
import ../samples { one_or_two, school, small_school, trade, trade_or_circle, two_full }
import ../worlds
import ./helpers {
  expect_run, expect_run_as_planned, kill_run_after, later, no_place, some_options,
}

with scenarios, Peers = FakeRegistrar()

test "plan --limit shows the first swaps, and counts both plans under the limit" {
  with_school(school(small_school), one_or_two, () => {
    expected = """
      Swap 1, a chain of 1
        move bo: B -> V
          add bo to V
          drop bo from B
      Not moved ana: A -> V (line 2): passed over by --most
      Not moved cy: C -> B (line 4): {later}
      Students moved: 1 with --most, 1 without.
      1 would be granted, 2 not. Nothing was changed.

      """
    expect run_command("plan in.csv --most --limit 1") == CommandResult { stdout: expected }
    expect run_command("plan in.csv --most --limit {each("2", "050", "9".repeat(30))}")
      == run_command("plan in.csv --most")
  })
}

test "plan --most --limit never shows fewer students than row order" {
  with_school(school(small_school), trade_or_circle, () => {
    expect run_command("plan in.csv --most --limit 2").stdout.ends_with("""
      Not moved cy: C -> A (line 5): {later}
      Students moved: 2 with --most, 2 without.
      2 would be granted, 1 not. Nothing was changed.

      """)
  })
}

// X clashes with L1, which ed is to leave first.
test "a row is left for later just if it would have no line without the limit" {
  rows: [Str] = ["ana A V", "ed L1 Z", "ed L1 L2", "ed L1 D", "ed W1 X", "cy C Z", "di D B"]
  with_school(school(small_school + ["X 1 tue9-10"]), rows, () => {
    expect run_command("plan in.csv --limit 1").stdout.ends_with("""
      Not moved ed: L1 -> Z (line 3): {later}
      Not moved ed: L1 -> L2 (line 4): {later}
      Not moved ed: L1 -> D (line 5): {later}
      Not moved ed: W1 -> X (line 6): {later}
      Not moved cy: C -> Z (line 7): there's no section Z
      Not moved di: D -> B (line 8): {no_place}
      1 would be granted, 6 not. Nothing was changed.

      """)
  })
}

test "run --limit stops at that many students, and the next run counts from zero" {
  with_school(school(small_school), trade + ["cy C V", "di D A"], () => {
    first = """
      Swap 1, a circle of 2: done
        moved ana: A -> B
        moved bo: B -> A
      Not moved cy: C -> V (line 4): {later}
      Not moved di: D -> A (line 5): {no_place}
      2 granted, 2 not.
      """
    expect_run(0, first, options: "--limit 2")

    second = """
      Swap 1, a chain of 1: done
        moved cy: C -> V
      Not moved di: D -> A (line 5): {no_place}
      Already in place ana: A -> B (line 2)
      Already in place bo: B -> A (line 3)
      1 granted, 1 not.
      """
    expect_run(0, second, options: "--limit 2")
  })
}

test "a student with two changes counts once, and a limit that isn't reached changes nothing" {
  with_school(school(small_school), ["ed L1 L2", "ed W1 W2", "ana A V", "bo B A"], () => {
    report = """
      Swap 1, a chain of 1: done
        moved ed: L1 -> L2
      Swap 2, a chain of 1: done
        moved ed: W1 -> W2
      Swap 3, a chain of 1: done
        moved ana: A -> V
      Not moved bo: B -> A (line 5): {later}
      3 granted, 1 not.
      """
    expect_run(0, report, options: "--limit 2")

    Peers.set_roster(school(small_school))
    unlimited = run_command("run in.csv")
    Peers.set_roster(school(small_school))
    expect run_command("run in.csv --limit 50") == unlimited
  })
}

test "a student who is put back doesn't count towards the limit" {
  with_school(school(small_school), one_or_two, () => {
    Peers.refuse("ana+V ana+A")
    report = """
      Swap 1, a chain of 1: the server refused to add ana to V (on hold)
        stayed ana: A -> V
      Swap 2, a chain of 1: done
        moved bo: B -> V
      Not moved ana: A -> V (line 2): the server refused to add ana to V (on hold)
      Not moved cy: C -> B (line 4): {later}
      1 granted, 2 not.
      """
    expect_run(0, report, options: "--limit 1")
  })
}

test "a student who has moved still counts, once, when a later change of theirs is refused" {
  rows: [Str] = ["ed L1 L2", "ed W1 W2", "ed W1 V", "ana A W2", "bo B A"]
  with_school(school(small_school), rows, () => {
    Peers.refuse(each("ed+W2", "ed+W2 ed+V"))
    run = run_command("run in.csv --limit 2")
    expect run.exit_code == 0 and run.stdout.contains("bo: B -> A (line 6): {later}\n")
    expect Peers.history().starts_with("ed+L2 ed-L1") and Peers.history().ends_with("ana+W2 ana-A")
  })
}

// Bo has to leave B before he joins C, and then can't go back.
test "a student who goes on in a walk back counts towards the limit" {
  sections = two_full + ["C 1 tue9-12", "D 1 wed9-12 di", "E 1 thu9-12 ed", "V 2 fri9-12"]
  with_school(school(sections), ["ana A B", "bo B C", "di D V", "ed E V"], () => {
    Peers.refuse("ana+B bo+B")
    expect run_command("run in.csv --limit 2").stdout
      .ends_with("ed: E -> V (line 5): {later}\n2 granted, 2 not.\n")
  })
}

test "an earlier run's unfinished swap doesn't count towards the limit" {
  with_school(school(small_school), trade + ["cy C V", "di D C"], () => {
    kill_run_after("ana-A bo+A bo-B")
    stderr = "swaps: waiting 35s before checking on an earlier run's unfinished swap\n"
    stdout = """
      Swap 1, a circle of 2: done
        moved ana: A -> B
        moved bo: B -> A
      Swap 2, a chain of 1: done
        moved cy: C -> V
      Not moved di: D -> C (line 5): {later}
      3 granted, 1 not.

      """
    expect run_command("run in.csv --limit 1") == CommandResult { stdout, stderr }
  })
}

test "no row is left for later by a run that stops early, or once its place has gone" {
  with_school(school(small_school), ["ana A V", "ed L1 L2"], () => {
    Peers.refuse("ana+V", 500)
    stopped = run_command("run in.csv --limit 1")
    expect stopped.exit_code == 3 and stopped.stdout.contains("(line 3): the run stopped early\n")

    Peers.relent()
    Peers.intrude(after: "ana+V", step: "zed+L2")
    expect run_command("run in.csv --limit 1").stdout.contains("(line 3): {no_place}\n")
  })
}

test "a refused row is left for later if the student's next choice is" {
  with_school(school(small_school), ["ana A V", "ed L1 L2", "ana A W2"], () => {
    Peers.refuse("ana+V")
    expect run_command("run in.csv --limit 1").stdout
      .ends_with("(line 2): {later}\nNot moved ana: A -> W2 (line 4): {later}\n1 granted, 2 not.\n")
  })
}

test "in any school, run --limit does what plan showed, and says which rows are left for later" (
  seed: u32,
  kind: u8,
  choice: u8,
) {
  set_time_limit(300s)
  (world, limit) = (worlds.mixed_world(seed, kind), 1 + Int(seed % 5))
  with_world(world, () => {
    unlimited = run_command("plan in.csv {some_options(choice)}").stdout
    report = expect_run_as_planned("{some_options(choice)} --limit {limit}")
    expect audit.students_changed(world.roster, world.wishes, Peers.current()) <= limit
    audit.expect_true_totals(world.wishes, Peers.current(), report)
    for line in report.lines().filter(it => it.starts_with("Not moved ")) {
      expect line.ends_with(later) == not unlimited.contains(line.cut_text("): ").0)
    }
  })
}
