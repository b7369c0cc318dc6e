// Moving as many students as can be moved, with --most and --protect.
import server/scenarios {
  CommandResult, Peers, run_command, set_peer, start_command, wait, write_file,
}
import ../fake_registrar { FakeRegistrar }
import ../main { with_school, with_world }
import ../samples { one_or_two, requests_file, school, small_school, trade_or_circle }
import ../worlds
import ./helpers { expect_run, expect_run_as_planned, no_place }

with scenarios, Peers = FakeRegistrar()

test "plan --most takes a circle of three over a trade, and compares itself with row order" {
  with_school(school(small_school), trade_or_circle, () => {
    expected = """
      Swap 1, a circle of 3
        move ana: A -> B
        move bo: B -> C
        move cy: C -> A
          drop ana from A (before the new place is held)
          add cy to A
          drop cy from C
          add bo to C
          drop bo from B
          add ana to B
      Students moved: 3 with --most, 2 without.
      3 would be granted, 0 not. Nothing was changed.

      """
    expect run_command("plan in.csv --most") == CommandResult { stdout: expected }

    write_file("in.csv", requests_file(trade_or_circle + ["ed L1 L2 W1 W2"]))
    expect run_command("plan in.csv --most").stdout.lines().last_items(2).join(" ")
      == "Students moved: 4 with --most, 3 without. 4 would be granted, 0 not. Nothing was changed."
  })
}

test "plan --most says who is passed over, unless they're protected" {
  with_school(school(small_school), one_or_two + ["di D V", "ed L2 L1"], () => {
    expect run_command("plan in.csv --most").stdout.ends_with("""
      Not moved ana: A -> V (line 2): passed over by --most
      Not moved di: D -> V (line 5): {no_place}
      Already in place ed: L2 -> L1 (line 6)
      Students moved: 2 with --most, 1 without.
      2 would be granted, 2 not. Nothing was changed.

      """)

    line = each("2", "002", "99", "9".repeat(30))
    protected = run_command("plan in.csv --most --protect {line}").stdout
    expect protected.replace("Students moved: 1 with --most, 1 without.\n", "")
      == run_command("plan in.csv").stdout
  })
}

test "run --most moves two students in place of one, and says who was passed over" {
  with_school(school(small_school), one_or_two, () => {
    report = """
      Swap 1, a chain of 1: done
        moved bo: B -> V
      Swap 2, a chain of 1: done
        moved cy: C -> B
      Not moved ana: A -> V (line 2): passed over by --most
      2 granted, 1 not.
      """
    expect_run(0, report, options: "--most")
  })
}

test "run --most grants a protected row" {
  with_school(school(small_school), one_or_two, () => {
    report = """
      Swap 1, a chain of 1: done
        moved ana: A -> V
      Not moved bo: B -> V (line 3): {no_place}
      Not moved cy: C -> B (line 4): {no_place}
      1 granted, 2 not.
      """
    expect_run(0, report, options: "--most --protect 2")
  })
}

test "of two plans that move as many, the one with the earliest row is run" {
  with_school(school(small_school), ["cy C B", "ana A V", "bo B V", "di D A"], () => {
    report = """
      Swap 1, a chain of 2: done
        moved cy: C -> B
        moved bo: B -> V
      Not moved ana: A -> V (line 3): {no_place}
      Not moved di: D -> A (line 5): {no_place}
      2 granted, 2 not.
      """
    expect_run(0, report, options: "--most")
  })
}

test "after a refusal, a student who was passed over may move after all" {
  with_school(school(small_school), one_or_two, () => {
    Peers.refuse("bo+V bo+B")
    report = """
      Swap 1, a chain of 1: the server refused to add bo to V (on hold)
        stayed bo: B -> V
      Swap 2, a chain of 1: done
        moved ana: A -> V
      Not moved bo: B -> V (line 3): the server refused to add bo to V (on hold)
      Not moved cy: C -> B (line 4): {no_place}
      1 granted, 2 not.
      """
    expect_run(0, report, options: "--most")
  })
}

// Row order would have given V to di at first, and gives it to ana once di has been refused.
test "a plan after a refusal moves the most, protects afresh, and calls nobody else passed over" {
  with_school(school(small_school), ["di D V"] + one_or_two, () => {
    Peers.refuse("di+V")
    (line, steps) = each((2, "bo+V bo-B cy+B cy-C"), (3, "ana+V ana-A"))
    run = run_command("run in.csv --most --protect {line}")
    expect run.exit_code == 0 and Peers.history() == steps
    expect run.stdout.contains(no_place) and not run.stdout.contains("passed over")
  })
}

test "a row that was passed over keeps any other reason that it has" {
  with_school(school(small_school), one_or_two, () => {
    Peers.refuse("cy+B", 500)
    run = run_command("run in.csv --most")
    expect run.exit_code == 3 and run.stdout.contains("(line 2): the run stopped early\n")
  })
}

test "an unfinished swap is taken up first, whichever options either run had" {
  with_school(school(small_school), trade_or_circle, () => {
    (first, second) = each(("--most", ""), ("", "--most"))
    set_peer("registrar", :slow(1s))
    process = start_command("run in.csv {first}")
    while Peers.history().is_empty() { wait(100ms) }
    process.signal(:kill)

    run = run_command("run in.csv {second}")
    expect run.exit_code == 0 and run.stdout.lines()[0].ends_with("left it unfinished")
    expect run.stdout.ends_with(
      if second == "" { "2 granted, 1 not.\n" } else { "3 granted, 0 not.\n" }
    )
  })
}

test "in any school, run --most takes the steps that plan showed, and gives the same reasons" (
  seed: u32,
  kind: u8,
  line: u8,
) {
  set_time_limit(300s)
  world = worlds.mixed_world(seed, kind)
  with_world(world, () => {
    options = if line % 2 == 0 { "--most" } else { "--most --protect {2 + line / 32}" }
    _ = expect_run_as_planned(options)
  })
}
