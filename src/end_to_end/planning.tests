// What `plan` shows, and that the order in which the server lists things never changes it.
import random
import server/scenarios { CommandResult, Peers, run_command }
import ../audit
import ../fake_registrar { FakeRegistrar }
import ../main { with_school }
import ../roster { Roster }
import ../samples { school, trade, two_full }
import ../worlds
import ./helpers { expect_run, expect_run_as_planned, make_trouble, some_options }

with scenarios, Peers = FakeRegistrar()

test "plan shows each swap's steps, and why the other requests wait" {
  sections = two_full
    + ["C 1+ wed9-12 cy", "D 1 thu9-12 dee", "E 2 fri9-12 ed", "F 1 fri10-11 flo", "G 1 mon9-12 ed"]
  rows =
    trade + ["cy C D", "dee D C", "ana A E", "ed G F", "flo F Z", "flo A B", "ed E C", "flo F E"]
  with_school(school(sections), rows, () => {
    expected = """
      Swap 1, a circle of 2
        move ana: A -> B
        move bo: B -> A
          drop ana from A (before the new place is held)
          add bo to A
          drop bo from B
          add ana to B
      Swap 2, a circle of 2
        move cy: C -> D
        move dee: D -> C
          add dee to C (extra place)
          drop dee from D
          add cy to D
          drop cy from C
      Swap 3, a chain of 1
        move flo: F -> E
          drop flo from F (before the new place is held)
          add flo to E
      Not moved ed: G -> F (line 7): F clashes with E
      Not moved flo: A -> B (line 9): the student isn't in A
      Not moved ed: E -> C (line 10): no chain or circle was found that frees a place
      5 would be granted, 3 not. Nothing was changed.

      """
    expect run_command("plan in.csv") == CommandResult { stdout: expected }
  })
}

test "a name can't forge a line of the report" {
  with_school(school(two_full), ["\"x\nSwap\" A Z"], () => {
    expect run_command("plan in.csv").stdout.lines()[0]
      == "Not moved x\u{fffd}Swap: A -> Z (line 2): there's no section Z"
  })
}

test "a row that's written backwards is listed as already in place" {
  with_school(school(two_full), ["ana B A", "bo B A"], () => {
    lines = """
      Not moved bo: B -> A (line 3): no chain or circle was found that frees a place
      Already in place ana: B -> A (line 2)
      """
    expect_run(0, "{lines}\n0 granted, 1 not.")
    expect run_command("plan in.csv")
      == CommandResult { stdout: "{lines}\n0 would be granted, 1 not. Nothing was changed.\n" }
  })
}

test "the last place goes to the same student, whichever order the sections come in" {
  (l1, w1, v) = ("L1 1 mon9-10 ana", "W1 1 mon10-11 ana", "V 1 mon11-12")
  (l2, w2) = ("L2 2 tue9-10 bo di", "W2 2 tue10-11 cy ed")
  rows: [Str] = ["ana L1 L2 W1 W2", "bo L2 V", "cy W2 V", "di L2 L1", "ed W2 W1"]
  with_school(school([l1, w1, l2, w2, v]), rows, () => {
    plan = run_command("plan in.csv")
    expect plan.stdout.contains("\n  move bo: L2 -> V\n")
    Peers.set_roster(each(school([l1, w1, w2, l2, v]), school([v, w2, w1, l2, l1])))
    expect run_command("plan in.csv") == plan
    expect expect_run_as_planned("").ends_with("\n4 granted, 1 not.\n")
  })
}

// Each section gets a second meeting, at an hour of its own.
fn with_more_meetings(take roster: Roster) -> Roster {
  for hour, id in roster.sections.keys() {
    roster.sections[id].meetings.push(samples.meeting("sun{hour}-{hour + 1}"))
  }

  roster
}

test "in any school, no order of sections, students or meetings changes a plan or a run" (
  seed: u32,
  kind: u8,
  choice: u8,
) {
  set_time_limit(300s)
  world = if kind % 2 == 0 {
    worlds.contested_world(seed)
  } else {
    worlds.mixed_world(seed, kind / 2)
  }

  with_school(with_more_meetings(world.roster), world.rows.map(row => row[..]), () => {
    options = some_options(choice) + if seed % 2 == 0 { "" } else { " --limit {1 + seed % 5}" }
    plan = run_command("plan in.csv {options}")
    Peers.shuffle_reads(seed +% 2)
    for _ in 0..3 { expect run_command("plan in.csv {options}") == plan }
    _ = expect_run_as_planned(options)
  })
}

test "in any school, just the rows that were satisfied at first are listed as in place" (
  seed: u32,
) {
  set_time_limit(300s)
  world = worlds.random_world(seed, has_pairs: true)

  // Some students write all of their rows backwards.
  var rng = random.new(seed +% 2)
  muddled = Set.of(world.wishes.map(it => it.student)).filter(_ => rng.below(3) == 0)
  rows = world.wishes.map(request => {
    is_backwards = muddled.has(request.student)
    changes = request.changes.map(it => if is_backwards {
      "{it.to} {it.from}"
    } else {
      "{it.from} {it.to}"
    })

    "{request.student} {changes.join(" ")}"
  })

  with_school(world.roster, rows.map(row => row[..]), () => {
    make_trouble(world, seed +% 1, has_outsider: false)
    wishes = samples.wishes(rows.map(row => row[..]))
    for command in ["plan in.csv", "run in.csv"] {
      audit.expect_rows_in_place(world.roster, wishes, run_command(command).stdout)
    }
  })
}
