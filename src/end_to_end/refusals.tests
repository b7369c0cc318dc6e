// Students whom the server has refused to add.
import random
import server/scenarios { Peers, run_command, write_file }
import ../audit
import ../fake_registrar { FakeRegistrar }
import ../main { with_school, with_world }
import ../model
import ../samples { requests_file, same_hour, school, trade, two_full }
import ../worlds
import ./helpers {
  kill_run_between, later, no_place, refuse_adds_for, run_with_steps, some_options, start_run_until,
}

with scenarios, Peers = FakeRegistrar()

const not_tried = "not tried, since the server refused this student earlier"

test "a student who has been refused isn't dropped first for her second choice" {
  with_school(school(same_hour), ["ana A V"] + trade, () => {
    refuse_adds_for("ana")
    (run, steps) = run_with_steps()
    expect steps == "ana+V" and run.exit_code == 0 and run.stdout.ends_with("""
      Not moved ana: A -> V (line 2): the server refused to add ana to V (on hold)
      Not moved ana: A -> B (line 3): {not_tried}
      Not moved bo: B -> A (line 4): {no_place}
      0 granted, 3 not.

      """)
  })
}

test "a student who has been refused still gets a choice that needs no drop first" {
  with_school(
    school(same_hour),
    each(["ana A V", "ana A W"], ["ana A V"] + trade + ["ana A W"]),
    () => {
      Peers.refuse("ana+V")
      expect run_command("run in.csv").exit_code == 0 and Peers.history().starts_with("ana+W ana-A")
    },
  )
}

test "a circle is opened by a student who hasn't been refused, if it has one" {
  with_school(school(two_full + ["V 1 thu9-12"]), ["ana A V"] + trade, () => {
    refuse_adds_for("ana")
    (first, first_steps) = run_with_steps()
    expect first_steps == "ana+V bo-B ana+B bo+B" and first.exit_code == 0
    expect first.stdout.ends_with("\n0 granted, 3 not.\n")
    expect Peers.current() == school(two_full + ["V 1 thu9-12"])

    // The next run doesn't know of that refusal.
    Peers.refuse("bo+V")
    write_file("in.csv", requests_file(["ana A V", "bo B V"] + trade))
    (run, steps) = run_with_steps()
    expect steps == "ana+V bo+V" and run.stdout.contains("ana: A -> B (line 4): {not_tried}\n")
  })
}

test "a refusal in a walk back is remembered, even in that of an earlier run's swap" {
  with_school(school(same_hour + ["D 1 sat9-12 ana", "E 1 sat9-12"]), ["ana A B", "bo B V"], () => {
    kill_run_between("bo+V bo-B ana-A", "ana+B")
    Peers.refuse("ana+A")
    write_file("in.csv", requests_file(["ana D E"]))
    (run, steps) = run_with_steps()
    expect steps == "ana+A ana+B" and run.stdout.contains("(line 2): {not_tried}\n")
  })
}

// Without the limit, the trade would be withheld, and so cy would go next.
test "a swap that's withheld doesn't stop a limited run, and isn't left for later" {
  with_school(
    school(same_hour),
    each(["ana A V"] + trade + ["cy C W"], ["ana A V", "cy C W"] + trade),
    () => {
      refuse_adds_for("ana")
      run = run_command("run in.csv --limit 1")
      expect Peers.history() == "cy+W cy-C" and run.stdout.contains(not_tried)
      expect not run.stdout.contains(later)
    },
  )
}

test "a change of timetable doesn't have a refused student dropped first, even in a swap" {
  sections: [Str] = ["A 1 mon9-12 ana", "B 1 tue9-12 bo", "V 1 thu9-12", "W 1 fri9-12"]
  with_school(school(sections), ["ana A V", "ana A B", "bo B W"], () => {
    Peers.refuse("ana+V")
    Peers.put_off("bo-B")
    process = start_run_until("bo+W")
    Peers.set_roster(school(["A 1 mon9-12 ana", "B 1 mon9-12 bo", "V 1 thu9-12", "W 1 fri9-12 bo"]))
    expect process.wait_for_exit(5m) == 0 and not Peers.history().contains("ana")
    expect process.stdout()
      .contains("ana couldn't move, since the server refused this student earlier")
  })
}

test "the swap that got a student's 409 drops her first to make her pair whole, and she stays" {
  sections: [Str] = ["L1 1 mon9-10 ana", "L2 1 mon9-10", "W1 1 wed9-12 ana", "W2 1 wed9-12"]
  with_school(school(sections), ["ana L1 L2 W1 W2"], () => {
    Peers.set_reason("no")
    Peers.refuse("ana+W2")
    (run, steps) = run_with_steps()
    expect steps == "ana-L1 ana+L2 ana-W1 ana+W2 ana+W1 ana-L2 ana+L1"
    expect run.exit_code == 0 and run.stdout == """
      Swap 1, a chain of 1: the server refused to add ana to W2 (no)
        stayed ana: L1 -> L2, W1 -> W2
      Not moved ana: L1 -> L2, W1 -> W2 (line 2): the server refused to add ana to W2 (no)
      0 granted, 1 not.

      """
  })
}

test "a pair that a refusal has left half made is still undone, though that takes a drop first" {
  sections: [Str] = ["L1 1 mon9-10 ana", "L2 1 mon9-10", "W1 1 wed9-12 ana", "W2 1 wed9-12"]
  with_school(school(sections), ["ana L1 L2 W1 W2", "ana L1 L2"], () => {
    Peers.refuse("ana+W2")
    expect run_with_steps().1 == "ana-L1 ana+L2 ana-W1 ana+W2 ana+W1 ana-L2 ana+L1"

    // That drop isn't made if she would be stranded anyway.
    Peers.intrude(after: "ana-W1", step: "zed+W1")
    expect run_with_steps().1 == "ana-L1 ana+L2 ana-W1 ana+W2"
  })
}

test "in any school, a refused student is never dropped first, or withheld without need" (
  seed: u32,
  kind: u8,
  choice: u8,
) {
  set_time_limit(300s)
  world = worlds.mixed_world(seed, kind)
  with_world(world, () => {
    var rng = random.new(seed +% 2)
    for move in world.wishes.flat_map(request => request.moves()) {
      if rng.below(3) == 0 { Peers.refuse("{move.student}+{move.to}") }
    }

    run = run_command("run in.csv {some_options(choice)}")
    calls = Peers.new_calls()
    audit.expect_care_after_refusals(world.roster, world.wishes, calls, run.stdout)

    // Someone else can step out of a circle first, so it takes a clash or a second such student.
    refused = Set.of(calls.filter(it => it.status == 409).map(it => it.step.student))
    for row in world.wishes.filter(it => run.stdout.contains("(line {it.line}): {not_tried}")) {
      sections = world.roster.sections
      has_clash = row.changes.any(left => {
        row.changes.any(joined => model.share_an_hour(sections[left.from], sections[joined.to]))
      })

      expect refused.has(row.student) and (has_clash or refused.size > 1)
    }
  })
}
