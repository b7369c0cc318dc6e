// `clear`, with which staff have a stranded student forgotten.
import random
import server/scenarios {
  CommandResult, Peers, read_file, run_command, set_peer, start_command, wait, write_file,
}
import ../fake_registrar { FakeRegistrar }
import ../main { with_school, with_world }
import ../samples { requests_file, same_hour, school, trade, two_full }
import ../worlds
import ./helpers {
  cut_some_swap_short, expect_run, refuse_adds_for, remembered_students, run_with_steps, strand_ana,
  with_ana_stranded,
}

with scenarios, Peers = FakeRegistrar()

test "clear forgets a student, with no server settings, and the next run goes on" {
  with_ana_stranded(() => {
    set_peer("registrar", :down, optional: true)
    expect run_command("REGISTRAR_URL= REGISTRAR_TOKEN= clear ana")
      == CommandResult { stdout: "cleared ana\n" }
    expect run_command("clear ana").exit_code == 2

    set_peer("registrar", :ok)
    expect_run(0, """
      Swap 1, a chain of 1: done
        moved bo: B -> A
      Not moved ana: A -> B (line 2): the student isn't in A
      1 granted, 1 not.
      """)
  })
}

test "clear forgets nobody else" {
  with_school(school(two_full), trade, () => {
    Peers.refuse("bo-A bo-B")
    expect run_command("run in.csv").stdout.ends_with("\nNeeds staff help: ana, bo\n")
    expect run_command("clear an").exit_code == 2 and run_command("clear ana").exit_code == 0
    expect run_command("run in.csv").stdout.ends_with("\nNeeds staff help: bo\n")
  })
}

test "clear leaves the rest of an unfinished swap for the next run" {
  with_school(school(two_full), trade, () => {
    Peers.refuse("bo+A ana+A", 500)
    expect run_command("run in.csv").exit_code == 1 and run_command("clear ana").exit_code == 0
    expect run_command("run in.csv").stdout
      .starts_with("Swap 1, a chain of 1: an earlier run left it unfinished\n  stayed bo: B -> A\n")
  })
}

test "a swap is over once its only student is cleared, but not if its record can't be read" {
  with_school(school(["A 1 mon9-12 ana", "B 1 mon9-12"]), ["ana A B"], () => {
    refuse_adds_for("ana", 403)
    expect run_command("run in.csv").exit_code == 1
    record = read_file("state/unfinished.json") else panic("the swap is unfinished")
    write_file("state/unfinished.json", "[")
    expect run_command("clear ana").exit_code == 3

    write_file("state/unfinished.json", record)
    expect run_command("clear ana").exit_code == 0 and read_file("state/unfinished.json") is none
  })
}

test "clear is kept out during a run" {
  with_ana_stranded(() => {
    set_peer("registrar", :slow(5s))
    process = start_command("run in.csv")
    wait(1s)
    expect run_command("clear ana")
      == CommandResult { exit_code: 3, stderr: "swaps: another run is under way\n" }
    expect process.wait_for_exit(1m) == 1 and run_command("clear ana").exit_code == 0
  })
}

test "once a student is cleared, her unfinished swap no longer holds up the others" {
  with_school(school(same_hour), trade, () => {
    refuse_adds_for("ana", 403)
    expect run_command("run in.csv").exit_code == 1
    record = read_file("state/unfinished.json")
    expect run_command("clear bo").exit_code == 2 and read_file("state/unfinished.json") == record
    expect run_command("clear ana") == CommandResult { stdout: "cleared ana\n" }

    write_file("in.csv", requests_file(["bo B A", "cy C V"]))
    for expected in ["bo-B bo+A cy+V cy-C", ""] {
      (run, steps) = run_with_steps()
      expect steps == expected and run.exit_code == 0 and not run.stdout.contains("ana")
    }
  })
}

test "in any school, staff can get runs going again, and the cleared are neither moved nor named" (
  seed: u32,
  kind: u8,
) {
  set_time_limit(300s)
  world = worlds.mixed_world(seed, kind)
  with_world(world, () => {
    var rng = random.new(seed +% 2), cleared = Set<Text>()
    rows = cut_some_swap_short(edit rng)
    statuses = [403, 404, 422, 500]
    for request in rows.filter(_ => rng.below(2) == 0) {
      refuse_adds_for(request.student, statuses[rng.below(statuses.size)])
    }

    // Each time, staff clear one student, or else make room in any section that needs it.
    write_file("in.csv", requests_file([]))
    last_round = 2 * rows.size + 2
    for round in 0..=last_round {
      (run, steps) = run_with_steps()
      expect not cleared.any(
        student => steps.contains(student) or run.stdout.contains(" {student}:")
      )
      if run.exit_code == 0 { return }
      expect round < last_round

      if remembered_students().keys().last() is some(student) {
        expect run_command("clear {student}").exit_code == 0
        cleared.add(student)
      } else {
        for id, section in Peers.current().sections {
          Peers.set_capacity(id, max(section.capacity, section.students.size))
        }
      }
    }
  })
}

test "whatever fails in clear, a student who has been forgotten is out of her swap" {
  with_school(school(same_hour), trade, () => {
    strand_ana()
    cleared = simulate(() => run_command("clear ana"))

    // The simulation may cut the power after one more command, which can undo a clear that failed.
    _ = run_command("plan in.csv")
    if remembered_students().has("ana") {
      expect cleared.exit_code != 0 and run_command("clear ana").exit_code == 0
    }

    (run, steps) = run_with_steps()
    expect steps == "bo-B bo+A" and run.exit_code == 0 and run.stdout.contains("  stayed bo")
  })
}
