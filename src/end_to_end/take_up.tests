// Taking up an unfinished swap, whatever staff have done since.
import random
import server/scenarios { Peers, read_file, run_command, start_command, wait, write_file }
import ../audit
import ../fake_registrar { FakeRegistrar }
import ../main { with_school, with_world }
import ../model
import ../requests { Request }
import ../samples { requests_file, same_hour, school, three_full, trade, two_full }
import ../worlds
import ./helpers {
  cut_some_swap_short, kill_run_after, kill_run_between, refuse_adds_for, remembered_students,
  run_with_steps, strand_ana,
}

with scenarios, Peers = FakeRegistrar()

test "a student whom staff have placed meanwhile isn't given a second place" {
  with_school(school(two_full + ["C 1 wed9-12"]), trade, () => {
    Peers.intrude(after: "ana-A", step: "ana+C")
    kill_run_after("ana-A")
    expect run_command("run in.csv").stdout.contains("STRANDED ana")
    expect Peers.current().sections_of("ana") == ["C"]
      and Peers.current().sections_of("bo") == ["B"]
  })
}

// Cy has taken up another class, and so is left in A. Putting bo back would leave ana with nothing.
test "the next run doesn't walk a student back into the only place that another can have" {
  sections = three_full + ["X 9 fri9-12"]
  with_school(school(sections), ["ana A B", "bo B C", "cy C A"], () => {
    Peers.intrude(after: "bo-B", step: "cy+X")
    kill_run_after("ana-A cy+A cy-C bo+C")
    expect run_command("run in.csv").exit_code == 0
    expect Peers.history() == "ana-A cy+A cy-C bo+C bo-B ana+B"
  })
}

test "a student whom staff have put in her new section keeps it, and the section is named" {
  with_school(school(same_hour), trade, () => {
    strand_ana(is_killed: each(false, true))
    Peers.take_by_hand("ana+B")
    (run, steps) = run_with_steps()
    expect steps == "" and run.exit_code == 1 and run.stdout == """
      Swap 1, a circle of 2: an earlier run left it unfinished
        moved ana: A -> B
        stayed bo: B -> A
        EXTRA PLACE still in use in B
      Not moved bo: B -> A (line 3): the student couldn't be put back in B if a step failed, so staff must do this
      1 granted, 1 not.
      Needs staff help: section B

      """
  })
}

test "a run goes on if staff have made room for a stranded student in her new section" {
  with_school(school(same_hour), trade, () => {
    strand_ana(is_killed: each(false, true))
    Peers.take_by_hand("ana+B")
    Peers.set_capacity("B", 2)
    if each(false, true) { Peers.relent() }
    write_file("in.csv", requests_file(["cy C V"]))
    (run, steps) = run_with_steps()
    expect steps == "cy+V cy-C" and run.exit_code == 0
    expect run.stdout.contains("\n  moved ana: A -> B\n")
  })
}

test "a take-up sends a student on, if that safely gives back a place that staff took for another" {
  with_school(school(two_full), trade, () => {
    strand_ana()
    Peers.take_by_hand("ana+B")
    (run, steps) = run_with_steps()
    expect steps == "bo+A bo-B" and run.exit_code == 0
  })
}

test "a student is dropped first from an extra place, and has it back if the new one is refused" {
  with_school(school(["A 1 mon9-12 ana", "B 1+ mon9-12 bo"]), trade, () => {
    kill_run_between("ana-A ana+B", "bo-B")
    (refused, expected, last_line) = each(
      ("", "bo-B bo+A", "2 granted, 0 not."),
      ("bo+A ana+A", "bo-B bo+A bo+B ana-B ana+A ana+B", "Needs staff help: section B"),
    )
    Peers.refuse(refused)
    (run, steps) = run_with_steps()
    expect steps == expected and run.stdout.lines().last() == last_line
  })
}

// Only her going back would free B for bo, and staff have since moved X to the same hour.
test "a take-up names a section that a student has a clash in, rather than drop her first" {
  with_school(school(same_hour + ["X 1 sat9-12 ana"]), trade, () => {
    kill_run_between("ana-A bo-B ana+B", "bo+A")
    Peers.set_roster(school(["A 1 mon9-10", "B 1 mon9-12 ana", "X 1 mon11-12 ana"]))
    Peers.refuse("bo+A")
    (run, steps) = run_with_steps()
    expect steps == "bo+A" and run.exit_code == 1 and run.stdout == """
      Swap 1, a circle of 2: an earlier run left it unfinished
        moved ana: A -> B
        STRANDED bo: B -> A, is in none of these
        NO WAY BACK into B for a student who has a clash, so they weren't dropped
      1 granted, 0 not.
      Needs staff help: bo, section B

      """
  })
}

// Putting her back would let bo have B again.
test "a placed student is still left alone once she's forgotten, while the swap stays unfinished" {
  with_school(school(two_full), trade, () => {
    strand_ana()
    Peers.take_by_hand("ana+B bo-B")
    Peers.relent()
    refuse_adds_for("bo", 422)
    for _ in 0..2 {
      (run, steps) = run_with_steps()
      expect steps == "bo+A" and run.stdout.ends_with("\nNeeds staff help: bo\n")
      expect run_command("clear ana").exit_code == 2
    }
  })
}

test "a student whom staff place while the swap is being taken up is left alone" {
  with_school(school(two_full), trade, () => {
    strand_ana()
    refuse_adds_for("ana", 500)
    Peers.refuse("bo+A")
    process = start_command("run in.csv")
    wait(50s)
    Peers.take_by_hand("ana+B")
    _ = Peers.new_calls()
    expect process.wait_for_exit(10m) == 1
    expect Peers.new_calls().all(call => call.step.student == "bo")
  })
}

test "a swap that the last release left unfinished is taken up" {
  with_school(school(["A 1 mon9-12", "B 1 tue9-12"]), [], () => {
    swap = `{"requests":[{"line":2,"student":"ana","changes":[{"from":"A","to":"B"}]}]}`
    rest = `"swap":` + swap + `,"other_sections":{"ana":[]}}`
    write_file(
      "state/unfinished.json",
      "\{\"server\":\"{scenarios.peer_address("registrar")}\",{rest}",
    )
    expect run_command("run in.csv").exit_code == 0 and Peers.history() == "ana+A"
  })
}

// Staff put some of these students in their old sections or their new ones, and may make room.
fn place_some_by_hand(rows: [Request], edit rng: random.Rng) {
  for request in rows.filter(_ => rng.below(3) == 0) {
    Peers.set_roster(model.with_student_at(Peers.current(), request, rng.below(3) > 0))
  }

  for id, section in Peers.current().sections {
    if rng.below(6) == 0 { Peers.set_capacity(id, section.capacity + 1) }
  }
}

test "in any school, taking up a swap keeps what staff did, and drops nobody with no way back" (
  seed: u32,
  kind: u8,
) {
  set_time_limit(300s)
  world = worlds.mixed_world(seed, kind)
  with_world(world, () => {
    var rng = random.new(seed +% 2), placed = Set<Text>()
    rows = cut_some_swap_short(edit rng)
    write_file("in.csv", requests_file([]))
    while read_file("state/unfinished.json") is not none {
      place_some_by_hand(rows, edit rng)
      (found, remembered) = (Peers.current(), remembered_students())
      for request in rows.filter(it => remembered.has(it.student)) {
        if not audit.is_stranded(found, request) { placed.add(request.student) }
      }

      is_calm = rng.below(2) == 0
      if is_calm {
        Peers.relent()
      } else {
        refuse_adds_for(rows[rng.below(rows.size)].student, 422)
      }

      _ = Peers.new_calls()
      run = run_command("run in.csv")
      for call in Peers.new_calls() {
        expect not placed.has(call.step.student)
        if audit.drops_first(rows, call.roster, call.step) {
          expect model.could_return_with_extra_place(
            call.roster, call.step.student, call.step.section,
          )
        }
      }

      if is_calm and model.fewest_sent_back(found, rows, placed) is some(fewest) {
        expect run.exit_code == 0 and model.sent_back(found, rows, Peers.current()) <= fewest
      }
    }
  })
}
