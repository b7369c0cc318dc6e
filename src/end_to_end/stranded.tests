// Students whom an earlier run stranded.
import random
import server/scenarios {
  CommandResult, Peers, read_file, run_command, set_disk_fault, set_peer, wait, write_file,
}
import ../audit
import ../fake_registrar { FakeRegistrar }
import ../main { with_school, with_world }
import ../requests { Request }
import ../samples { requests_file, school, three_full, trade, two_full }
import ../worlds
import ./helpers {
  expect_run, kill_run_after, make_trouble, start_run_until, stranding_report, with_ana_stranded,
}

with scenarios, Peers = FakeRegistrar()

const ana_is_stranded = "  STRANDED ana: A -> B, is in none of these"

test "later runs name a stranded student again and send no step, whichever file they're given" {
  with_ana_stranded(() => {
    sent = (Peers.history(), Peers.refusal_times())
    for rows in [trade, trade[1..]] {
      write_file("in.csv", requests_file(rows))
      report = """
        {ana_is_stranded}
        Not moved bo: B -> A (line {rows.size + 1}): the run stopped early
        0 granted, 1 not.
        Needs staff help: ana
        """
      expect_run(1, report, "stopped, since staff help is needed")
      expect (Peers.history(), Peers.refusal_times()) == sent
    }
  })
}

test "a student is forgotten once she's in the old section or the new one, but not in both" {
  with_ana_stranded(() => {
    Peers.relent()
    Peers.set_roster(school(["A 1 mon9-12 ana", "B 1 tue9-12 bo ana"]))
    expect run_command("run in.csv").stdout.starts_with("  STRANDED ana: A -> B, is in A and B\n")

    (sections, totals) = each(
      (two_full, "2 granted, 0 not."),
      (["A 1 mon9-12", "B 2 tue9-12 bo ana"], "1 granted, 0 not."),
    )
    Peers.set_roster(school(sections))
    run = run_command("run in.csv")
    expect run.exit_code == 0 and run.stdout.lines().last() == totals
    expect read_file("state/stranded.json") is none
  })
}

test "stranded students aren't looked for on another server, or dropped if they can't be read" {
  with_ana_stranded(() => {
    history = Peers.history()
    elsewhere = run_command("REGISTRAR_URL=https://elsewhere.example run in.csv")
    expect elsewhere.exit_code == 3 and elsewhere.stdout == ""
    expect elsewhere.stderr.contains("a student is stranded on")

    set_peer("registrar", :down)
    unread = run_command("run in.csv")
    expect unread.exit_code == 3 and unread.stdout == ""
    set_peer("registrar", :ok)
    expect run_command("run in.csv").exit_code == 1

    write_file("state/stranded.json", "[")
    expect run_command("run in.csv").exit_code == 3 and Peers.history() == history
  })
}

test "a student whom an unfinished swap leaves stranded is remembered" {
  with_school(school(two_full + ["C 1 wed9-12"]), trade, () => {
    Peers.intrude(after: "ana-A", step: "ana+C")
    kill_run_after("ana-A")
    for _ in 0..2 {
      run = run_command("run in.csv")
      expect run.exit_code == 1 and run.stdout.count(ana_is_stranded) == 1
      expect Peers.history() == "ana-A bo+A bo-A" and read_file("state/unfinished.json") is none
    }
  })
}

// An older release doesn't know of stranded students, and so may have begun another swap.
test "an unfinished swap is taken up first, and then everyone who is stranded is named" {
  with_ana_stranded(() => {
    record = read_file("state/stranded.json") else panic("ana is remembered")
    expect run_command("clear ana").exit_code == 0
    history = Peers.history()
    kill_run_after("{history} bo+A")
    write_file("state/stranded.json", record)

    wait(1m)
    Peers.set_roster(school(["A 1 mon9-12", "B 1 tue9-12"]))
    Peers.refuse("bo+A bo+B")
    run = run_command("run in.csv")
    expect run.exit_code == 1 and run.stdout.count("STRANDED") == 2
    expect run.stdout.ends_with("\nNeeds staff help: bo, ana\n")
    expect run_command("run in.csv").stdout.ends_with("\nNeeds staff help: ana, bo\n")
  })
}

test "a student who can't be remembered is still named, and her swap stays unfinished" {
  with_school(school(two_full), trade, () => {
    Peers.refuse("ana+A ana+B")
    process = start_run_until("ana-A")
    set_disk_fault(:full)
    expect process.wait_for_exit(1m) == 1 and process.stdout() == "{stranding_report}\n"
    expect process.stderr().contains("can't record who is stranded")
    expect read_file("state/unfinished.json") is not none
  })
}

test "plan names a student who is still stranded, and forgets nobody" {
  with_ana_stranded(() => {
    record = read_file("state/stranded.json")
    plan = run_command("plan in.csv")
    expect plan.exit_code == 0 and plan.stderr.starts_with("swaps: ana is stranded on ")
    expect plan.stdout == run_command("SWAPS_STATE=empty plan in.csv").stdout

    Peers.set_roster(school(two_full))
    placed = run_command("plan in.csv")
    expect placed.exit_code == 0 and placed.stderr == ""
    elsewhere = run_command("REGISTRAR_URL={scenarios.peer_address("other")} plan in.csv")
    expect elsewhere.exit_code == 0 and elsewhere.stderr == plan.stderr
    expect read_file("state/stranded.json") == record
  })
}

// Staff add the row's student to, or drop them from, any of the row's sections.
fn meddle(request: Request, edit rng: random.Rng) {
  var roster = Peers.current()
  for id in request.changes.flat_map(change => [change.from, change.to]) {
    edit students = roster.sections[id].students
    if rng.below(2) == 0 {
      students.add(request.student)
    } else {
      students.swap_remove(request.student)
    }
  }

  Peers.set_roster(roster)
}

test "in any school, runs change nothing and name the stranded, until each is placed or cleared" (
  seed: u32,
) {
  set_time_limit(300s)
  world = worlds.random_world(seed, has_pairs: true)
  with_world(world, () => {
    var rng = random.new(seed +% 2)
    make_trouble(world, seed +% 1, has_outsider: false)
    for request in world.wishes.filter(_ => rng.below(2) == 0) {
      for id, _ in world.roster.sections { Peers.refuse("{request.student}+{id}") }
    }

    var stranded = audit.stranded_rows(world.wishes, run_command("run in.csv").stdout)
    Peers.relent()
    while not stranded.is_empty() {
      for request in stranded.filter(_ => rng.below(2) == 0) { meddle(request, edit rng) }
      if rng.below(4) == 0 {
        student = stranded.remove(rng.below(stranded.size)).student
        expect run_command("clear {student}") == CommandResult { stdout: "cleared {student}\n" }
      }

      stranded.retain(request => audit.is_stranded(Peers.current(), request))
      rows = world.rows.filter(_ => rng.below(2) == 0)
      write_file("in.csv", requests_file(rows.map(row => row[..])))

      (roster, history) = (Peers.current(), Peers.history())
      run = run_command("run in.csv")
      expect audit.stranded_rows(world.wishes, run.stdout) == stranded
      expect run.exit_code == if stranded.is_empty() { 0 } else { 1 }
      if not stranded.is_empty() { expect Peers.history() == history }
      audit.expect_true_names(roster, world.wishes, Peers.current(), run.stdout)
    }
  })
}

test "whatever fails in a run that strands a student, the next names her and begins no other swap" {
  set_time_limit(300s)
  with_school(school(three_full + ["D 1 thu9-12"]), trade + ["cy C D"], () => {
    Peers.refuse("ana+A ana+B")
    _ = simulate(() => run_command("run in.csv"))
    for _ in 0..2 {
      run = run_command("run in.csv")
      expect run.exit_code == 1 and run.stdout.count(ana_is_stranded) == 1
      expect run.stdout.ends_with("\nNeeds staff help: ana\n")
        and not Peers.history().contains("cy")
    }
  })
}
