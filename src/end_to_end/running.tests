// Runs that get to their report, with refusals, outsiders and a failing server.
import server/scenarios { Behavior, Peers, run_command, set_peer_behavior, start_command, wait }
import ../fake_registrar { FakeRegistrar }
import ../main { with_school }
import ../samples { same_hour, school, three_full, trade, two_full }
import ./helpers { expect_run }

with scenarios, Peers = FakeRegistrar()

test "run grants what it can, and a second run changes nothing" {
  with_school(school(three_full), trade + ["cy C A"], () => {
    waiting = "Not moved cy: C -> A (line 4): no chain or circle was found that frees a place"
    expect_run(0, """
      Swap 1, a circle of 2: done
        moved ana: A -> B
        moved bo: B -> A
      {waiting}
      2 granted, 1 not.
      """)
    expect_run(0, """
      {waiting}
      Already in place ana: A -> B (line 2)
      Already in place bo: B -> A (line 3)
      0 granted, 1 not.
      """)
    expect Peers.history() == "ana-A bo+A bo-B ana+B"
  })
}

test "after a refusal, the others are planned again without that request" {
  with_school(school(three_full), trade + ["bo B C", "cy C A"], () => {
    Peers.refuse("bo+A")
    expect_run(0, """
      Swap 1, a circle of 2: the server refused to add bo to A (on hold)
        stayed ana: A -> B
        stayed bo: B -> A
      Swap 2, a circle of 3: done
        moved ana: A -> B
        moved bo: B -> C
        moved cy: C -> A
      3 granted, 0 not.
      """)
  })
}

test "after a refusal, an earlier row's second choice comes before the swaps that were planned" {
  with_school(
    school(two_full + ["C 1 wed9-12", "D 1 thu9-12"]),
    ["ana A C", "ana A D", "bo B D"],
    () => {
      Peers.refuse("ana+C")
      expect run_command("run in.csv").exit_code == 0 and Peers.history() == "ana+D ana-A"
    },
  )
}

test "with a longer --settle, a step that the server takes very late is taken once" {
  with_school(school(two_full), trade, () => {
    set_peer_behavior("registrar", Behavior { path: "/add", response: :late(110s) })
    expect run_command("run in.csv --settle 2m").exit_code == 0
    wait(5m)
    expect Peers.history() == "ana-A bo+A bo-B ana+B"
  })
}

test "a student whose place is taken from outside is named, and the run stops" {
  with_school(school(three_full + ["D 1 thu9-12"]), trade + ["cy C D"], () => {
    Peers.intrude(after: "bo-B", step: "zed+B")
    report = """
      Swap 1, a circle of 2: the server refused to add ana to B (the section is full)
        STRANDED ana: A -> B, is in none of these
        moved bo: B -> A
      Not moved cy: C -> D (line 4): the run stopped early
      1 granted, 1 not.
      Needs staff help: ana
      """
    expect_run(1, report, "stopped, since staff help is needed")
  })
}

test "a student whom the server won't drop can strand another, and both are named" {
  with_school(school(two_full + ["V 1 thu9-12"]), trade, () => {
    Peers.set_reason("no")
    Peers.refuse("bo-A bo-B bo-V")
    report = """
      Swap 1, a circle of 2: the server refused to drop bo from B (no)
        STRANDED ana: A -> B, is in none of these
        STRANDED bo: B -> A, is in A and B
      0 granted, 0 not.
      Needs staff help: ana, bo
      """
    expect_run(1, report, "stopped, since staff help is needed")
  })
}

test "an extra place that can't be given back is kept and reported, and nobody is put out" {
  with_school(school(["A 1 mon9-12 ana", "B 1+ tue9-12 bo"]), trade, () => {
    Peers.intrude(after: "ana-A", step: "zed+A")
    report = """
      Swap 1, a circle of 2: the server refused to add bo to A (the section is full)
        moved ana: A -> B
        stayed bo: B -> A
        EXTRA PLACE still in use in B
      Not moved bo: B -> A (line 3): the server refused to add bo to A (the section is full)
      1 granted, 1 not.
      Needs staff help: section B
      """
    expect_run(1, report, "stopped, since staff help is needed")
    expect run_command("run in.csv").exit_code == 0  // A section isn't remembered.
  })
}

// Ana gets back into A by its extra place, since cy can't go back and so is about to leave A.
test "an extra place that a walk back takes in an original section is reported" {
  sections: [Str] = [
    "A 2+ mon9-12 ana cy",
    "B 1 mon9-12 bo",
    "D 1 mon9-12",
    "X 1 tue9-12 cy",
    "Y 1 wed9-12",
  ]
  with_school(school(sections), ["ana A B", "bo B X", "cy X Y A D"], () => {
    Peers.intrude(after: "ana-A", step: "zed+A")
    Peers.refuse("ana+B cy+X cy-A")
    report = run_command("run in.csv").stdout
    expect Peers.lent_places() == Set.of(["A"])
    expect report.contains("\n  EXTRA PLACE still in use in A\n")
    expect report.ends_with("Needs staff help: cy, section A\n")
  })
}

test "a swap isn't begun once someone has taken its vacancy, or a class that clashes" {
  sections: [Str] = [
    "A 1 mon9-12 ana", "B 1 tue9-12", "C 1 wed9-12 cy", "D 1 wed9-12", "E 1 wed9-12",
  ]
  with_school(school(sections), ["ana A B", "cy C D"], () => {
    Peers.intrude(after: "ana+B", step: each("zed+D", "cy+E"))
    expect_run(0, """
      Swap 1, a chain of 1: done
        moved ana: A -> B
      Not moved cy: C -> D (line 3): enrollments changed during the run, so try it again
      1 granted, 1 not.
      """)
    expect Peers.history() == "ana+B ana-A"
  })
}

// Staff give cy a class that clashes with C. Had the circle begun, cy couldn't have gone back, and
// the one refusal would have stranded dee.
test "a circle isn't begun once one of its drops can no longer be undone" {
  sections: [Str] = [
    "A 1 mon9-12 ana", "B 1 tue9-12", "C 1 wed9-12 cy", "D 1 thu9-12 dee", "X 1 wed11-13",
  ]
  with_school(school(sections), ["ana A B", "cy C D", "dee D C"], () => {
    Peers.intrude(after: "ana+B", step: "cy+X")
    Peers.refuse("dee+C")
    expect_run(0, """
      Swap 1, a chain of 1: done
        moved ana: A -> B
      Not moved cy: C -> D (line 3): enrollments changed during the run, so try it again
      Not moved dee: D -> C (line 4): no chain or circle was found that frees a place
      1 granted, 2 not.
      """)
    expect Peers.history() == "ana+B ana-A"
  })
}

test "a failing server stops the run, once everyone is back" {
  with_school(school(two_full), trade, () => {
    Peers.refuse("ana+B", 500)
    report = """
      Swap 1, a circle of 2: the server failed to add ana to B (on hold)
        stayed ana: A -> B
        stayed bo: B -> A
      Not moved ana: A -> B (line 2): the server failed to add ana to B (on hold)
      Not moved bo: B -> A (line 3): the run stopped early
      0 granted, 2 not.
      """
    expect_run(3, report, "stopped, since the server is failing")
    expect Peers.current() == school(two_full)
  })
}

// B is closed. Bo has to leave C before he finds that out, and then needs that add a second time.
test "a step that got through at its last try is sent again when the walk back needs it" {
  with_school(school(two_full + ["C 1 tue9-12"]), ["ana A B", "bo B C"], () => {
    Peers.put_off("bo+C")
    Peers.refuse("ana+B bo+B")
    expect run_command("run in.csv").exit_code == 0 and Peers.history() == "bo-B bo+C bo-C bo+C"
  })
}

test "a step that fails isn't reported with the answer to another" {
  with_school(school(two_full), trade, () => {
    Peers.put_off("bo+A")
    Peers.refuse("ana+B", 200)
    expect run_command("run in.csv").stdout
      .lines()[0]
      .ends_with("add ana to B (the server confirms it, but its roster doesn't show it)")
  })
}

test "a trade is done although the server is busy for two seconds, and asks for no wait" {
  with_school(school(same_hour), trade, () => {
    Peers.refuse("ana+A ana+B bo+A bo+B", 429)
    Peers.set_retry_after("0")
    process = start_command("run in.csv")
    while Peers.refusal_times().is_empty() { wait(1ms) }
    wait(2s)
    Peers.relent()
    expect process.wait_for_exit(1m) == 0 and process.stdout().ends_with("\n2 granted, 0 not.\n")
  })
}
