// These tests run the real main against a fake registration server, on a simulated machine.
import server/scenarios {
  Behavior, CommandResult, Peers, run_command, set_peer, set_peer_behavior, write_file,
}
import ./fake_registrar { FakeRegistrar }
import ./roster { Roster }
import ./samples { requests_file, school }

with scenarios

with Peers = FakeRegistrar()

fn with_school(roster: Roster, rows: [Str], story: fn()) {
  Peers.set_roster(roster)
  scenarios.run(
    main,
    autostart: false,
    settings: fake_registrar.settings().map(it => it[..]),
    files: [("in.csv", requests_file(rows))],
    story,
  )
}

const two_full: List<Str> = ["A 1 mon9-12 ana", "B 1 tue9-12 bo"]
const trade: List<Str> = ["ana A B", "bo B A"]

// ## Planning

test "plan shows each swap's steps, and why the other requests wait" {
  sections = two_full
    + ["C 1+ wed9-12 cy", "D 1 thu9-12 dee", "E 2 fri9-12 ed", "F 1 fri10-11 flo", "G 1 mon9-12 ed"]
  rows =
    trade + ["cy C D", "dee D C", "ana A E", "ed G F", "flo F Z", "flo A B", "ed E C", "flo F E"]
  with_school(school(sections), rows, () => {
    expected = """
      Swap 1, a circle of 2
        move ana: A -> B
        move bo: B -> A
          drop ana from A (before the new place is held)
          add bo to A
          drop bo from B
          add ana to B
      Swap 2, a circle of 2
        move cy: C -> D
        move dee: D -> C
          add dee to C (extra place)
          drop dee from D
          add cy to D
          drop cy from C
      Swap 3, a chain of 1
        move flo: F -> E
          drop flo from F (before the new place is held)
          add flo to E
      Not moved ed: G -> F (line 7): F clashes with E
      Not moved flo: A -> B (line 9): the student isn't in A
      Not moved ed: E -> C (line 10): no chain or circle was found that frees a place
      5 would be granted, 3 not. Nothing was changed.

      """
    expect run_command("plan in.csv") == CommandResult { stdout: expected }
  })
}

test "a name can't forge a line of the report" {
  with_school(school(two_full), ["\"x\nSwap\" A Z"], () => {
    expect run_command("plan in.csv").stdout.lines()[0]
      == "Not moved x\u{fffd}Swap: A -> Z (line 2): there's no section Z"
  })
}

test "a mistake in the file or the settings ends with 2" {
  with_school(school(two_full), trade, () => {
    expect run_command("plan missing.csv").exit_code == 2
    expect run_command("REGISTRAR_URL= plan in.csv").exit_code == 2
    write_file("in.csv", requests_file(["ana A A"]))
    expect run_command("plan in.csv")
      == CommandResult { exit_code: 2, stderr: "swaps: line 2: the row names a section twice\n" }
  })
}

test "a server that can't be read ends with 3" {
  with_school(school(two_full), trade, () => {
    set_peer_behavior(
      "registrar",
      each(
        Behavior { response: :down },
        Behavior { response: :stall },
        Behavior { response: :status(401) },
        Behavior { body: "<html>" },
      ),
    )
    run = run_command("plan in.csv")
    expect run.exit_code == 3 and run.stdout == ""
    expect run.stderr.starts_with("swaps: can't read the sections: ")
  })
}
