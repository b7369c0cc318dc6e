// Runs that are cut off by a crash, a signal or a lost server.
import tasks
import server/scenarios {
  Behavior, Peers, read_file, run_command, set_disk_fault, set_peer, set_peer_behavior,
  start_command, wait, write_file,
}
import ../fake_registrar { FakeRegistrar }
import ../main { with_school }
import ../samples { requests_file, school, three_full, trade, two_full }
import ./helpers { kill_run_after, later, start_run_until }

with scenarios, Peers = FakeRegistrar()

test "the next run walks back the swap of one that was killed" {
  with_school(school(two_full), trade, () => {
    kill_run_after("ana-A")
    write_file("in.csv", requests_file([]))
    run = run_command("run in.csv")
    expect run.exit_code == 0 and run.stdout == """
      Swap 1, a circle of 2: an earlier run left it unfinished
        stayed ana: A -> B
        stayed bo: B -> A
      0 granted, 0 not.

      """
    expect Peers.history() == "ana-A bo+A bo-A ana+A" and read_file("state/unfinished.json") is none
  })
}

test "a take-up waits for the killed run's last call, for as long as --settle says" {
  with_school(school(two_full), trade, () => {
    set_peer_behavior("registrar", Behavior { path: "/drop", response: :late(110s) })
    process = start_command("run in.csv --settle 2m")
    wait(1s)
    process.signal(:kill)
    set_peer_behavior("registrar", Behavior { path: "/drop" })

    write_file("in.csv", requests_file([]))
    expect run_command("run in.csv --settle 2m").exit_code == 0
    wait(5m)
    expect Peers.history() == "ana-A ana+A"
  })
}

test "an unfinished swap isn't applied to another server, or dropped if it can't be read" {
  with_school(school(two_full), trade, () => {
    kill_run_after("ana-A")
    expect run_command("plan in.csv").stderr.contains("a swap is unfinished")
    elsewhere = run_command("REGISTRAR_URL=https://elsewhere.example run in.csv")
    expect elsewhere.exit_code == 3 and elsewhere.stderr.contains("a swap is unfinished on")

    write_file("state/unfinished.json", "[")
    expect run_command("run in.csv").exit_code == 3
    wait(1m)
    expect Peers.history() == "ana-A bo+A"
  })
}

test "if the server is lost in a swap, its students are named, and a later run puts it right" {
  with_school(school(two_full), trade, () => {
    process = start_run_until("ana-A")
    set_peer("registrar", :down)
    expect process.wait_for_exit(10m) == 1
    expect process.stdout() == """
      Swap 1, a circle of 2: the server was lost partway
        STRANDED ana: A -> B, or perhaps not, since it couldn't be checked
        STRANDED bo: B -> A, or perhaps not, since it couldn't be checked
      Needs staff help: ana, bo

      """
    expect run_command("run in.csv").exit_code == 1

    set_peer("registrar", :ok)
    expect run_command("run in.csv").exit_code == 0
    expect Peers.current() == school(["A 1 mon9-12 bo", "B 1 tue9-12 ana"])
  })
}

test "a student who's stranded by the server's errors is put right by a later run" {
  with_school(school(two_full), trade, () => {
    Peers.refuse("bo+A ana+A", 500)
    expect run_command("run in.csv").stdout.ends_with("Needs staff help: ana\n")
    Peers.relent()
    expect run_command("run in.csv").exit_code == 0
    expect Peers.current() == school(["A 1 mon9-12 bo", "B 1 tue9-12 ana"])
  })
}

test "no swap is begun unless it can be recorded" {
  with_school(school(two_full), trade, () => {
    set_disk_fault(:full)
    expect run_command("run in.csv").exit_code == 3 and Peers.history() == ""
  })
}

test "two runs at once don't both move the students" {
  with_school(school(two_full), trade, () => {
    runs = simulate(only: [], () => tasks.map_index(2, _ => run_command("run in.csv")))
    expect runs.all(run => run.exit_code == 0 or run.stderr == "swaps: another run is under way\n")
    expect Peers.history() == "ana-A bo+A bo-B ana+B"
  })
}

test "Ctrl-C lets the swap end, and no other begins" {
  with_school(school(three_full + ["D 1 thu9-12"]), trade + ["cy C D"], () => {
    process = start_run_until("ana-A")
    process.signal(each(:int, :term, :hup))
    expect process.wait_for_exit(1m) == 3 and Peers.history() == "ana-A bo+A bo-B ana+B"
    expect process.stdout().ends_with("(line 4): the run stopped early\n2 granted, 1 not.\n")
  })
}

test "a swap isn't begun after Ctrl-C, if that came while its roster was being read" {
  with_school(school(two_full), trade, () => {
    set_peer("registrar", :slow(5s))
    process = start_command("run in.csv")
    wait(6s)
    process.signal(:int)
    expect process.wait_for_exit(2m) == 3 and Peers.history() == ""
  })
}

test "whenever a signal comes, only the swap that has had a step is finished" {
  with_school(school(three_full + ["D 1 thu9-12"]), trade + ["cy C D"], () => {
    set_peer("registrar", :slow(1s))
    process = start_command("run in.csv")
    wait(500ms + 1s * each(0..12))  // This is during each of the run's calls.
    process.signal(:term)
    wait(1s)  // The server acts on the call that was on its way, and on no later one yet.
    so_far = Peers.history()

    ends: [Str] = ["", "ana-A bo+A bo-B ana+B", "ana-A bo+A bo-B ana+B cy+D cy-C"]
    end = ends.first_where(it => it.starts_with(so_far)) else panic("those are the steps")
    expect process.wait_for_exit(1m) == if end == ends[2] { 0 } else { 3 }
    expect Peers.history() == end
  })
}

test "a swap whose report is lost is reported by the next run" {
  with_school(school(two_full), trade, () => {
    process = start_run_until("ana-A")
    process.close_output()
    expect process.wait_for_exit(1m) == 3
    expect run_command("run in.csv").stdout.starts_with("Swap 1, a circle of 2: done\n  moved ana")
    expect Peers.history() == "ana-A bo+A bo-B ana+B"
  })
}

test "a row that an unfinished swap has moved isn't also in place, even on another line" {
  with_school(school(three_full), trade, () => {
    kill_run_after("ana-A bo+A bo-B")
    write_file("in.csv", requests_file(["cy A C"] + trade))
    expect run_command("run in.csv").stdout == """
      Swap 1, a circle of 2: done
        moved ana: A -> B
        moved bo: B -> A
      Already in place cy: A -> C (line 2)
      2 granted, 0 not.

      """
  })
}

test "a row that was in place is listed even if the server is then lost" {
  with_school(school(three_full), trade + ["cy A C"], () => {
    process = start_run_until("ana-A")
    set_peer("registrar", :down)
    expect process.wait_for_exit(10m) == 1
    expect process.stdout()
      .ends_with("\nAlready in place cy: A -> C (line 4)\nNeeds staff help: ana, bo\n")
  })
}
