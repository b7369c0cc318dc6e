// Reading the sections, from a server that may be down, busy, wrong or lagging.
import random
import server/scenarios {
  Behavior, CommandResult, Peers, run_command, set_peer, set_peer_behavior, start_command, wait,
}
import ../fake_registrar { FakeRegistrar }
import ../main { with_school, with_world }
import ../samples { school, trade, two_full }
import ../worlds
import ./helpers { make_trouble, start_run_until, stranding_report }

with scenarios, Peers = FakeRegistrar()

test "a read waits out a busy server, even one that asks for no wait" {
  with_school(school(two_full), trade, () => {
    busy = Behavior { response: :status(each(408, 429)), headers: [("retry-after", "0")] }
    set_peer_behavior("registrar", busy)
    process = start_command("plan in.csv")
    wait(7s)
    set_peer_behavior("registrar", Behavior {})
    expect process.wait_for_exit(1m) == 0
  })
}

test "a server that can't be read ends with 3" {
  with_school(school(two_full), trade, () => {
    set_peer_behavior(
      "registrar",
      each(
        Behavior { response: :down },
        Behavior { response: :stall },
        Behavior { response: :status(401) },
        Behavior { body: "<html>" },
      ),
    )
    run = run_command("plan in.csv")
    expect run.exit_code == 3 and run.stdout == ""
    expect run.stderr.starts_with("swaps: can't read the sections: ")
  })
}

const kiln =
  `{"capacity": 1, "students": [], "meetings": [{"day": "fri", "start": "21:00", "end": "24:00"}]}`

test "a class may end at midnight" {
  with_school(school(two_full), trade, () => {
    Peers.list_raw_section("KILN", kiln)
    expect run_command("run in.csv").exit_code == 0 and Peers.history() == "ana-A bo+A bo-B ana+B"
  })
}

test "a class that ends before it starts stops the run, and is named" {
  with_school(school(two_full), trade, () => {
    Peers.list_raw_section("KILN", kiln.replace("24:00", "20:00"))
    run = run_command("run in.csv")
    expect run.exit_code == 3 and run.stderr.contains("KILN") and Peers.history() == ""
  })
}

test "whatever is wrong with a section, and whatever it's called, the message names it" {
  (good, bad) = each(
    ("21:00", "24:00"),
    ("24:00", "24:01"),
    ("fri", "Friday"),
    ("meetings", "times"),
    (": 1,", ": -1,"),
    ("[],", `["cy", "cy"],`),
    (kiln, "null"),
  )
  id = each("KILN", "101", "Kiln room 2.b [é]", "K".repeat(300))
  with_school(school(two_full), trade, () => {
    Peers.list_raw_section("FINE", kiln.replace("24:00", "22:00"))
    Peers.list_raw_section(id, kiln.replace(good, bad))
    for command in ["plan in.csv", "run in.csv"] {
      run = run_command(command)
      expect run.exit_code == 3 and run.stdout == "" and Peers.history() == ""
      expect run.stderr.contains(id) and not run.stderr.contains("FINE")
    }
  })
}

test "a section that's listed twice is named" {
  with_school(school(two_full), trade, () => {
    for _ in 0..2 { Peers.list_raw_section("KILN", kiln) }
    run = run_command("run in.csv")
    expect run.exit_code == 3 and run.stderr.contains("KILN")
  })
}

test "a section that can't be read in the middle of a swap is named" {
  with_school(school(two_full), trade, () => {
    process = start_run_until("ana-A")
    Peers.list_raw_section("KILN", kiln.replace("24:00", "20:00"))
    expect process.wait_for_exit(10m) == 1 and process.stderr().contains("KILN")
  })
}

// Ana has no place when the server stops giving its roster, and it's back four minutes later.
fn expect_outage_is_waited_out(outage: Behavior) {
  with_school(school(two_full), trade, () => {
    Peers.refuse("bo+A", 502)
    process = start_run_until("ana-A")
    set_peer_behavior("registrar", outage)
    wait(4m)
    Peers.relent()
    set_peer_behavior("registrar", Behavior {})
    expect process.wait_for_exit(2m) == 0
    expect Peers.current() == school(["A 1 mon9-12 bo", "B 1 tue9-12 ana"])
  })
}

test "a maintenance page in the middle of a swap is waited out" {
  expect_outage_is_waited_out(Behavior { body: "<html>Back soon</html>" })
}

fn each_outage() -> Behavior {
  statuses = [204, 302, 400, 401, 403, 404, 408, 409, 429, 500, 501, 502, 503, 504, 507, 521]
  bodies: [Str] = ["", "[]", `{"error": "try later"}`, `{"sections": {`]
  others: List<scenarios.PeerResponse> = [:down, :drop, :stall]
  each(
    statuses.map(status => Behavior { response: :status(status) })
      + bodies.map(body => Behavior { body: "{body}" })
      + others.map(response => Behavior { response })
  )
}

test "any answer in the middle of a swap that isn't the roster is waited out" {
  expect_outage_is_waited_out(each_outage())
}

test "a swap is finished on a server that becomes slow, and stays so" {
  with_school(school(two_full), trade, () => {
    process = start_run_until("ana-A")
    set_peer("registrar", :slow(each(12s, 30s)))
    expect process.wait_for_exit(10m) == 3 and Peers.history() == "ana-A bo+A bo-B ana+B"
    expect process.stdout().starts_with("Swap 1, a circle of 2: done\n")
  })
}

test "a lagging read doesn't hide a stranded student" {
  with_school(school(two_full), trade, () => {
    Peers.lag_reads(1s)
    Peers.refuse("ana+A ana+B")
    run = run_command("run in.csv --settle 2s")
    expect run.exit_code == 1 and run.stdout == "{stranding_report}\n"
  })
}

test "a lagging read doesn't have a step sent twice" {
  with_school(school(two_full), trade, () => {
    Peers.lag_reads(1s)
    report = """
      Swap 1, a circle of 2: done
        moved ana: A -> B
        moved bo: B -> A
      2 granted, 0 not.

      """
    expect run_command("run in.csv --settle 2s") == CommandResult { stdout: report }
    expect Peers.history() == "ana-A bo+A bo-B ana+B"
  })
}

// Each call takes a second, so a read may show all of a swap's steps, some of them or none.
test "reads that lag by less than the settle time change neither the steps nor the report" (
  seed: u32,
) {
  set_time_limit(300s)
  world = worlds.random_world(seed, has_pairs: true)
  with_world(world, () => {
    make_trouble(world, seed +% 1, has_outsider: false)
    (prompt, steps) = (run_command("run in.csv"), Peers.history())

    Peers.set_roster(world.roster)
    Peers.lag_reads(500ms + 1s * random.new(seed +% 2).below(10))
    set_peer("registrar", :slow(1s))
    expect run_command("run in.csv --settle 10s") == prompt
    expect Peers.history() == "{steps} {steps}".trim()
  })
}
