// These tests look at the steps that reach the server. Those in main.tests look at the report.
import io
import server/scenarios {
  Behavior, Peers, run_command, set_peer, set_peer_behavior, start_command, wait,
}
import ./fake_registrar { FakeRegistrar }
import ./requests
import ./samples { requests_file, school }

with scenarios, Peers = FakeRegistrar()

// Carries out in.csv's one swap. It exits with 1 after a setback, and with 2 if the server failed.
fn trial() -> u8 {
  {
    server = registrar.configured()
    roster = server.read_roster(5m)
    [swap] = planner.plan(roster, requests.parse(io.read_text("in.csv"))) else return 3
    outcome = carry_out(server, 35s, roster, swap, Set())
    if outcome.server_failed { 2 } else if outcome.setback is none { 0 } else { 1 }
  } catch _ {
    3
  }
}

fn with_swap(sections: [Str], rows: [Str], story: fn()) {
  Peers.set_roster(school(sections))
  settings = fake_registrar.settings()
  files: [(Str, [u8])] = [("in.csv", requests_file(rows))]
  scenarios.run(trial, autostart: false, settings: settings.map(it => it[..]), files: files, story)
}

fn with_chain(story: fn()) {
  with_swap(["A 1 mon9-12 ana", "B 1 tue9-12 bo", "C 1 wed9-12"], ["ana A B", "bo B C"], story)
}

fn expect_trial(exit_code: Int, history: Str) {
  expect run_command("").exit_code == exit_code
  wait(1m)
  expect Peers.history() == history
}

test "a circle asks for the extra place, and gives it back" {
  with_swap(["A 1 mon9-12 ana", "B 1+ tue9-12 bo"], ["ana A B", "bo B A"], () => {
    expect_trial(0, "ana+B ana-A bo+A bo-B")
  })
}

test "a refused step walks the chain back" {
  with_chain(() => {
    Peers.refuse("ana-A")
    expect_trial(1, "bo+C bo-B ana+B ana-B bo+B bo-C")
  })
}

test "a step that keeps failing, or that's confirmed and never done, walks the chain back" {
  with_chain(() => {
    Peers.refuse("ana+B", each(500, 429, 403, 202))
    expect_trial(2, "bo+C bo-B bo+B bo-C")
  })
}

test "a step is tried four times, or once if the answer is final" {
  with_chain(() => {
    (status, tries) = each((409, 1), (400, 1), (403, 1), (408, 4), (429, 4), (500, 4))
    Peers.refuse("ana+B", status)
    expect_trial(if status == 409 { 1 } else { 2 }, "bo+C bo-B bo+B bo-C")
    expect Peers.refusal_times().size == tries
  })
}

test "after an answer that leaves a step in doubt, it isn't sent again until that has settled" {
  with_chain(() => {
    Peers.refuse("ana+B", each(202, 302, 500, 502, 503, 504))
    expect_trial(2, "bo+C bo-B bo+B bo-C")
    times = Peers.refusal_times()
    expect times.size == 4
    for at in 1..times.size { expect times[at] - times[at - 1] >= 35s }
  })
}

test "a confirmed step needs no wait" {
  with_chain(() => {
    Peers.confirm_with(each(200, 201, 204))
    expect start_command("").wait_for_exit(1s) == 0 and Peers.history() == "bo+C bo-B ana+B ana-A"
  })
}

test "a confirmed step that a walk back has undone needs no wait" {
  with_chain(() => {
    Peers.refuse("ana-A")
    expect start_command("").wait_for_exit(1s) == 1
  })
}

test "a read that contradicts a confirmed step is made again after the settle time" {
  with_chain(() => {
    Peers.lag_reads(1s)
    process = start_command("")
    wait(34s)
    expect process.exit_code() is none and process.wait_for_exit(2s) == 0
  })
}

test "a step that's refused because staff have just taken it doesn't undo the swap" {
  with_chain(() => {
    Peers.intrude(after: "bo-B", step: "ana+B")
    expect_trial(0, "bo+C bo-B ana-A")
  })
}

test "an outage of a few minutes in a swap is waited out" {
  set_time_limit(120s)
  with_chain(() => {
    set_peer("registrar", :slow(1s))
    process = start_command("")
    while Peers.history() != "bo+C" { wait(100ms) }
    set_peer("registrar", each(:down, :status(429), :status(502), :status(503), :status(504)))
    wait(4m)
    set_peer("registrar", :ok)
    expect process.wait_for_exit(1m) == 0 and Peers.history() == "bo+C bo-B ana+B ana-A"
  })
}

test "the roster has the last word when the server confirms a step and doesn't take it" {
  with_chain(() => {
    Peers.refuse("ana-A", 200)
    expect_trial(2, "bo+C bo-B ana+B ana-B bo+B bo-C")
  })
}

test "a step whose reply is lost, or that's taken late, is taken once" {
  with_chain(() => {
    response: scenarios.PeerResponse = each(:slow(20s), :late(29s))
    set_peer_behavior("registrar", Behavior { path: "/add", response })
    expect_trial(0, "bo+C bo-B ana+B ana-A")
  })
}

test "a student whose old place is taken by someone else stays in the new one" {
  with_chain(() => {
    Peers.intrude(after: "bo-B", step: "zed+B")
    expect_trial(1, "bo+C bo-B")
  })
}

test "a pair's lecture is undone when its workshop is refused" {
  sections: [Str] = ["L1 1 mon9-10 ana", "L2 1 tue9-10", "W1 1 wed9-12 ana", "W2 1 wed9-12"]
  with_swap(sections, ["ana L1 L2 W1 W2"], () => {
    Peers.refuse("ana+W2")
    expect_trial(1, "ana+L2 ana-W1 ana+W1 ana-L2")
  })
}

test "a busy server is left alone for as long as it asks" {
  with_chain(() => {
    busy = Behavior { path: "/drop", response: :status(429), headers: [("retry-after", "120")] }
    set_peer_behavior("registrar", busy)
    process = start_command("")
    wait(110s)
    set_peer_behavior("registrar", Behavior { path: "/drop" })
    expect process.wait_for_exit(1m) == 0 and Peers.history() == "bo+C bo-B ana+B ana-A"
  })
}

test "whatever a busy server asks for, a step's tries are at least 1, 2 and 4 seconds apart" {
  set_time_limit(120s)
  with_chain(() => {
    (header, waits) = each(
      ("0", [1, 2, 4]),
      ("1", [1, 2, 4]),
      ("3", [3, 3, 4]),
      ("7", [7, 7, 7]),
      ("9999", [300, 300, 300]),
      ("Thu, 01 Jan 1970 00:00:00 GMT", [1, 2, 4]),
      ("soon", [5, 10, 15]),
    )
    Peers.set_retry_after(header)
    Peers.refuse(each("bo+C", "ana-A"), each(408, 429))
    expect start_command("").wait_for_exit(1h) == 2
    times = Peers.refusal_times()
    expect times.size == 4
    for at, seconds in waits { expect (times[at + 1] - times[at]).seconds() == seconds }
  })
}

test "a clash that comes up during a wait walks the chain back" {
  sections: [Str] = ["A 1 mon9-12 ana", "B 1 tue9-12 bo", "C 1 wed9-12", "X 1 tue11-13"]
  with_swap(sections, ["ana A B", "bo B C"], () => {
    Peers.intrude(after: "bo-B", step: "ana+X")
    set_peer_behavior("registrar", Behavior { path: "/drop", response: :late(20s) })
    expect_trial(1, "bo+C bo-B bo+B bo-C")
  })
}
