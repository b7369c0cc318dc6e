// What the tests in several of this folder's files use.
import json
import random
import server/scenarios {
  CommandResult, Peers, read_file, run_command, set_peer, start_command, wait,
}
import ../fake_registrar { FakeRegistrar }
import ../journal
import ../main { with_school }
import ../requests { Request }
import ../samples { school, trade, two_full }
import ../worlds

with scenarios, Peers = FakeRegistrar()

// ## Running and reading the report

pub const no_place = "no chain or circle was found that frees a place"

pub const later = "left for a later run by --limit"

pub fn expect_run(exit_code: Int, report: Str, complaint: Str = "", options: Str = "") {
  stderr = if complaint.is_empty() { "" } else { "swaps: {complaint}\n" }
  expect run_command("run in.csv {options}")
    == CommandResult { exit_code, stdout: "{report}\n", stderr }
}

// Returns the run, and the steps that it sent, whether or not they were taken.
pub fn run_with_steps() -> (CommandResult, Text) {
  _ = Peers.new_calls()
  run = run_command("run in.csv")
  (run, Peers.new_calls().map(call => samples.step_text(call.step)).join(" "))
}

pub fn some_options(choice: u8) -> Text {
  match choice % 3 {
    0 => ""
    1 => "--most"
    else => "--most --protect {2 + choice / 32}"
  }
}

// Rewrites a step of a plan as the fake server's history has it.
pub fn planned_step(line: Str) -> Text? {
  [action, student, _, section, ..] =
    (try line.strip_prefix("    ")).words().list() else return none
  "{student}{if action == "add" { "+" } else { "-" }}{section}"
}

// Returns the run's report.
pub fn expect_run_as_planned(options: Str) -> Text {
  plan = run_command("plan in.csv {options}").stdout.lines().map(it => "{it}")
  run = run_command("run in.csv {options}")
  expect run.exit_code == 0
  expect Peers.history() == plan.filter_map(it => planned_step(it)).join(" ")
  expect run.stdout.lines().filter(it => it.starts_with("Not moved ")).join("\n")
    == plan.filter(it => it.starts_with("Not moved ")).join("\n")
  run.stdout
}

// ## Making trouble

pub fn refuse_adds_for(student: Str, status: Int = 409) {
  for id, _ in Peers.current().sections { Peers.refuse("{student}+{id}", status) }
}

// Has the server refuse some steps, and has someone from outside take some of the freed places.
pub fn make_trouble(world: worlds.World, seed: u32, has_outsider: Bool = true) {
  var rng = random.new(seed)
  for move in world.wishes.flat_map(request => request.moves()) {
    for section in [move.from, move.to] {
      for sign in ["+", "-"] {
        if rng.below(8) == 0 { Peers.refuse("{move.student}{sign}{section}") }
      }

      if has_outsider and rng.below(8) == 0 {
        Peers.intrude(after: "{move.student}-{section}", step: "zed+{section}")
      }
    }
  }
}

// ## Cutting a run off

// Returns once the server has taken these steps, while the program's next call is on its way.
pub fn start_run_until(history: Str) -> scenarios.HostProcess {
  set_peer("registrar", :slow(1s))
  process = start_command("run in.csv")
  while Peers.history() != history {
    expect process.exit_code() is none
    wait(100ms)
  }

  process
}

pub fn kill_run_after(history: Str) {
  start_run_until(history).signal(:kill)
  set_peer("registrar", :ok)
}

// Kills a run once the server has taken these steps. It doesn't take `next`.
pub fn kill_run_between(history: Str, next: Str) {
  Peers.refuse(next, 503)
  kill_run_after(history)
  wait(5s)
  Peers.relent()
}

// Leaves one of the plan's swaps unfinished, by a crash or by refusing the students whom it drops
// first. Returns that swap's rows, if there is one.
pub fn cut_some_swap_short(edit rng: random.Rng) -> List<Request> {
  plan = run_command("plan in.csv").stdout.lines().map(it => "{it}")
  steps = plan.filter_map(it => planned_step(it))
  if steps.is_empty() { return [] }

  if rng.below(2) == 0 {
    at = rng.below(steps.size - 1) + 1
    kill_run_between(steps[..at].join(" "), steps[at])
  } else {
    for line in plan.filter(it => it.ends_with(" is held)") and rng.below(4) > 0) {
      refuse_adds_for(line.words().list()[1], 422)
    }

    _ = run_command("run in.csv")
  }

  saved = read_file("state/unfinished.json") else return []
  json.decode_saved<journal.Entry>(saved).swap.requests
}

// ## Stranding a student

pub const stranding_report = """
  Swap 1, a circle of 2: the server refused to add ana to B (on hold)
    STRANDED ana: A -> B, is in none of these
    stayed bo: B -> A
  Not moved bo: B -> A (line 3): the run stopped early
  0 granted, 1 not.
  Needs staff help: ana
  """

pub fn with_ana_stranded(story: fn()) {
  with_school(school(two_full), trade, () => {
    Peers.refuse("ana+A ana+B")
    expect_run(1, stranding_report, "stopped, since staff help is needed")
    story()
  })
}

// The trade is left unfinished, with ana in neither section and bo in B.
pub fn strand_ana(is_killed: Bool = false) {
  if is_killed { kill_run_between("ana-A", "bo-B") }
  refuse_adds_for("ana", 422)
  if not is_killed {
    expect run_command("run in.csv").stdout.ends_with("Needs staff help: ana\n")
  }
}

pub fn remembered_students() -> Set<Text> {
  saved = read_file("state/stranded.json") else return Set()
  Set.of(json.decode_saved<journal.Stranded>(saved).requests.map(it => it.student))
}
