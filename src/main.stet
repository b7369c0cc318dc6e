// swaps plan REQUESTS [--most [--protect LINE]] [--limit N]
// swaps run REQUESTS [--most [--protect LINE]] [--limit N] [--settle TIME]
// swaps clear STUDENT
//
// Carries out students' swaps between full sections. REGISTRAR_URL says where the registration
// server is, and REGISTRAR_TOKEN is the token for it. SWAPS_STATE may name the folder for the
// journal.
import cli
import client
import io
import system
import ./batch { Quota }
import ./journal
import ./most { Policy }
import ./preview { Preview }
import ./registrar
import ./report
import ./requests { Request }
import ./roster { Roster }
import ./session { Stopped }
import ./swapping

// Nothing reaches the server but reads, and steps that have been checked against the roster.
claim never uses network except [registrar.Registrar.read_roster, swapping.send_checked]
claim never uses swapping.send_checked except [swapping.carry_out, swapping.take_up]
claim never uses swapping.carry_out except [session.Session.attempt]

// A swap's record is only cleared where its report has been printed, or by staff.
claim never uses journal.Journal.finish except [session.Session.conclude, journal.Journal.take_out]
claim never uses journal.Journal.take_out except [clear_student]

// Only a run that has seen the roster, or staff, can change who is remembered as stranded.
claim never uses journal.Journal.set_stranded except [
  session.Session.update_stranded,
  clear_student,
]

// Carries out students' swaps between full studio sections.
data Options { command: Command } where not command.lacks_most(), "--protect needs --most"

type Command =
  | plan(requests: cli.File, PlanOptions)  // show the swaps and their steps, and change nothing
  | run(requests: cli.File, PlanOptions, RunOptions)  // carry them out
  | clear(student: Text)  // forget a stranded student whom staff have helped

// This is checked of the whole command line, so that any wrong value is reported first.
fn Command.lacks_most(self) -> Bool {
  match self {
    :plan(_, options) | :run(_, options, _) => options.protect is not none and not options.most
    :clear(_) => false
  }
}

data PlanOptions {
  most: Bool,  // move as many students as can be moved
  // with --most, give rows up to this line no less than they'd get without it
  protect: AtLeast<2>?,
  limit: AtLeast<1>?,  // move no more than this many students
}

fn PlanOptions.policy(self) -> Policy {
  if @most { :most(@protect?.number else 0) } else { :row_order }
}

fn PlanOptions.quota(self) -> Quota { Quota(@limit?.number else countless) }

data RunOptions {
  settle: Settle = 35s,  // longer than the server's delay in acting on a call, plus its reads' lag
}

type Settle = Duration where it > 0s, "must be more than 0s"

// A whole number, which is written in digits alone.
data AtLeast<least> { number: Int } where number >= least

AtLeast<least> is Shown, FromText {
  misfit = "must be a whole number from {least} up"

  fn text(self) -> Text { "{@number}" }

  fn read(text: Str) -> AtLeast<least>? {
    if text.is_empty() or not text.bytes.all(byte => byte.is_digit()) { return none }
    number = text.to_int() else countless
    if number >= least { AtLeast { number } } else { none }
  }
}

// No file has this many lines or students, so it can stand for any larger number.
const countless = Int.max_value()

Options is cli.Cli { command as "COMMAND" }
PlanOptions is cli.Cli { protect as "--protect LINE", limit as "--limit N" }
RunOptions is cli.Cli { settle as "--settle TIME" }

table Exit    | code: u8 {
  finished    | 0
  needs_staff | 1
  bad_input   | 2
  stopped     | 3
}

data BadInput { problem: Text }

fn read_requests(path: Path) -> List<Request> {
  text = io.read_text(path) catch e { fail BadInput { problem: "{e}" } }
  requests.parse(text) catch e { fail BadInput { problem: "line {e.line}: {e.problem}" } }
}

fn connect() -> registrar.Registrar {
  registrar.configured() catch e { fail BadInput { problem: "{e}" } }
}

fn state_folder() -> Path {
  journal.configured_folder() catch e { fail BadInput { problem: "{e}" } }
}

fn open_journal() -> journal.Journal {
  folder = state_folder()
  journal.open(folder) catch e {
    fail Stopped { reason: if e.reason is :busy { "another run is under way" } else { "{e}" } }
  }
}

fn show_plan(file: Path, policy: Policy, quota: Quota) -> Exit {
  claim never uses network except [registrar.Registrar.read_roster]
  claim never uses files except [files.read]

  wishes = read_requests(file)
  folder = state_folder()
  if journal.has_entry(folder) catch e { fail Stopped { reason: "{e}" } } {
    Log.line(
      "swaps: a swap is unfinished, so a run would deal with that first, and may then differ"
    )
  }

  remembered = journal.read_stranded(folder) catch e { fail session.unreadable_stranded("{e}") }
  server = connect()
  roster = session.read_roster(server)
  if remembered is some(stranded) { warn_of_stranded(stranded, server.address, roster) }
  session.print(report.plan(Preview(roster, wishes, policy, quota)))
  :finished
}

fn warn_of_stranded(stranded: journal.Stranded, address: Str, roster: Roster) {
  for request in stranded.requests {
    // One server's roster says nothing of who is stranded on another.
    if stranded.server != address or request.standing(roster) is :stranded {
      warning = "{request.student} is stranded on {stranded.server}, so a run would begin no swap"
      Log.line("swaps: {system.unquoted_line(warning)}")
    }
  }
}

fn clear_student(student: Str) -> Exit {
  claim never uses network
  claim never uses files except [
    journal.open,
    files.read,
    journal.Journal.take_out,
    journal.Journal.set_stranded,
  ]

  // It forgets that student and nobody else.
  claim before journal.Journal.set_stranded(_, kept) {
    last journal.Journal.stranded returned some(found)
      and kept.server == found.server
      and kept.requests == found.requests.filter(it => it.student != student)
  }

  // A crash can't leave them forgotten and still in the swap, where they couldn't be cleared again.
  claim before journal.Journal.take_out(_, taken) { taken == student }
  claim before journal.Journal.set_stranded(_, _) { journal.Journal.take_out returned _ }

  opened = open_journal()
  remembered = opened.stranded() catch e { fail session.unreadable_stranded("{e}") }
  if remembered is some(stranded) and stranded.requests.any(it => it.student == student) {
    others = stranded.requests.filter(it => it.student != student)
    {
      opened.take_out(student)
      opened.set_stranded(journal.Stranded { ..stranded, requests: others })
    } catch e {
      fail Stopped { reason: "can't clear {student}: {e}" }
    }

    session.print(report.cleared(student))
    return :finished
  }

  fail BadInput { problem: "{student} isn't remembered as stranded" }
}

fn run_swaps(file: Path, policy: Policy, quota: Quota, settle: Duration) -> Exit {
  wishes = read_requests(file)
  ending = session.run(connect(), open_journal(), settle, wishes, policy, quota)
  usual: Exit = if ending.stopped is none { :finished } else { :stopped }
  exit: Exit = if ending.needs_staff { :needs_staff } else { usual }
  if ending.stopped is some(stopped) { complain(exit, stopped.reason) } else { exit }
}

fn complain(exit: Exit, message: Str) -> Exit {
  _ = io.report(exit.code, "swaps: {system.unquoted_line(message)}")
  exit
}

fn perform(command: Command) -> Exit {
  match command {
    :plan(file, options) => show_plan(file.path(), options.policy(), options.quota())
    :run(file, options, RunOptions { settle }) =>
      run_swaps(file.path(), options.policy(), options.quota(), settle)
    :clear(student) => clear_student(student)
  }
}

fn main() -> u8 {
  // Exit code 1 means that staff help is needed, and 0 that the run got to its end without that.
  claim (result == 1) == any session.run returned ending { ending.needs_staff }
  claim every session.run returned ending {
    (result == 0) == (ending.stopped is none and not ending.needs_staff)
  }

  options = cli.read<Options>("swaps") catch e { return cli.report(e) }
  with Http = client.new_pool(quiet: true) {
    exit = perform(options.command) catch failure {
      match failure {
        BadInput(bad) => complain(:bad_input, bad.problem)
        Stopped(stopped) => complain(:stopped, stopped.reason)
      }
    }

    exit.code
  }
}
