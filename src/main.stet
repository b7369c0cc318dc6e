// swaps plan REQUESTS
// swaps run REQUESTS [--settle TIME]
//
// Carries out students' swaps between full sections. REGISTRAR_URL says where the registration
// server is, and REGISTRAR_TOKEN is the token for it. SWAPS_STATE may name the folder for the
// journal.
import cli
import client
import io
import system
import ./journal
import ./registrar
import ./report
import ./requests { Request }
import ./session { Stopped }
import ./swapping

// Nothing reaches the server but reads, and steps that have been checked against the roster.
claim never uses network except [registrar.Registrar.read_roster, swapping.send_checked]
claim never uses swapping.send_checked except [swapping.carry_out, swapping.walk_back]

// A swap's record is only cleared where its report has been printed.
claim never uses journal.Journal.finish except [session.Session.conclude]

// Carries out students' swaps between full studio sections.
data Options { command: Command }

type Command =
  | plan(requests: cli.File)             // show the swaps and their steps, and change nothing
  | run(requests: cli.File, RunOptions)  // carry them out

data RunOptions {
  settle: Settle = 35s,  // longer than the server can take to act on a call that it doesn't answer
}

type Settle = Duration where it > 0s, "must be more than 0s"

Options is cli.Cli { command as "COMMAND" }
RunOptions is cli.Cli { settle as "--settle TIME" }

table Exit    | code: u8 {
  finished    | 0
  needs_staff | 1
  bad_input   | 2
  stopped     | 3
}

data BadInput { problem: Text }

fn read_requests(path: Path) -> List<Request> {
  text = io.read_text(path) catch e { fail BadInput { problem: "{e}" } }
  requests.parse(text) catch e { fail BadInput { problem: "line {e.line}: {e.problem}" } }
}

fn connect() -> registrar.Registrar {
  registrar.configured() catch e { fail BadInput { problem: "{e}" } }
}

fn state_folder() -> Path {
  journal.configured_folder() catch e { fail BadInput { problem: "{e}" } }
}

fn open_journal() -> journal.Journal {
  folder = state_folder()
  journal.open(folder) catch e {
    fail Stopped { reason: if e.reason is :busy { "another run is under way" } else { "{e}" } }
  }
}

fn show_plan(file: Path) -> Exit {
  claim never uses network except [registrar.Registrar.read_roster]
  claim never uses files except [files.read]

  wishes = read_requests(file)
  folder = state_folder()
  if journal.has_entry(folder) catch e { fail Stopped { reason: "{e}" } } {
    Log.line(
      "swaps: a swap is unfinished, so a run would deal with that first, and may then differ"
    )
  }

  session.print(report.preview(session.read_roster(connect()), wishes))
  :finished
}

fn run_swaps(file: Path, settle: Duration) -> Exit {
  wishes = read_requests(file)
  ending = session.run(connect(), open_journal(), settle, wishes)
  usual: Exit = if ending.stopped is none { :finished } else { :stopped }
  exit: Exit = if ending.needs_staff { :needs_staff } else { usual }
  if ending.stopped is some(stopped) { complain(exit, stopped.reason) } else { exit }
}

fn complain(exit: Exit, message: Str) -> Exit {
  _ = io.report(exit.code, "swaps: {system.unquoted_line(message)}")
  exit
}

fn perform(command: Command) -> Exit {
  match command {
    :plan(file) => show_plan(file.path())
    :run(file, options) => run_swaps(file.path(), options.settle)
  }
}

fn main() -> u8 {
  // Exit code 1 means that staff help is needed, and 0 that the run got to its end without that.
  claim (result == 1) == any session.run returned ending { ending.needs_staff }
  claim every session.run returned ending {
    (result == 0) == (ending.stopped is none and not ending.needs_staff)
  }

  options = cli.read<Options>("swaps") catch e { return cli.report(e) }
  with Http = client.new_pool(quiet: true) {
    exit = perform(options.command) catch failure {
      match failure {
        BadInput(bad) => complain(:bad_input, bad.problem)
        Stopped(stopped) => complain(:stopped, stopped.reason)
      }
    }

    exit.code
  }
}
