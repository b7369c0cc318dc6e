// swaps plan REQUESTS
//
// Carries out students' swaps between full sections. REGISTRAR_URL says where the registration
// server is, and REGISTRAR_TOKEN is the token for it.
import cli
import client
import io
import system
import ./registrar
import ./report
import ./requests { Request }

// Carries out students' swaps between full studio sections.
data Options { command: Command }

type Command =
  | plan(requests: cli.File)  // show the swaps and their steps, and change nothing

Options is cli.Cli { command as "COMMAND" }

// How long the server may be down before the command gives up.
const patience = 30s

// The ways that a command can fail. Each one holds the message for the user.
type Failure = bad_input(Text) | stopped(Text)

fn read_requests(path: Path) -> List<Request> {
  text = io.read_text(path) catch e { fail Failure.bad_input("{e}") }
  requests.parse(text) catch e { fail Failure.bad_input("line {e.line}: {e.problem}") }
}

fn connect() -> registrar.Registrar {
  registrar.configured() catch e { fail Failure.bad_input("{e}") }
}

fn show_plan(file: Path) -> u8 {
  wishes = read_requests(file)
  server = connect()
  roster = server.read_roster(patience) catch e {
    fail Failure.stopped("can't read the sections: {e.operator_message()}")
  }

  io.write_stdout(report.preview(roster, wishes)) catch e { fail Failure.stopped("{e}") }
  0
}

fn report_error(exit_code: u8, message: Str) -> u8 {
  io.report(exit_code, "swaps: {system.unquoted_line(message)}")
}

fn main() -> u8 {
  options = cli.read<Options>("swaps") catch e { return cli.report(e) }
  with Http = client.new_pool(quiet: true) {
    match options.command {
      :plan(file) => show_plan(file.path())
    } catch failure {
      match failure {
        :bad_input(message) => report_error(2, message)
        :stopped(message) => report_error(3, message)
      }
    }
  }
}
