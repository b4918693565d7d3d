// The command line. This is the only module that reads files or prints.
import cli
import io
import system
import ./plan { Plan }
import ./report { Report }
import ./room { read_room }

// Reads names typed around drawings of tables, and works out who sits beside whom.
data Options { command: Command }

Options is cli.Cli { command as "COMMAND" }

type Command =
  | seats(sketch: cli.FileOrDash)  // show where each guest sits, and with whom

fn read_text(file: cli.FileOrDash) -> Text {
  bytes = io.reader_or_stdin(file.path()).read_all()
  text = bytes.utf8() else fail NotText { file: file.text() }
  text.trim_prefix("\u{feff}")
}

type NotText { file: Text }

fn read_plan(sketch: cli.FileOrDash) -> Plan { Plan(read_room(read_text(sketch))) }

fn run(command: Command) -> Report {
  match command {
    :seats(sketch) => report.seats(read_plan(sketch))
  }
}

fn complain(exit_code: u8, message: Str) -> u8 {
  io.report(exit_code, "whosits: {system.unquoted_line(message)}")
}

fn main() -> u8 {
  options = cli.read<Options>("whosits") catch e { return cli.report(e) }
  outcome = run(options.command) catch e {
    return match e {
      io.Error(reason) => complain(2, "{reason}")
      NotText(bad) => complain(2, "{bad.file} has to be saved as plain text, in UTF-8")
    }
  }

  io.with_stdout(add => add(outcome.text)) catch e { return complain(3, "output was lost: {e}") }
  if outcome.is_settled { 0 } else { 1 }
}
