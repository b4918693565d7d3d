// The command line. This is the only module that reads files or prints.
import cli
import io
import system
import unicode
import ./plan { Plan }
import ./report { Report }
import ./room { read_room }
import ./wish_list { BadLines, read_wishes }

// Reads names typed around drawings of tables, and works out who sits beside whom.
data Options { command: Command }

Options is cli.Cli { command as "COMMAND" }

type Command =
  | seats(sketch: cli.FileOrDash)                    // show where each guest sits, and with whom
  | check(sketch: cli.FileOrDash, wishes: cli.File)  // check the wishes, and suggest swaps
  | cards(sketch: cli.FileOrDash)                    // list the place cards in walking order

// Reads standard input if there's no path.
fn read_text(path: Path?, file: Str) -> Text {
  bytes = io.reader_or_stdin(path).read_all()
  text = bytes.utf8() else fail NotText { file }
  with_plain_line_ends(text.trim_prefix("\u{feff}"))
}

// Word processors break lines in other ways too, and a comment mustn't run on over the next wish.
fn with_plain_line_ends(text: Str) -> Text {
  lines = text.lines().map(line => {
    parts = unicode.split_where(line.trim_suffix("\r"), glyph => {
      glyph is '\r' | '\u{b}' | '\u{c}' | '\u{85}' | '\u{2028}' | '\u{2029}'
    })

    parts.join("\n")
  })

  lines.join("\n")
}

type NotText { file: Text }

fn read_plan(sketch: cli.FileOrDash) -> Plan {
  Plan(read_room(read_text(sketch.path(), sketch.text())))
}

fn run(command: Command) -> Report {
  // The wishes that are checked are just those that were read.
  claim before report.check(_, entries) { read_wishes returned entries }

  match command {
    :seats(sketch) => report.seats(read_plan(sketch))
    :cards(sketch) => report.cards(read_plan(sketch))
    :check(sketch, wishes) => {
      seating = read_plan(sketch)
      report.check(seating, read_wishes(seating, read_text(wishes.path(), wishes.text())))
    }
  }
}

fn complain(exit_code: u8, message: Str) -> u8 {
  io.report(exit_code, "whosits: {system.unquoted_line(message)}")
}

fn main() -> u8 {
  options = cli.read<Options>("whosits") catch e { return cli.report(e) }
  outcome = run(options.command) catch e {
    return match e {
      io.Error(reason) => complain(2, "{reason}")
      NotText(bad) => complain(2, "{bad.file} has to be saved as plain text, in UTF-8")
      BadLines(bad) => {
        for message in bad.messages { io.print_error("whosits: wishes, {message}") }
        2
      }
    }
  }

  io.with_stdout(add => add(outcome.text)) catch e { return complain(3, "output was lost: {e}") }
  if outcome.is_settled { 0 } else { 1 }
}
