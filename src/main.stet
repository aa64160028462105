// The command that drives the store. README.md describes its scripts and its exit codes.
import cli
import io
import system
import ./integrity { Flaw }
import ./messages
import ./runner { OrderError, Runner }
import ./script { SyntaxError }
import ./session { EditError }
import ./store { Damage, Store }

// Keeps versioned parts lists in the folder STORE, and validates edits by whole assembly.
data Options { folder: cli.File, command: Command }

type Command =
  | run(script: cli.File?)  // play a script of engineers' edits, or standard input

Options is cli.Cli { folder as "STORE", command as "COMMAND" }

const refused_code: u8 = 1
const mistake_code: u8 = 2
const io_failure_code: u8 = 3

// Something that's wrong in a script or on the command line.
type Mistake { message: Text }

fn main() -> u8 {
  options = cli.read<Options>("assemblies") catch e { return cli.report(e) }
  perform(options.folder.path(), options.command) catch failure {
    match failure {
      Mistake(mistake) => report(mistake_code, mistake.message)
      Damage(damage) => report(io_failure_code, messages.of_damage(damage))
      io.Error(e) => report(io_failure_code, "{e}")
    }
  }
}

fn perform(folder: Path, command: Command) -> u8 {
  match command {
    :run(file) => run_script(folder, io.reader_or_stdin(file?.path()))
  }
}

// Each line is played as it arrives, so a script on a pipe can keep a board open for a while.
fn run_script(folder: Path, take input: io.Reader) -> u8 {
  var player = Runner(Store.open(folder)), line_number = 0
  while input.read_line() is some(line) {
    line_number += 1
    output = play_line(edit player, line) catch Mistake(mistake) {
      fail Mistake { message: "line {line_number}: {mistake.message}" }
    }

    if not output.is_empty() { io.write_stdout(output) }
  }

  // Edits that were never committed are lost, which mustn't pass for success.
  left_open = player.sessions.map((engineer, work) => "{engineer} has {work.board} open")
  if not left_open.is_empty() {
    fail Mistake { message: "the script ended while {left_open.sorted().join(" and ")}" }
  }

  if player.has_refusals { refused_code } else { 0 }
}

fn play_line(edit player: Runner, line: [u8]) -> Text {
  {
    step = script.parse_line(line) else return ""
    player.play(step)
  } catch failure {
    message = match failure {
      SyntaxError(e) => messages.of_syntax(e)
      OrderError(e) => messages.of_order(e)
      EditError(e) => messages.of_edit(e)
      Flaw(e) => messages.of_flaw(e)
      Damage(e) => fail e
      io.Error(e) => fail e
    }

    fail Mistake { message }
  }
}

fn report(exit_code: u8, message: Str) -> u8 {
  io.report(exit_code, "assemblies: {system.unquoted_line(message)}")
}
