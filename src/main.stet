// The command that drives the store. README.md describes its scripts and its exit codes.
import cli
import io
import system
import ./catalog { Catalog }
import ./integrity { Flaw }
import ./judge { CommitError }
import ./mark
import ./messages
import ./queries
import ./recovery { Damage }
import ./repair
import ./replacement { ReplaceError }
import ./runner { OrderError, Runner }
import ./script { SyntaxError }
import ./session { EditError }
import ./store { Store }

// Keeps versioned parts lists in the folder STORE, and validates edits by whole assembly.
data Options { folder: cli.File, command: Command }

type Command =
  | run(script: cli.File?)      // play a script of engineers' edits, or standard input
  | list                        // print the latest revision of each parts list
  | show(name: Text)            // print the parts and links of NAME, or of NAME@REVISION
  | expand(name: Text)          // print the total of each part in NAME, or in NAME@REVISION
  | history(name: Text)         // print the revisions of NAME, and what caused each
  | diff(old: Text, new: Text)  // print each part whose total differs between two expansions

Options is cli.Cli { folder as "STORE", command as "COMMAND" }

// A commit only gets into the journal by being judged, and into a catalog that way or by a replay.
claim never uses io.Appender.add except [Store.save]
claim never uses Catalog.add except [Store.save, Store.replay]

// No other code cuts or replaces the journal, or moves the mark.
claim never uses io.Appender.cut_to except [Store.take_turn]
claim never uses io.save_with except [repair.rewrite_journal]
claim never uses mark.save except [Store.save, Store.take_turn]

const refusal_or_clash_code: u8 = 1
const mistake_code: u8 = 2
const io_failure_code: u8 = 3

// Something that's wrong in a script.
type Mistake { message: Text }

fn main() -> u8 {
  options = cli.read<Options>("assemblies") catch e { return cli.report(e) }
  perform(options.folder.path(), options.command) catch failure {
    match failure {
      Mistake(mistake) => report(mistake_code, mistake.message)
      SyntaxError(e) => report(mistake_code, messages.of_syntax(e))
      Flaw(flaw) => report(mistake_code, messages.of_flaw(flaw))
      Damage(damage) => report(io_failure_code, messages.of_damage(damage))
      io.Error(e) => report(io_failure_code, "{e}")
    }
  }
}

fn perform(folder: Path, command: Command) -> u8 {
  answer = match command {
    :run(file) => return run_script(folder, io.reader_or_stdin(file?.path()))
    :list => queries.list(store.load(folder))
    :show(name) => queries.show(store.load(folder), script.parse_reference(name))
    :expand(name) => queries.expand(store.load(folder), script.parse_reference(name))
    :history(name) => queries.history(store.load(folder), script.parse_reference(name))
    :diff(earlier, later) => {
      queries.diff(
        store.load(folder),
        script.parse_reference(earlier),
        script.parse_reference(later),
      )
    }
  }

  io.write_stdout(answer)
  0
}

// Each line is played as it arrives, so a script on a pipe can keep a board open for a while.
fn run_script(folder: Path, take input: io.Reader) -> u8 {
  var player = Runner(Store.open(folder)), line_number = 0
  while input.read_line() is some(line) {
    line_number += 1
    output = play_line(edit player, line) catch Mistake(mistake) {
      fail Mistake { message: "line {line_number}: {mistake.message}" }
    }

    if not output.is_empty() { io.write_stdout(output) }
  }

  // Edits that were never committed are lost, which mustn't pass for success.
  left_open = player.sessions.map((engineer, work) => "{engineer} has {work.board} open")
  if not left_open.is_empty() {
    fail Mistake { message: "the script ended while {left_open.sorted().join(" and ")}" }
  }

  if player.has_refusal_or_clash { refusal_or_clash_code } else { 0 }
}

fn play_line(edit player: Runner, line: [u8]) -> Text {
  {
    step = script.parse_line(line) else return ""
    player.play(step)
  } catch failure {
    message = match failure {
      SyntaxError(e) => messages.of_syntax(e)
      OrderError(e) => messages.of_order(e)
      EditError(e) => messages.of_edit(e)
      ReplaceError(e) => messages.of_replace(e)
      CommitError(e) => messages.of_commit(e)
      Flaw(e) => messages.of_flaw(e)
      Damage(e) => fail e
      io.Error(e) => fail e
    }

    fail Mistake { message }
  }
}

fn report(exit_code: u8, message: Str) -> u8 {
  io.report(exit_code, "assemblies: {system.unquoted_line(message)}")
}
