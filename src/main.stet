// willfit check FOLDER
//
// Checks that a dashboard's messages fit their boxes in every language.
import cli
import io
import ./check

// Checks that dashboard messages fit their boxes in every language.
type Command =
  | check(folder: cli.File)  // check everything once, and exit with 1 if there are problems

Command is cli.Cli

fn main() -> u8 {
  command = cli.read<Command>("willfit") catch e { return cli.report(e) }
  match command {
    :check(folder) => check.run(folder.path()) catch e { io.report(2, "willfit: {e}") }
  }
}
