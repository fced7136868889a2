// willfit watch FOLDER [--grace DURATION]
// willfit check FOLDER
//
// Checks that a dashboard's messages fit their boxes in every language.
import cli
import io
import sockets
import ./check
import ./session
import ./watcher

// Checks that dashboard messages fit their boxes in every language.
type Command =
  | watch(folder: cli.File, Watch)  // report what each save breaks or fixes, until stopped
  | check(folder: cli.File)         // check everything once, and exit with 1 if there are problems

data Watch {
  grace: Grace = 1m,  // how long a file may be missing before it counts as deleted
}

type Grace = Duration where it >= 1s, "has to be at least 1s"

Command is cli.Cli
Watch is cli.Cli { grace as "--grace DURATION" }

fn watch(top: Path, grace: Duration) -> u8 {
  (exit_code, received) = sockets.until_signal([:int, :term, :hup], 10s, () => {
    watcher.run(top, grace) catch e {
      return match e {
        io.Error(error) => if error.reason is :canceled {
          0
        } else {
          io.report(2, "willfit: {error}")
        }
        watcher.AlreadyWatched(_) => io.report(2, "willfit: {top.display()} already has a watcher")
        watcher.LostLock(_) => io.report(2, "willfit: fit-report was removed or replaced")
        session.DamagedSnapshot(_) =>
          io.report(2, "willfit: fit-report/history is damaged; remove it to start afresh")
      }
    }

    u8(0)
  })

  if received is some(signal) { Signals.exit_with_signal(signal) }
  exit_code
}

fn main() -> u8 {
  command = cli.read<Command>("willfit") catch e { return cli.report(e) }
  match command {
    :watch(folder, options) => watch(folder.path(), options.grace)
    :check(folder) => check.run(folder.path()) catch e { io.report(2, "willfit: {e}") }
  }
}
