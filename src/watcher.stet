// The loop that watches a folder, reports the news and keeps the list.
import file_details
import io
import tasks
import ./intake { Intake }
import ./ledger { Outcome }
import ./report { Notices }
import ./scanner { Scanner }
import ./session { Session }

pub data AlreadyWatched {}
pub data LostLock {}

// With no history, the watcher waits until it can make the first check.
type Stage = waiting(Intake) | watching(Session)

// A round that takes longer was held up, as by Ctrl-Z or a full pipe. A missing file may have been
// back meanwhile, so the rest of that time doesn't count toward its grace period.
const longest_round = 2s

// Watches until the task is canceled.
pub fn run(top: Path, grace: Duration) {
  // The watch begins before the first scan, so that no save can come unseen between the two.
  var scanner = Scanner(top)
  output: Path = "{top}/fit-report"
  io.make_folders(output)
  lock = io.lock("{output}/", 0s) catch io.Error { reason: :busy, .. } { fail AlreadyWatched {} }

  // A signal lets each round finish, or a canceled read would look like a bad file.
  var stage = tasks.uncanceled(forever, () => catch_up(output, edit scanner, grace))
  var uptime = 0s, last_look = Clock.monotonic()
  loop {
    scanner.wait()
    if tasks.is_canceled() { return }

    // No round uses up a grace period by itself, however short that is.
    now = Clock.monotonic()
    uptime += min(now - last_look, min(longest_round, grace / 2))
    last_look = now
    tasks.uncanceled(forever, () => {
      check_lock(lock, output)
      match edit stage {
        :waiting(intake) => if first_check(output, edit scanner, edit intake, uptime)
            is some(session) {
          stage = :watching(session)
        }
        :watching(session) => follow_saves(output, edit scanner, edit session, uptime)
      }
    })
  }
}

// The lock goes with its folder. If another folder has that name now, it may have its own watcher.
fn check_lock(lock: io.Lock, output: Path) {
  found = file_details.metadata(output, true) else fail LostLock {}
  if not found.is_same_file(file_details.metadata_of(lock.file)) { fail LostLock {} }
}

// Carries on from the last run, if there was one, and takes in what has been saved since.
fn catch_up(output: Path, edit scanner: Scanner, grace: Duration) -> Stage {
  snapshot = io.read("{output}/history") catch io.Error { reason: :missing, .. } {
    var intake = Intake(grace)
    started = first_check(output, edit scanner, edit intake, 0s) else return :waiting(intake)
    return :watching(started)
  }

  (resumed, events) = Session.resume(snapshot, Clock.now(), grace)
  var session = resumed
  outcome = look(edit scanner, edit session, 0s)
  publish_start(output, session, Outcome { ..outcome, events: events + outcome.events }, Notices {})
  :watching(session)
}

// Returns none if it still has to wait.
fn first_check(
  output: Path,
  edit scanner: Scanner,
  edit intake: Intake,
  uptime: Duration,
) -> Session? {
  told = Notices.before_first_check(intake)
  intake.observe(scanner.scan(intake.versions.files()), uptime)
  (session, events) = Session.start(intake, Clock.now()) else {
    notices = Notices.before_first_check(intake)
    if notices != told {
      io.save("{output}/problems.txt", report.waiting_list(intake))
      print_activity(notices.since(told))
    }

    return none
  }

  // The files that it waited for are left out, or each would be said to be usable again.
  publish_start(output, session, Outcome { events }, Notices { warnings: told.warnings })
  session
}

fn follow_saves(output: Path, edit scanner: Scanner, edit session: Session, uptime: Duration) {
  (holds, told) = (copy session.versions.holds, Notices.of(session))
  outcome = look(edit scanner, edit session, uptime)
  if not outcome.rechecks.is_empty() or holds != session.versions.holds {
    publish(output, session, outcome, told)
  }
}

fn look(edit scanner: Scanner, edit session: Session, uptime: Duration) -> Outcome {
  session.observe(scanner.scan(session.versions.files()), uptime)
}

fn publish_start(output: Path, session: Session, outcome: Outcome, told: Notices) {
  publish(output, session, outcome, told)
  ledger = session.ledger
  totals = report.totals(ledger.origins.size, ledger.findings.project.combination_count())
  io.print_error("watching: {totals}")
}

// Standard output gets the news alone. What the watcher is doing goes to standard error.
fn publish(output: Path, session: Session, outcome: Outcome, told: Notices) {
  // The news is told before it's recorded as told, so a crash may repeat it but can't lose it.
  claim before io.save(_, _, _) { io.write_stdout returned _ }

  io.write_stdout(report.news(outcome.events))
  io.save("{output}/history", session.snapshot())
  io.save("{output}/problems.txt", report.problem_list(session))
  print_activity(report.activity(session, outcome, told))
}

fn print_activity(lines: [Text]) {
  if not lines.is_empty() { io.print_error(report.page(lines).trim_end()) }
}
