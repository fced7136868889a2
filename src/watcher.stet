// The loop that watches a folder, reports the news and keeps the list.
import io
import tasks
import ./ledger { Outcome }
import ./project { FileId }
import ./report
import ./scanner { Scanner }
import ./session { Session }
import ./versions { Hold }

// Watches until the task is canceled.
pub fn run(top: Path, grace: Duration) {
  // The watch begins before the first scan, so that no save can come unseen between the two.
  var scanner = Scanner(top)
  output: Path = "{top}/fit-report"
  io.make_folders(output)

  (started, events) = Session.start(scanner.scan([]), Clock.now(), grace)
  var session = started
  publish(output, session, Outcome { events }, Map())
  totals =
    report.totals(session.ledger.origins.size, session.ledger.findings.project.combination_count())
  io.print_error("watching: {totals}")

  start_time = Clock.monotonic()
  loop {
    scanner.wait()
    if tasks.is_canceled() { return }

    // A signal lets the round finish, or a canceled read would look like a bad file.
    tasks.uncanceled(forever, () => {
      holds = copy session.versions.holds
      sightings = scanner.scan(session.versions.accepted.keys() + holds.keys())
      outcome = session.observe(sightings, Clock.monotonic() - start_time)
      if not outcome.rechecks.is_empty() or holds != session.versions.holds {
        publish(output, session, outcome, holds)
      }
    })
  }
}

// Standard output gets the news alone. What the watcher is doing goes to standard error.
fn publish(output: Path, session: Session, outcome: Outcome, earlier_holds: Map<FileId, Hold>) {
  io.write_stdout(report.news(outcome.events))
  io.save("{output}/problems.txt", report.problem_list(session))

  var lines = List<Text>()
  for file, hold in session.versions.holds {
    if earlier_holds.get(file) != hold { lines.push(report.hold_line(session, file, hold)) }
  }

  for file, _ in earlier_holds {
    if session.versions.accepted.has(file) and not session.versions.holds.has(file) {
      lines.push("{file.file_name()}: it can be used again")
    }
  }

  for (save, count) in outcome.rechecks {
    lines.push(
      "{report.save_name(save)}: rechecked {count.with_noun("combination", "combinations")}"
    )
  }

  if not lines.is_empty() { io.print_error(report.page(lines).trim_end()) }
}
