// The text that people read.
import printf
import time
import ./files { FileId }
import ./intake { Intake }
import ./ledger { Event, Outcome, ProblemId, Save }
import ./project { Combination }
import ./session { Session }
import ./versions { Hold }
import ./waiting

// As in "de cluster/warning low_fuel: no font sans".
pub fn problem_line(at: Combination, details: Str) -> Text {
  "{at.language} {at.spot.layout}/{at.spot.slot.box} {at.spot.slot.message}: {details}"
}

// As in "save 3, de.messages, 2027-03-01T09:00:00.000Z".
fn save_name(save: Save) -> Text {
  when = time.format_ms(save.time)
  match save.action {
    :first_check => "first check, {when}"
    :saved(file) => "save {save.number}, {file}, {when}"
    :deleted(file) => "save {save.number}, {file} deleted, {when}"
  }
}

pub fn news(events: [Event]) -> Text {
  lines = events.map(event => {
    problem = problem_line(event.combination, event.problem.details)
    (event.save.number, "{event.news.name.pad_end(7)} {problem} [{save_name(event.save)}]")
  })

  page(lines.sorted().map(line => line.1))
}

// As in "de.messages: it's missing".
pub fn hold_line(file: FileId, hold: Hold) -> Text {
  reason: Text = match hold {
    :missing(_) => "it's missing"
    :unreadable(why) => why
    :malformed(error) => "line {error.line_number}: {error.reason}"
    :unread => panic("the watcher scans every file before it reports on any")
  }

  "{file.file_name()}: {reason}"
}

// A line for each file that's held, and the warnings. Standard error gets each when it appears, and
// not again while it's true.
pub data Notices { holds: Map<FileId, Text> = Map(), warnings: Set<Text> = Set() }

pub fn Notices.of(session: Session) -> Notices {
  var holds = Map<FileId, Text>()
  project = session.ledger.findings.project
  for file, hold in session.versions.holds_that_matter(project) {
    effect = if session.versions.accepted.has(file) {
      "using its last good version"
    } else if waiting.refers_to(project, file) {
      "left out, and whatever leads to it is waiting"
    } else {
      "left out"
    }

    holds[file] = "{hold_line(file, hold)}; {effect}"
  }

  Notices { holds, warnings: session.warnings() }
}

pub fn Notices.before_first_check(intake: Intake) -> Notices {
  var holds = Map<FileId, Text>()
  for file, hold in intake.holds_that_matter() {
    holds[file] = "{hold_line(file, hold)}; the first check is waiting"
  }

  Notices { holds, warnings: intake.warnings() }
}

// The lines that haven't been told yet.
pub fn Notices.since(self, told: Notices) -> List<Text> {
  var lines = @warnings.difference(told.warnings).keys().sorted()
  for file, line in @holds {
    if told.holds.get(file) != line { lines.push(line) }
  }

  lines
}

// Gives the new notices, the files that are no longer held, and what each save took.
pub fn activity(session: Session, outcome: Outcome, told: Notices) -> List<Text> {
  var lines = Notices.of(session).since(told)
  for file, _ in told.holds {
    if session.versions.accepted.has(file) and not session.versions.holds.has(file) {
      lines.push("{file.file_name()}: it can be used again")
    }
  }

  for (save, count) in outcome.rechecks {
    lines.push("{save_name(save)}: rechecked {count.with_noun("combination", "combinations")}")
  }

  lines
}

pub fn totals(problems: Int, combinations: Int) -> Text {
  "{problems.with_noun("problem", "problems")} in {combinations.with_noun("combination", "combinations")}"
}

// The whole list, below the files that it may be out of date with, and the warnings.
pub fn problem_list(session: Session) -> Text {
  ledger = session.ledger
  var lines = List<Text>()
  for combination, problems in ledger.problems() {
    for problem in problems {
      origin = ledger.origins[ProblemId { combination, fault: problem.fault }]
      lines.push("{problem_line(combination, problem.details)} [{save_name(origin)}]")
    }
  }

  heading = "# {totals(lines.size, ledger.findings.project.combination_count())}"
  notices = Notices.of(session)
  notes = comments(notices.holds.values()) + comments(notices.warnings.keys())
  page([heading] + notes + lines.sorted())
}

fn comments(lines: [Text]) -> List<Text> { lines.map(line => "# {line}").sorted() }

// What stands in for the list until there's one.
pub fn waiting_list(intake: Intake) -> Text {
  heading = "# the first check is waiting for these files to be mended or removed"
  page(
    [heading]
      + comments(intake.holds_that_matter().map(hold_line))
      + comments(intake.warnings().keys())
  )
}

// File names and messages come from other people, so they mustn't be able to steer a terminal.
pub fn page(lines: [Text]) -> Text {
  var text = ""
  for line in lines { text.add("{printf.replace_control_chars(line)}\n") }
  text
}
