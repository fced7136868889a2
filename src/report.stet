// The text that people read.
import printf
import time
import ./intake { Intake }
import ./ledger { Event, Outcome, ProblemId, Save }
import ./project { Combination, FileId }
import ./session { Session }
import ./versions { Hold }

// As in "de cluster/warning low_fuel: no font sans".
pub fn problem_line(at: Combination, details: Str) -> Text {
  "{at.language} {at.spot.layout}/{at.spot.slot.box} {at.spot.slot.message}: {details}"
}

// As in "save 3, de.messages, 2027-03-01T09:00:00.000Z".
fn save_name(save: Save) -> Text {
  when = time.format_ms(save.time)
  match save.action {
    :first_check => "first check, {when}"
    :saved(file) => "save {save.number}, {file}, {when}"
    :deleted(file) => "save {save.number}, {file} deleted, {when}"
  }
}

pub fn news(events: [Event]) -> Text {
  lines = events.map(event => {
    problem = problem_line(event.combination, event.problem.details)
    (event.save.number, "{event.news.name.pad_end(7)} {problem} [{save_name(event.save)}]")
  })

  page(lines.sorted().map(line => line.1))
}

// As in "de.messages: it's missing".
pub fn hold_line(file: FileId, hold: Hold) -> Text {
  reason: Text = match hold {
    :missing(_) => "it's missing"
    :unreadable(why) => why
    :malformed(error) => "line {error.line_number}: {error.reason}"
    :unread => panic("the watcher scans every file before it reports on any")
  }

  "{file.file_name()}: {reason}"
}

// Says what's wrong with each file that's held, and what's done without it.
fn hold_lines(session: Session) -> Map<FileId, Text> {
  var lines = Map<FileId, Text>()
  project = session.ledger.findings.project
  for file, hold in session.versions.holds_that_matter(project) {
    effect = if session.versions.accepted.has(file) {
      "using its last good version"
    } else if project.refers_to(file) {
      "left out, and whatever leads to it is waiting"
    } else {
      "left out"
    }

    lines[file] = "{hold_line(file, hold)}; {effect}"
  }

  lines
}

// What standard error has been told, and doesn't need again while it's true.
pub data Told { holds: Map<FileId, Text> = Map(), warnings: Set<Text> = Set() }

pub fn Told.of(session: Session) -> Told {
  Told { holds: hold_lines(session), warnings: session.warnings() }
}

// Gives the new warnings, the files that have been held or released, and what each save took.
pub fn activity(session: Session, outcome: Outcome, earlier: Told) -> List<Text> {
  var lines = session.warnings().difference(earlier.warnings).keys().sorted()
  for file, line in hold_lines(session) {
    if earlier.holds.get(file) != line { lines.push(line) }
  }

  for file, _ in earlier.holds {
    if session.versions.accepted.has(file) and not session.versions.holds.has(file) {
      lines.push("{file.file_name()}: it can be used again")
    }
  }

  for (save, count) in outcome.rechecks {
    lines.push("{save_name(save)}: rechecked {count.with_noun("combination", "combinations")}")
  }

  lines
}

pub fn totals(problems: Int, combinations: Int) -> Text {
  "{problems.with_noun("problem", "problems")} in {combinations.with_noun("combination", "combinations")}"
}

// The whole list, below the files that it may be out of date with, and the warnings.
pub fn problem_list(session: Session) -> Text {
  ledger = session.ledger
  var lines = List<Text>()
  for combination, problems in ledger.problems() {
    for problem in problems {
      origin = ledger.origins[ProblemId { combination, fault: problem.fault }]
      lines.push("{problem_line(combination, problem.details)} [{save_name(origin)}]")
    }
  }

  heading = "# {totals(lines.size, ledger.findings.project.combination_count())}"
  notes = comments(hold_lines(session).values()) + comments(session.warnings().keys())
  page([heading] + notes + lines.sorted())
}

fn comments(lines: [Text]) -> List<Text> { lines.map(line => "# {line}").sorted() }

// Gives each warning, and each file that the first check is waiting for, unless it's been said.
pub fn waiting_activity(
  intake: Intake,
  earlier: Map<FileId, Hold>,
  warned: Set<Text>,
) -> List<Text> {
  warnings = intake.warnings().difference(warned).keys().sorted()
  warnings + intake.holds_that_matter().filter_map((file, hold) => {
    if earlier.get(file) == hold {
      none
    } else {
      "{hold_line(file, hold)}; the first check is waiting"
    }
  })
}

// What stands in for the list until there's one.
pub fn waiting_list(intake: Intake) -> Text {
  heading = "# the first check is waiting for these files to be mended or removed"
  page(
    [heading]
      + comments(intake.holds_that_matter().map(hold_line))
      + comments(intake.warnings().keys())
  )
}

// File names and messages come from other people, so they mustn't be able to steer a terminal.
pub fn page(lines: [Text]) -> Text {
  var text = ""
  for line in lines { text.add("{printf.replace_control_chars(line)}\n") }
  text
}
