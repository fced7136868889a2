// The complete recheck, for a build or a release.
import io
import ./files { Edit, FileId }
import ./folder
import ./project { Project }
import ./recheck { check_all }
import ./report
import ./typos
import ./versions { Hold }

// Returns the exit code. A file that can't be used gives no verdict at all, since its absence
// could hide problems.
pub fn run(top: Path) -> u8 {
  var loaded = Project {}, holds = Map<FileId, Hold>()
  files = folder.list(top)
  for file in files {
    match folder.read(top, file) {
      :contents(bytes) => loaded.apply(Edit.parse(file, bytes) catch e {
        holds[file] = :malformed(e)
        continue
      })
      :missing => holds[file] = :missing(0s)
      :unreadable(reason) => holds[file] = :unreadable(reason)
    }
  }

  warnings = typos.warnings(loaded, files).keys().sorted()
  if not warnings.is_empty() { io.print_error(report.page(warnings).trim_end()) }

  var errors = holds.map(report.hold_line)
  if errors.is_empty() and loaded.combination_count() == 0 {
    errors.push("nothing to check: it takes a .messages file, and a .layout that shows a message")
  }

  if not errors.is_empty() {
    io.print_error(report.page(errors).trim_end())
    return 2
  }

  var lines = List<Text>()
  for combination, problems in check_all(loaded) {
    for problem in problems {
      lines.push(report.problem_line(combination, problem.details))
    }
  }

  io.write_stdout(report.page(lines.sorted()))
  io.print_error(report.totals(lines.size, loaded.combination_count()))
  if lines.is_empty() { 0 } else { 1 }
}
