// Helpers for the tests that run the real main on a simulated machine.
import file_details
import server/scenarios { CommandResult, main_host, run_command, write_file }
import ./main
import ./samples { cluster, file, sans }

pub const german_oil = `de cluster/top oil: overflow, 80x10 px in 50x10: "Oelstand"`

// Every letter is 10 pixels wide, as in `sans`, but it has far more of them.
pub const full_sans = "line-height 10; U+0020..U+2FFF 10; U+4E00..U+9FFF 10"
pub const narrow = "line-height 10; space..~ 8"
pub const wide = "line-height 10; space..~ 20"

// Runs the scene on a machine that has these files in the folder car.
pub fn with_files(files: [(Str, Str)], scene: fn()) {
  scenarios.run(main.main, autostart: false, () => {
    for (file_name, lines) in files { save(file_name, lines) }
    scene()
  })
}

// In this project, German's oil warning overflows, and French borrows everything.
pub fn with_project(scene: fn()) {
  files: List<(Str, Str)> = [
    ("sans.font", sans),
    ("cluster.layout", cluster),
    ("en.messages", `oil = Oil; speed = {n}km; {n} = 0..250`),
    ("de.messages", "fallback en; oil = Oelstand"),
    ("fr.messages", "fallback en"),
  ]
  with_files(files, scene)
}

pub fn save(file_name: Str, lines: Str) { write_file("car/{file_name}", file(lines)) }

// Writes a file without its last line.
pub fn begin(file_name: Str, lines: Str) {
  write_file("car/{file_name}", lines.replace("; ", "\n"))
}

pub fn link(name: Path, target: Path) {
  main_host().run_function(() => file_details.make_symlink(target, name) catch e { panic("{e}") })
}

// Checks a folder that has these files.
pub fn checked_folder(files: [(Str, Str)]) -> CommandResult {
  var result = CommandResult {}
  with_files(files, () => { result = run_command("check car") })
  result
}

// Checks a folder that has one language, one layout and the font sans.
pub fn checked_language(
  name: Str,
  messages: Str,
  layout: Str,
  font: Str = full_sans,
) -> CommandResult {
  checked_folder([("{name}.messages", messages), ("cluster.layout", layout), ("sans.font", font)])
}

pub fn expect_problems(checked: CommandResult, lines: [Str]) {
  expect checked.stdout.lines() == lines and checked.exit_code == 1
}
