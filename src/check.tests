// What check prints and how it exits, for good files, bad ones and mistyped names.
import server/scenarios { CommandResult, run_command, write_file }
import ./model { LanguageName, Model }
import ./samples { sans }
import ./scenes {
  checked_folder, checked_language, expect_problems, german_oil, save, wide, with_files,
  with_project,
}

test "check lists the problems, and its exit code says whether there are any" with scenarios {
  with_project(() => {
    expect run_command("check car") == CommandResult {
      exit_code: 1,
      stdout: "{german_oil}\n",
      stderr: "1 problem in 6 combinations\n",
    }

    save("de.messages", "fallback en; oil = Oel")
    expect run_command("check car") == CommandResult { stderr: "0 problems in 6 combinations\n" }
  })
}

test "a range's widest number is found with its sign, padding and decimal mark" with scenarios {
  blanks = `{t} = -40..60; {min} = 00..59; {p} = 0,0..4,5`
  messages = `clock = :{min}; cold = {t}; tire = {p}`
  boxes = [
    "box exact 33x10 sans; show clock cold tire",
    "box short 32x10 sans; show clock cold tire",
  ]
  font = "{sans}; 1 4; 3 11; 8 12"
  expect_problems(checked_language("de", "{blanks}; {messages}", boxes.join("; "), font), [
    `de cluster/short clock: overflow, 33x10 px in 32x10: ":38"`,
    `de cluster/short cold: overflow, 33x10 px in 32x10: "-38"`,
    `de cluster/short tire: overflow, 33x10 px in 32x10: "3,8"`,
  ])
}

test "any value's letters and a soft hyphen need widths, but a message that's not shown needs none"
    with scenarios {
  messages = `{n} = 7..10; gear = {n}; oil = oil\-can; unshown = Ö`
  font = "line-height 10; a..z 10; 0..8 10"
  expect_problems(checked_language("en", messages, "box b 90x10 sans; show gear oil", font), [
    "en cluster/b gear: missing letter 9 (U+0039) in sans",
    "en cluster/b oil: missing letter - (U+002D) in sans",
  ])
}

test "languages that borrow from each other lack just what neither has" with scenarios {
  checked = checked_folder([
    ("sans.font", sans),
    ("de.messages", "fallback fr; oil = Oel"),
    ("fr.messages", `fallback de; {n} = 0..9; speed = {n} {unit}`),
    ("a.layout", "box b 50x10 sans; show door oil speed"),
  ])
  expect_problems(checked, [
    "de a/b door: no text, here or in a fallback",
    `de a/b speed: no values for the blank {unit}`,
    "fr a/b door: no text, here or in a fallback",
    `fr a/b speed: no values for the blank {unit}`,
  ])
}

test "check reads a file from Windows, and ignores hidden files, backups and subfolders"
    with scenarios {
  with_files([("sans.font", sans), ("a.layout", "box b 40x10 sans; show stop")], () => {
    write_file("car/en.messages", "\u{feff}# note\r\nstop = Stop\r\n\r\n[end]\r\n# done\r\n")
    for name in [".de.messages", "de.messages~"] { write_file("car/{name}", "half") }
    write_file("car/old/de.messages", "half")
    expect run_command("check car") == CommandResult { stderr: "0 problems in 1 combination\n" }
  })
}

test "check gives no verdict if a file can't be used, or there's nothing to check" with scenarios {
  with_project(() => {
    write_file("car/de.messages", "fallback en\n")
    write_file("car/odd.font/inside", "")
    expect run_command("check car") == CommandResult {
      exit_code: 2,
      stderr: "de.messages: line 2: the last line isn't [end]\nodd.font: it's a folder\n",
    }

    expect run_command("check car/odd.font").stderr.starts_with("nothing to check")
    expect run_command("check nowhere").exit_code == 2
  })
}

test "check lists no other file's problems while one is cut short" with scenarios {
  with_project(() => {
    write_file("car/fr.messages", "oil = Huile\n")
    expect run_command("check car")
      == CommandResult { exit_code: 2, stderr: "fr.messages: line 2: the last line isn't [end]\n" }
  })
}

test "there's nothing to check if no box shows a message" with scenarios {
  checked = checked_language("en", "stop = Stop", "box b 40x10 sans")
  expect checked.exit_code == 2 and checked.stdout == ""
  expect checked.stderr.starts_with("nothing to check")
}

test "a message that shows nothing is refused" with scenarios {
  messages = "low_fuel = \u{200f}{`\_\n\/`}"
  expect checked_language("ar", messages, "box warning 200x20 sans; show low_fuel")
    == CommandResult {
      exit_code: 2,
      stderr: "ar.messages: line 1: low_fuel is empty; leave it out to use the fallback's\n",
    }
}

test "any other escape in a value is refused" with scenarios {
  expect checked_language("en", `{v} = ab\ncd; m = {v}`, "box small 40x30 sans; show m")
    == CommandResult {
      exit_code: 2,
      stderr: "en.messages: line 1: a blank's value can't have another blank in it, or any escape but \\_\n",
    }
}

test "a font's comment is refused if it reads as a width, and no other is" with scenarios {
  layout = "box small 25x10 sans; show slot"
  if each(true, false) {
    expect checked_language("en", "slot = #1", layout, "line-height 10; !..~ 10; # 20")
      == CommandResult {
        exit_code: 2,
        stderr: "sans.font: line 3: `# 20` is a comment; write # as U+0023 for a width, or reword it\n",
      }
  } else {
    font = "# Sans 20; # 20 px; #; line-height 10; !..~ 10; U+0023 20"
    expect_problems(checked_language("en", "# 20; slot = #1", layout, font), [
      `en cluster/small slot: overflow, 30x10 px in 25x10: "#1"`,
    ])
  }
}

test "check warns of a mistyped name, and gives the same verdict" with scenarios {
  (german_lines, austrian_line, warning) = each(
    ("replace sans with wide", "fallback dee", "de-AT.messages: no language dee"),
    ("replace sanss with wide", "fallback de", "de.messages: no font sanss"),
    (
      "replace sans with wide",
      "fallback = de",
      "de-AT.messages: not a fallback, but a message named `fallback`",
    ),
  )
  checked = checked_folder([
    ("sans.font", sans),
    ("wide.font", wide),
    ("de.messages", "{german_lines}; stop = Ha"),
    ("de-AT.messages", "{austrian_line}; stop = Halt"),
    ("a.layout", "box b 40x10 sans; show stop"),
  ])
  expect checked == CommandResult { stderr: "{warning}\n0 problems in 2 combinations\n" }
}

test "check warns of a `use` for a language with no file, once for each layout" with scenarios {
  checked = checked_folder([
    ("sans.font", sans),
    ("wide.font", wide),
    ("en.messages", "stop = Stop"),
    ("fi.messages", "stop = Seis"),
    (
      "a.layout",
      "box b 40x10 sans; show stop; use wide for eng fi; box c 9x9 sans; use wide for eng",
    ),
  ])
  expect_problems(checked, [`fi a/b stop: overflow, 80x10 px in 40x10 (wide): "Seis"`])
  expect checked.stderr == "a.layout: no language eng\n1 problem in 2 combinations\n"
}

test "wherever a file's name is mistyped, check says so" with scenarios {
  files: List<(Str, Str)> = [
    ("sans.font", sans),
    ("wide.font", "line-height 10; fallback lender"),
    ("lender.font", wide),
    ("en.messages", "stop = Stop"),
    ("fi.messages", "stop = Seis"),
    ("de.messages", "replace sans with wide; stop = Ha"),
    ("de-AT.messages", "fallback de; stop = Halt"),
    ("a.layout", "box b 40x10 sans; show stop; box c 40x10 sans; show stop; use wide for fi de"),
  ]
  names = files.map(each => each.0.cut('.').0)
  (file_name, lines) = each(files)
  words = lines.replace(";", " ;").words().list()
  for at, word in words {
    if not names.has(word) { continue }
    mistyped = "{words[..=at].join(" ")}x {words[at + 1..].join(" ")}"
    checked = checked_folder(files + [(file_name, mistyped[..])])
    expect (checked.stdout + checked.stderr).contains(" {word}x\n")
  }
}

test "check gives just the model's warnings, even if a file can't be used" (
  world: Model,
  unusable: LanguageName?,
) with scenarios {
  set_time_limit(120s)
  with_files([], () => {
    write_file("car/notes.txt", "")
    for name, it in world.languages { save("{name}.messages", it.lines()) }
    for name, it in world.fonts { save("{name}.font", it.lines()) }
    for name, it in world.layouts { save("{name}.layout", it.lines()) }
    if unusable is some(name) { write_file("car/{name}.messages", "") }

    told = run_command("check car").stderr
    warnings = told.lines().filter(line => line.contains(": no ")).map(line => Text(line))
    expect warnings == world.warnings(unusable).keys().sorted()
  })
}
