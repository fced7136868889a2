// These tests run the real main on a simulated machine.
import file_details
import tasks
import server/scenarios {
  CommandResult, HostProcess, main_host, read_file, read_file_bytes, remove_file, run_command,
  start_command, wait, write_file,
}
import ./model { LanguageName, Model }
import ./samples { cluster, file, sans }

// Runs the scene on a machine that has these files in the folder car.
fn with_files(files: [(Str, Str)], scene: fn()) {
  scenarios.run(main, autostart: false, () => {
    for (file_name, lines) in files { save(file_name, lines) }
    scene()
  })
}

// In this project, German's oil warning overflows, and French borrows everything.
fn with_project(scene: fn()) {
  files: List<(Str, Str)> = [
    ("sans.font", sans),
    ("cluster.layout", cluster),
    ("en.messages", `oil = Oil; speed = {n}km; {n} = 0..250`),
    ("de.messages", "fallback en; oil = Oelstand"),
    ("fr.messages", "fallback en"),
  ]
  with_files(files, scene)
}

fn save(file_name: Str, lines: Str) { write_file("car/{file_name}", file(lines)) }

const german_oil = `de cluster/top oil: overflow, 80x10 px in 50x10: "Oelstand"`

test "check lists the problems, and its exit code says whether there are any" with scenarios {
  with_project(() => {
    expect run_command("check car") == CommandResult {
      exit_code: 1,
      stdout: "{german_oil}\n",
      stderr: "1 problem in 6 combinations\n",
    }

    save("de.messages", "fallback en; oil = Oel")
    expect run_command("check car") == CommandResult { stderr: "0 problems in 6 combinations\n" }
  })
}

test "check gives no verdict if a file can't be used, or there's nothing to check" with scenarios {
  with_project(() => {
    write_file("car/de.messages", "fallback en\n")
    write_file("car/odd.font/inside", "")
    expect run_command("check car") == CommandResult {
      exit_code: 2,
      stderr: "de.messages: line 2: the last line isn't [end]\nodd.font: it's a folder\n",
    }

    expect run_command("check car/odd.font").stderr.starts_with("nothing to check")
    expect run_command("check nowhere").exit_code == 2
  })
}

// Every letter is 10 pixels wide, as in `sans`, but it has far more of them.
const full_sans = "line-height 10; U+0020..U+2FFF 10; U+4E00..U+9FFF 10"

// Checks a folder that has these files.
fn checked_folder(files: [(Str, Str)]) -> CommandResult {
  var result = CommandResult {}
  with_files(files, () => { result = run_command("check car") })
  result
}

// Checks a folder that has one language, one layout and the font sans.
fn checked_language(name: Str, messages: Str, layout: Str, font: Str = full_sans) -> CommandResult {
  checked_folder([("{name}.messages", messages), ("cluster.layout", layout), ("sans.font", font)])
}

fn expect_problems(checked: CommandResult, lines: [Str]) {
  expect checked.stdout.lines() == lines and checked.exit_code == 1
}

test "a quote after a sign closes" with scenarios {
  layout = "box exact 140x20 sans; show mode; box narrow 139x20 sans; show mode"
  expect_problems(checked_language("de", "mode = Modus „Sport+“ aktiviert", layout), [
    `de cluster/narrow mode: overflow, 90x30 px in 139x20: "Modus" / "„Sport+“" / "aktiviert"`,
  ])
}

test "a quote after a quote opens, so it takes a forced break to end a line there" with scenarios {
  messages = `plain = „Modus ‚Sport‘“ aktiv; forced = „Modus ‚Sport‘“\naktiv`
  expect_problems(checked_language("de", messages, "box top 80x30 sans; show plain forced"), [
    `de cluster/top plain: overflow, 140x20 px in 80x30: "„Modus" / "‚Sport‘“ aktiv"`,
  ])
}

test "a quote before a sign opens" with scenarios {
  layout = "box small 40x30 sans; show plus; box wide 80x30 sans; show spaced"
  expect_problems(checked_language("sv", "plus = Läge ”+” på; spaced = Mode « Sport »", layout), [
    `sv cluster/wide spaced: overflow, 90x20 px in 80x30: "Mode" / "« Sport »"`,
  ])
}

test "a hyphen after a sign or a quote doesn't begin a word" with scenarios {
  messages = "plus = Eco+-Modus; quoted = „Eco“-Modus; filter = und -filter"
  layout = "box two 60x20 sans; show plus quoted; box three 60x30 sans; show filter"
  expect_problems(checked_language("de", messages, layout), [
    `de cluster/three filter: overflow, 70x20 px in 60x30: "und" / "-filter"`,
  ])
}

test "a Hebrew value holds on across a hyphen, as it does when it's typed" with scenarios {
  layout = "box small 40x20 sans; show blank typed; box wide 60x10 sans; show blank typed"
  expect_problems(checked_language("he", `{a} = וב; blank = {a}-USB; typed = וב-USB`, layout), [
    `he cluster/small blank: overflow, 60x10 px in 40x20: "וב-USB"`,
    `he cluster/small typed: overflow, 60x10 px in 40x20: "וב-USB"`,
  ])
}

test "a percent sign may begin a line, unless it follows its number" with scenarios {
  messages = `{n} = 0..100; before = Pil %{n}; after = {n} %`
  expect_problems(checked_language("tr", messages, "box small 40x20 sans; show before after"), [
    `tr cluster/small after: overflow, 50x10 px in 40x20: "100 %"`,
  ])
}

test "a degree sign may begin a line" with scenarios {
  typed = `typed = Temperature °C; marked = Temperature\/°C; single = Temperature ℃`
  messages = `{unit} = °C | °F; blank = Temperature {unit}; mille = Temperature ‰`
  boxes = [
    "box exact 110x20 sans; show blank marked mille single typed",
    "box short 109x20 sans; show typed",
  ]
  expect_problems(checked_language("en", "{typed}; {messages}", boxes.join("; ")), [
    `en cluster/short typed: overflow, 110x20 px in 109x20: "Temperature" / "°C"`,
  ])
}

test "a degree sign stays with its number, and with a word that it touches" with scenarios {
  messages = `{t} = 20..20; blank = {t} °C; joined = ab°C; soft = ab\-°C; typed = 20 °C`
  expect_problems(
    checked_language("en", messages, "box b 30x20 sans; show blank joined soft typed"),
    [
      `en cluster/b blank: overflow, 50x10 px in 30x20: "20 °C"`,
      `en cluster/b joined: overflow, 40x10 px in 30x20: "ab°C"`,
      `en cluster/b soft: overflow, 40x10 px in 30x20: "ab°C"`,
      `en cluster/b typed: overflow, 50x10 px in 30x20: "20 °C"`,
    ],
  )
}

test "a soft hyphen allows a break before a sign" with scenarios {
  layout = "box exact 40x20 sans; show euro plus; box short 39x20 sans; show euro"
  expect_problems(checked_language("en", `euro = abc\-€de; plus = abc\-+de`, layout), [
    `en cluster/short euro: overflow, 40x20 px in 39x20: "abc-" / "€de"`,
  ])
}

test "a joiner or a soft hyphen doesn't free a quote or a hyphen" with scenarios {
  messages = [
    "quote = ab\\_\u{2060}« c »",
    "hyphen = aab\\_\u{2060}-ab",
    `soft = aab\_\--ab`,
    `nested = a«\-« a » b`,
  ]
  boxes = [
    "box one 40x20 sans; show quote",
    "box three 30x30 sans; show nested",
    "box two 50x20 sans; show hyphen soft",
  ]
  expect_problems(checked_language("en", messages.join("; "), boxes.join("; ")), [
    "en cluster/one quote: overflow, 80x10 px in 40x20: \"ab\u{a0}« c »\"",
    `en cluster/three nested: overflow, 70x20 px in 30x30: "a«« a »" / "b"`,
    "en cluster/two hyphen: overflow, 70x10 px in 50x20: \"aab\u{a0}-ab\"",
    "en cluster/two soft: overflow, 70x10 px in 50x20: \"aab\u{a0}-ab\"",
  ])
}

test "a message that shows nothing is refused" with scenarios {
  messages = "low_fuel = \u{200f}{`\_\n\/`}"
  expect checked_language("ar", messages, "box warning 200x20 sans; show low_fuel")
    == CommandResult {
      exit_code: 2,
      stderr: "ar.messages: line 1: low_fuel is empty; leave it out to use the fallback's\n",
    }
}

test "a font's comment is refused if it reads as a width, and no other is" with scenarios {
  layout = "box small 25x10 sans; show slot"
  if each(true, false) {
    expect checked_language("en", "slot = #1", layout, "line-height 10; !..~ 10; # 20")
      == CommandResult {
        exit_code: 2,
        stderr: "sans.font: line 3: `# 20` is a comment; write # as U+0023 for a width, or reword it\n",
      }
  } else {
    font = "# Sans 20; # 20 px; #; line-height 10; !..~ 10; U+0023 20"
    expect_problems(checked_language("en", "# 20; slot = #1", layout, font), [
      `en cluster/small slot: overflow, 30x10 px in 25x10: "#1"`,
    ])
  }
}

test "a line may break at a space in a value" with scenarios {
  messages = `{door} = Hood | Rear left door; open = {door} open`
  layout = "box low 90x10 sans; show open; box tall 90x20 sans; show open"
  expect_problems(checked_language("en", messages, layout), [
    `en cluster/low open: overflow, 90x20 px in 90x10: "Rear left" / "door open"`,
  ])
}

test "text that touches a blank stays with the value's first or last word" with scenarios {
  layout = "box exact 50x20 sans; show m; box short 49x20 sans; show m"
  expect_problems(checked_language("en", `{v} = ef   gh; m = ab({v})cd`, layout), [
    `en cluster/short m: overflow, 50x20 px in 49x20: "ab(ef" / "gh)cd"`,
  ])
}

test "punctuation holds on across a value's space" with scenarios {
  blanks = `{a} = Stop !; {b} = 100 %; {c} = « Eco »; {d} = Pil %20`
  messages = `bang = {a}; percent = {b}; quotes = {c}; turkish = {d}`
  layout = "box small 40x30 sans; show bang percent quotes turkish"
  expect_problems(checked_language("fr", "{blanks}; {messages}", layout), [
    `fr cluster/small bang: overflow, 60x10 px in 40x30: "Stop !"`,
    `fr cluster/small percent: overflow, 50x10 px in 40x30: "100 %"`,
    `fr cluster/small quotes: overflow, 70x10 px in 40x30: "« Eco »"`,
  ])
}

test "nothing but an ordinary space breaks a value" with scenarios {
  blanks = `{a} = ab-cd ef; {b} = 警告警告警`
  unseen = "\{c} = abc\u{ad}de; \{d} = ab\u{2009}cd; \{e} = abc\u{200b}de"
  messages = `hyphen = {a}; kanji = {b}; soft = {c}; thin = {d}; zero = {e}`
  layout = "box small 40x30 sans; show hyphen kanji soft thin zero"
  expect_problems(checked_language("en", "{blanks}; {unseen}; {messages}", layout), [
    `en cluster/small hyphen: overflow, 50x20 px in 40x30: "ab-cd" / "ef"`,
    `en cluster/small kanji: overflow, 50x10 px in 40x30: "警告警告警"`,
    `en cluster/small soft: overflow, 50x10 px in 40x30: "abcde"`,
    "en cluster/small thin: overflow, 50x10 px in 40x30: \"ab\u{2009}cd\"",
    `en cluster/small zero: overflow, 50x10 px in 40x30: "abcde"`,
  ])
}

test "a value's escaped no-break space keeps two words together, and needs a width" with scenarios {
  boxes =
    "box exact 50x20 sans; show m; box plain 80x10 plain; show m; box short 49x30 sans; show m"
  checked = checked_folder([
    ("en.messages", `{v} = in 10\_km; m = {v}`),
    ("plain.font", sans),
    ("sans.font", full_sans),
    ("cluster.layout", boxes),
  ])

  expect_problems(checked, [
    "en cluster/plain m: missing letter U+00A0 in plain",
    "en cluster/short m: overflow, 50x20 px in 49x30: \"in\" / \"10\u{a0}km\"",
  ])
}

test "any other escape in a value is refused" with scenarios {
  expect checked_language("en", `{v} = ab\ncd; m = {v}`, "box small 40x30 sans; show m")
    == CommandResult {
      exit_code: 2,
      stderr: "en.messages: line 1: a blank's value can't have another blank in it, or any escape but \\_\n",
    }
}

test "a borrowed message breaks the borrower's value, wherever it shows it" with scenarios {
  checked = checked_folder([
    ("en.messages", `{side} = left; {n} = 0..99; m = {side}: {n} {side}`),
    ("de.messages", `fallback en; {side} = vorn links`),
    ("sans.font", "{sans}; 8 11"),
    ("cluster.layout", "box exact 72x40 sans; show m; box short 71x40 sans; show m"),
  ])

  expect_problems(checked, [
    `de cluster/short m: overflow, 60x50 px in 71x40: "vorn" / "links:" / "88" / "vorn" / "links"`,
  ])
}

fn expect_twice(checked: CommandResult) {
  expect checked.exit_code == 2 and checked.stdout == "" and checked.stderr.contains("twice")
}

const narrow = "line-height 10; space..~ 8"

test "a replacement is inherited, is made once, and can be undone" with scenarios {
  checked = checked_folder([
    ("sans.font", sans),
    ("gothic.font", "line-height 14; space..~ 8"),
    ("serif.font", "line-height 10; space..~ 20"),
    ("en.messages", "stop = Stop"),
    ("ja.messages", "fallback en; replace sans with gothic; replace gothic with serif"),
    ("ja-JP.messages", "fallback ja"),
    ("ja-Latn.messages", "fallback ja; replace sans with sans"),
    ("dash.layout", "box a 40x10 sans; show stop"),
  ])
  expect_problems(checked, [
    `ja dash/a stop: overflow, 32x14 px in 40x10 (gothic): "Stop"`,
    `ja-JP dash/a stop: overflow, 32x14 px in 40x10 (gothic): "Stop"`,
  ])
}

test "a language can't replace a font twice" with scenarios {
  expect_twice(checked_folder([
    ("sans.font", sans),
    ("narrow.font", narrow),
    ("de.messages", "replace sans with narrow; ok = OK; replace sans with sans"),
    ("dash.layout", "box a 40x10 sans; show ok"),
  ]))
}

test "the nearest language with a `use` or a `replace` decides the font" with scenarios {
  boxes = [
    "box a 48x10 sans; show brake; use narrow for de fi nl",
    "box b 60x10 sans; use narrow for de-AT de-CH; show brake",
  ]
  checked = checked_folder([
    ("sans.font", sans),
    ("narrow.font", narrow),
    ("wide.font", "line-height 10; space..~ 12"),
    ("en.messages", "brake = Brakes"),
    ("de.messages", "fallback en; replace sans with wide; brake = Bremse"),
    ("de-AT.messages", "fallback de"),
    ("de-CH.messages", "fallback de; replace sans with wide"),
    ("nl.messages", "fallback en"),
    ("dash.layout", boxes.join("; ")),
  ])
  expect_problems(checked, [
    `de dash/b brake: overflow, 72x10 px in 60x10 (wide): "Bremse"`,
    `de-CH dash/a brake: overflow, 72x10 px in 48x10 (wide): "Bremse"`,
    `en dash/a brake: overflow, 60x10 px in 48x10: "Brakes"`,
  ])
}

test "a box can't name a language twice" with scenarios {
  expect_twice(checked_folder([
    ("sans.font", sans),
    ("narrow.font", narrow),
    ("de.messages", "ok = OK"),
    ("dash.layout", "box a 40x10 sans; use narrow for de fi; show ok; use sans for de"),
  ]))
}

// Checks English messages in a font that borrows from three more.
fn checked_with_lenders(messages: Str, boxes: [Str]) -> CommandResult {
  checked_folder([
    ("sans.font", "{sans}; fallback gothic"),
    ("gothic.font", "fallback icons; line-height 14; a..z 5; U+4E00..U+9FFF 20"),
    ("icons.font", "line-height 12; fallback tiny; ⚠ 25; 警 99"),
    ("tiny.font", "line-height 6; ° 4"),
    ("en.messages", messages),
    ("dash.layout", boxes.join("; ")),
  ])
}

test "a letter comes from the nearest font that has it" with scenarios {
  checked = checked_with_lenders("mixed = ab警告; plain = abcdef; long = abcdefg", [
    "box exact 60x14 sans; show mixed",
    "box low 60x13 sans; show mixed",
    "box slim 59x14 sans; show mixed",
    "box text 60x10 sans; show plain long",
  ])
  expect_problems(checked, [
    `en dash/low mixed: overflow, 60x14 px in 60x13 (sans+gothic): "ab警告"`,
    `en dash/slim mixed: overflow, 40x28 px in 59x14 (sans+gothic): "ab警" / "告"`,
    `en dash/text long: overflow, 70x10 px in 60x10: "abcdefg"`,
  ])
}

test "lines are as tall as the tallest font that any value needs" with scenarios {
  messages = `{v} = abc | 警; both = ⚠ 警; degrees = 20°; sign = ⚠ ab; value = {v}`
  checked = checked_with_lenders(messages, [
    "box a 30x24 sans; show sign both",
    "box b 30x23 sans; show sign",
    "box c 30x13 sans; show value degrees",
    "box d 30x9 sans; show degrees",
  ])
  expect_problems(checked, [
    `en dash/a both: overflow, 25x28 px in 30x24 (sans+gothic+icons): "⚠" / "警"`,
    `en dash/b sign: overflow, 25x24 px in 30x23 (sans+icons): "⚠" / "ab"`,
    `en dash/c value: overflow, 30x14 px in 30x13 (sans+gothic): "abc"`,
    `en dash/d degrees: overflow, 24x10 px in 30x9 (sans+tiny): "20°"`,
  ])
}

test "a chain of fonts may loop, or lead to one with no file" with scenarios {
  checked = checked_folder([
    ("sans.font", "{sans}; fallback extra"),
    ("extra.font", "line-height 10; ü 10; fallback sans"),
    ("bold.font", "{sans}; fallback gone"),
    ("de.messages", "big = übergroß; door = Tür; long = Bremse; ok = OK"),
    ("dash.layout", "box a 40x10 sans; show big door; box b 40x10 bold; show big long ok"),
  ])
  expect_problems(checked, [
    "de dash/a big: missing letter ß (U+00DF) in sans",
    `de dash/a big: overflow, 70x10 px in 40x10 (sans+extra): "übergroß"`,
    "de dash/b big: no font gone",
    `de dash/b long: overflow, 60x10 px in 40x10: "Bremse"`,
  ])
}

test "problems name the chosen font, whose fallback is never replaced" with scenarios {
  checked = checked_folder([
    ("latin.font", sans),
    ("gothic.font", "line-height 14; 警 20; fallback latin"),
    ("narrow.font", narrow),
    ("en.messages", "abs = ABS; warn = Hey"),
    (
      "ja.messages",
      "fallback en; replace sans with gothic; replace latin with narrow; warn = 警告",
    ),
    ("ko.messages", "replace sans with hangul; abs = ABS"),
    ("dash.layout", "box a 29x14 sans; show abs warn"),
  ])
  expect_problems(checked, [
    "en dash/a abs: no font sans",
    "en dash/a warn: no font sans",
    `ja dash/a abs: overflow, 30x14 px in 29x14 (gothic+latin): "ABS"`,
    "ja dash/a warn: missing letter 告 (U+544A) in gothic",
    "ko dash/a abs: no font hangul",
    "ko dash/a warn: no text, here or in a fallback",
  ])
}

const wide = "line-height 10; space..~ 20"

test "check warns of a mistyped name, and gives the same verdict" with scenarios {
  (german_lines, austrian_line, warning) = each(
    ("replace sans with wide", "fallback dee", "de-AT.messages: no language dee"),
    ("replace sanss with wide", "fallback de", "de.messages: no font sanss"),
    (
      "replace sans with wide",
      "fallback = de",
      "de-AT.messages: not a fallback, but a message named `fallback`",
    ),
  )
  checked = checked_folder([
    ("sans.font", sans),
    ("wide.font", wide),
    ("de.messages", "{german_lines}; stop = Ha"),
    ("de-AT.messages", "{austrian_line}; stop = Halt"),
    ("a.layout", "box b 40x10 sans; show stop"),
  ])
  expect checked == CommandResult { stderr: "{warning}\n0 problems in 2 combinations\n" }
}

test "check warns of a `use` for a language with no file, once for each layout" with scenarios {
  checked = checked_folder([
    ("sans.font", sans),
    ("wide.font", wide),
    ("en.messages", "stop = Stop"),
    ("fi.messages", "stop = Seis"),
    (
      "a.layout",
      "box b 40x10 sans; show stop; use wide for eng fi; box c 9x9 sans; use wide for eng",
    ),
  ])
  expect_problems(checked, [`fi a/b stop: overflow, 80x10 px in 40x10 (wide): "Seis"`])
  expect checked.stderr == "a.layout: no language eng\n1 problem in 2 combinations\n"
}

test "wherever a file's name is mistyped, check says so" with scenarios {
  files: List<(Str, Str)> = [
    ("sans.font", sans),
    ("wide.font", "line-height 10; fallback lender"),
    ("lender.font", wide),
    ("en.messages", "stop = Stop"),
    ("fi.messages", "stop = Seis"),
    ("de.messages", "replace sans with wide; stop = Ha"),
    ("de-AT.messages", "fallback de; stop = Halt"),
    ("a.layout", "box b 40x10 sans; show stop; box c 40x10 sans; show stop; use wide for fi de"),
  ]
  names = files.map(each => each.0.cut('.').0)
  (file_name, lines) = each(files)
  words = lines.replace(";", " ;").words().list()
  for at, word in words {
    if not names.has(word) { continue }
    mistyped = "{words[..=at].join(" ")}x {words[at + 1..].join(" ")}"
    checked = checked_folder(files + [(file_name, mistyped[..])])
    expect (checked.stdout + checked.stderr).contains(" {word}x\n")
  }
}

test "check gives just the model's warnings, even if a file can't be used" (
  world: Model,
  unusable: LanguageName?,
) with scenarios {
  set_time_limit(120s)
  with_files([], () => {
    write_file("car/notes.txt", "")
    for name, it in world.languages { save("{name}.messages", it.lines()) }
    for name, it in world.fonts { save("{name}.font", it.lines()) }
    for name, it in world.layouts { save("{name}.layout", it.lines()) }
    if unusable is some(name) { write_file("car/{name}.messages", "") }

    told = run_command("check car").stderr
    warnings = told.lines().filter(line => line.contains(": no ")).map(line => Text(line))
    expect warnings == world.warnings(unusable).keys().sorted()
  })
}

test "a range's widest number is found with its sign, padding and decimal mark" with scenarios {
  blanks = `{t} = -40..60; {min} = 00..59; {p} = 0,0..4,5`
  messages = `clock = :{min}; cold = {t}; tire = {p}`
  boxes = [
    "box exact 33x10 sans; show clock cold tire",
    "box short 32x10 sans; show clock cold tire",
  ]
  font = "{sans}; 1 4; 3 11; 8 12"
  expect_problems(checked_language("de", "{blanks}; {messages}", boxes.join("; "), font), [
    `de cluster/short clock: overflow, 33x10 px in 32x10: ":38"`,
    `de cluster/short cold: overflow, 33x10 px in 32x10: "-38"`,
    `de cluster/short tire: overflow, 33x10 px in 32x10: "3,8"`,
  ])
}

test "any value's letters and a soft hyphen need widths, but a message that's not shown needs none"
    with scenarios {
  messages = `{n} = 7..10; gear = {n}; oil = oil\-can; unshown = Ö`
  font = "line-height 10; a..z 10; 0..8 10"
  expect_problems(checked_language("en", messages, "box b 90x10 sans; show gear oil", font), [
    "en cluster/b gear: missing letter 9 (U+0039) in sans",
    "en cluster/b oil: missing letter - (U+002D) in sans",
  ])
}

test "languages that borrow from each other lack just what neither has" with scenarios {
  checked = checked_folder([
    ("sans.font", sans),
    ("de.messages", "fallback fr; oil = Oel"),
    ("fr.messages", `fallback de; {n} = 0..9; speed = {n} {unit}`),
    ("a.layout", "box b 50x10 sans; show door oil speed"),
  ])
  expect_problems(checked, [
    "de a/b door: no text, here or in a fallback",
    `de a/b speed: no values for the blank {unit}`,
    "fr a/b door: no text, here or in a fallback",
    `fr a/b speed: no values for the blank {unit}`,
  ])
}

test "escaped braces are drawn, and two forced breaks leave an empty line" with scenarios {
  messages = `braces = \{a\}\\; forced = Stop  \n\nnow`
  boxes = [
    "box exact 40x30 sans; show braces forced",
    "box low 40x29 sans; show forced",
    "box short 39x10 sans; show braces",
  ]
  expect_problems(checked_language("en", messages, boxes.join("; "), sans), [
    `en cluster/low forced: overflow, 40x30 px in 40x29: "Stop" / "" / "now"`,
    `en cluster/short braces: overflow, 40x10 px in 39x10: "{a}\"`,
  ])
}

test "Japanese may break beside any character, but not before its full stop" with scenarios {
  layout = "box low 40x10 sans; show abs fuel; box tall 30x20 sans; show abs fuel"
  font = "{sans}; U+3000..U+30FF 10; U+4E00..U+9FFF 10"
  expect_problems(checked_language("ja", "abs = ABS警告; fuel = 燃料不足。", layout, font), [
    `ja cluster/low abs: overflow, 40x20 px in 40x10: "ABS警" / "告"`,
    `ja cluster/low fuel: overflow, 30x20 px in 40x10: "燃料不" / "足。"`,
  ])
}

test "check reads a file from Windows, and ignores hidden files, backups and subfolders"
    with scenarios {
  with_files([("sans.font", sans), ("a.layout", "box b 40x10 sans; show stop")], () => {
    write_file("car/en.messages", "\u{feff}# note\r\nstop = Stop\r\n\r\n[end]\r\n# done\r\n")
    for name in [".de.messages", "de.messages~"] { write_file("car/{name}", "half") }
    write_file("car/old/de.messages", "half")
    expect run_command("check car") == CommandResult { stderr: "0 problems in 1 combination\n" }
  })
}

test "check lists no other file's problems while one is cut short" with scenarios {
  with_project(() => {
    write_file("car/fr.messages", "oil = Huile\n")
    expect run_command("check car")
      == CommandResult { exit_code: 2, stderr: "fr.messages: line 2: the last line isn't [end]\n" }
  })
}

test "there's nothing to check if no box shows a message" with scenarios {
  checked = checked_language("en", "stop = Stop", "box b 40x10 sans")
  expect checked.exit_code == 2 and checked.stdout == ""
  expect checked.stderr.starts_with("nothing to check")
}

// A running watcher, and how much of its output the test has seen.
type Running { process: HostProcess, seen: Size = 0 }

fn start_watcher() -> Running { Running { process: start_command("watch car") } }

// Waits for less time than a sweep takes, and returns the lines that were printed since last time.
fn Running.news(edit self) -> List<Text> {
  wait(300ms)
  printed = @process.stdout()
  lines = without_times(printed[@seen..])
  @seen = printed.size
  lines
}

fn without_times(text: Str) -> List<Text> {
  text.lines()
    .map(line => if line.ends_with("Z]") { "{line[..line.size - 27]}]" } else { Text(line) })
}

fn listed() -> List<Text> {
  without_times(read_file("car/fit-report/problems.txt") else "")
}

test "the watcher reports what's newly broken or fixed, and keeps the list" with scenarios {
  with_project(() => {
    var watcher = start_watcher()
    expect watcher.news() == ["broken  {german_oil} [first check]"]

    save("en.messages", `oil = Öl; speed = {n}km; {n} = 0..250`)
    (english, french) = ("en cluster/top oil", "fr cluster/top oil")
    missing = "missing letter Ö (U+00D6) in sans [save 1, en.messages]"
    expect watcher.news() == ["broken  {english}: {missing}", "broken  {french}: {missing}"]
    expect watcher.process.stderr().ends_with(": rechecked 2 combinations\n")

    save("cluster.layout", "box top 80x10 sans; show oil speed")
    expect watcher.news() == ["fixed   {german_oil} [save 2, cluster.layout]"]
    expect listed()
      == ["# 2 problems in 6 combinations", "{english}: {missing}", "{french}: {missing}"]

    watcher.process.signal(:term)
    expect watcher.process.wait_for_exit(1s) == 143
  })
}

test "the watcher rewraps a borrowed blank when a space in it changes" with scenarios {
  with_project(() => {
    save("cluster.layout", "box top 80x20 sans; show speed")
    save("en.messages", `speed = {n}; {n} = Stop | Slow\_down`)
    save("de.messages", `fallback en; {n} = Sehr langsam`)
    save("sans.font", "{sans}; U+00A0 10")
    var watcher = start_watcher()
    slow = "cluster/top speed: overflow, 90x10 px in 80x20: \"Slow\u{a0}down\""
    expect watcher.news() == ["broken  en {slow} [first check]", "broken  fr {slow} [first check]"]

    save("en.messages", `speed = {n}; {n} = Stop | Slow down`)
    blame = "[save 1, en.messages]"
    expect watcher.news() == ["fixed   en {slow} {blame}", "fixed   fr {slow} {blame}"]

    save("en.messages", `speed = ({n}); {n} = Stop | Slow down`)
    expect watcher.news() == []

    save("en.messages", `speed = {n}!!; {n} = Stop | Slow down`)
    german = `de cluster/top speed: overflow, 90x20 px in 80x20: "Sehr" / "langsam!!"`
    expect watcher.news() == ["broken  {german} [save 3, en.messages]"]
  })
}

test "a file that vanishes or is cut short keeps its problems" with scenarios {
  with_project(() => {
    var watcher = start_watcher()
    _ = watcher.news()
    problem = "{german_oil} [first check]"

    remove_file("car/de.messages")
    wait(50s)
    expect listed()[1..] == ["# de.messages: it's missing; using its last good version", problem]

    write_file("car/de.messages", "fallback en\n")
    wait(2m)
    expect listed()[1..]
      == ["# de.messages: line 2: the last line isn't [end]; using its last good version", problem]

    save("de.messages", "fallback en; oil = Oelstand")
    expect watcher.news() == [] and listed()[1..] == [problem]
    expect watcher.process.stderr().ends_with("de.messages: it can be used again\n")
  })
}

test "a font that only lends letters keeps its last good version until it has stayed away"
    with scenarios {
  with_project(() => {
    save("sans.font", "line-height 10; A..z 10; fallback digits")
    save("digits.font", "line-height 10; 0..9 10")
    save("fr.messages", "fallback en; speed = Vite")
    var watcher = start_watcher()
    _ = watcher.news()
    save("digits.font", "line-height 11; 0..9 10")
    overflow = `cluster/top speed: overflow, 50x11 px in 50x10 (sans+digits): "250km"`
    expect watcher.news()
      == ["de", "en"].map(name => "broken  {name} {overflow} [save 1, digits.font]")

    write_file("car/digits.font", "")
    wait(2m)
    remove_file("car/digits.font")
    wait(58s)
    expect watcher.news() == [] and listed()[0] == "# 3 problems in 6 combinations"

    wait(4s)
    blame = "[save 2, digits.font deleted]"
    expect watcher.news() == [
      "broken  de cluster/top speed: no font digits {blame}",
      "broken  en cluster/top speed: no font digits {blame}",
      "dropped de {overflow} {blame}",
      "dropped en {overflow} {blame}",
    ]
  })
}

const waiting_heading = "# the first check is waiting for these files to be mended or removed"

fn Running.expect_waiting(edit self, reasons: [Str]) {
  expect @news() == [] and read_file_bytes("car/fit-report/history") is none
  expect listed() == [Text(waiting_heading)] + reasons.map(reason => "# {reason}")
  told = @process.stderr()
  expect reasons.all(reason => told.count("{reason}; the first check is waiting\n") == 1)
  expect not told.contains("problem")
}

test "a first check waits until every file is mended or removed" with scenarios {
  with_project(() => {
    write_file("car/sans.font", "line-height 10\n")
    write_file("car/it.messages", "")
    italian = "it.messages: line 1: the last line isn't [end]"
    var watcher = start_watcher()
    watcher.expect_waiting([italian, "sans.font: line 2: the last line isn't [end]"])

    save("sans.font", sans)
    wait(2m)
    watcher.expect_waiting([italian])

    // A file that breaks meanwhile is waited for too, though it was good when it was first read.
    write_file("car/en.messages", "")
    remove_file("car/it.messages")
    watcher.expect_waiting(["en.messages: line 1: the last line isn't [end]"])

    save("en.messages", "oil = Oil; speed = Slow")
    expect watcher.news() == ["broken  {german_oil} [first check]"]
    expect listed() == ["# 1 problem in 6 combinations", "{german_oil} [first check]"]
    expect watcher.process.stderr().ends_with("watching: 1 problem in 6 combinations\n")

    save("de.messages", "fallback en")
    expect watcher.news() == ["fixed   {german_oil} [save 1, de.messages]"]
  })
}

test "a first check gives a bad font that vanishes its grace period" with scenarios {
  with_project(() => {
    write_file("car/sans.font", "")
    var watcher = start_watcher()
    _ = watcher.news()
    remove_file("car/sans.font")
    wait(58s)
    watcher.expect_waiting(["sans.font: it's missing"])

    if each(true, false) {
      save("sans.font", sans)
      expect watcher.news() == ["broken  {german_oil} [first check]"]
    } else {
      wait(4s)
      news = watcher.news()
      expect news.size == 6 and news.all(line => line.ends_with(": no font sans [first check]"))
    }
  })
}

test "a first check gives a vanished font its grace period if any line names it" with scenarios {
  with_project(() => {
    (file_name, lines) = each(
      ("fr.messages", "fallback en; replace sans with other"),
      ("cluster.layout", "{cluster}; use other for fr"),
      ("sans.font", "line-height 10; A..z 10; fallback other"),
    )
    save(file_name, lines)
    write_file("car/other.font", "")
    var watcher = start_watcher()
    watcher.expect_waiting(["other.font: line 1: the last line isn't [end]"])
    remove_file("car/other.font")
    wait(58s)
    watcher.expect_waiting(["other.font: it's missing"])

    save("other.font", full_sans)
    expect watcher.news() == ["broken  {german_oil} [first check]"]
  })
}

test "a waiting watcher keeps its folder to itself, and can be stopped" with scenarios {
  with_project(() => {
    write_file("car/sans.font", "")
    for _ in 0..2 {
      var watcher = start_watcher()
      watcher.expect_waiting(["sans.font: line 1: the last line isn't [end]"])
      expect run_command("watch car").exit_code == 2
      watcher.process.signal(:term)
      expect watcher.process.wait_for_exit(1s) == 143
    }
  })
}

fn make_history() {
  var watcher = start_watcher()
  _ = watcher.news()
  watcher.stop()
}

test "with a history, a file that's broken from the start is left out until it's mended"
    with scenarios {
  with_project(() => {
    remove_file("car/de.messages")
    make_history()
    write_file("car/de.messages", "<<<<<<< HEAD\n[end]\n")
    var watcher = start_watcher()
    expect watcher.news() == []
    expect listed()[1]
      == "# de.messages: line 1: expected `NAME = TEXT` or `fallback LANGUAGE`; left out"

    save("de.messages", "fallback en; oil = Oelstand")
    expect watcher.news() == ["broken  {german_oil} [save 1, de.messages]"]
  })
}

const austrian_stop = `de-AT a/b stop: overflow, 80x10 px in 40x10 (wide): "Halt"`
const wide_german = "replace sans with wide; stop = Ha"

// Austrian German has German's wide font, and overflows in it by save 1.
fn with_austrian_overflow(scene: fn(edit Running)) {
  files: List<(Str, Str)> = [
    ("sans.font", sans),
    ("wide.font", wide),
    ("a.layout", "box b 40x10 sans; show stop"),
    ("de.messages", wide_german),
    ("de-AT.messages", "fallback de; stop = Ha"),
  ]
  with_files(files, () => {
    var watcher = start_watcher()
    _ = watcher.news()
    save("de-AT.messages", "fallback de; stop = Halt")
    expect watcher.news() == ["broken  {austrian_stop} [save 1, de-AT.messages]"]
    scene(edit watcher)
  })
}

// Writes a file without its last line.
fn begin(file_name: Str, lines: Str) { write_file("car/{file_name}", lines.replace("; ", "\n")) }

fn Running.restart(edit self) {
  @stop()
  self = start_watcher()
}

fn Running.expect_overflow_kept(edit self) {
  expect @news() == [] and listed().last() == "{austrian_stop} [save 1, de-AT.messages]"
}

test "an overflow keeps its save while it leads to a new file that's half written" with scenarios {
  with_austrian_overflow(watcher => {
    (new_file, lines, other_file, other_lines) = each(
      ("de-DE.messages", wide_german, "de-AT.messages", "fallback de-DE; stop = Halt"),
      ("wide2.font", wide, "a.layout", "box b 40x10 sans; show stop; use wide2 for de"),
      ("lender.font", wide, "wide.font", "line-height 10; fallback lender"),
    )
    begin(new_file, lines)
    watcher.expect_overflow_kept()
    save(other_file, other_lines)
    watcher.expect_overflow_kept()
    if each(true, false) { watcher.restart() }

    wait(2m)
    watcher.expect_overflow_kept()
    expect listed()[1].starts_with("# {new_file}: ")
    expect watcher.process.stderr().contains(listed()[1][2..])

    save(new_file, lines)
    expect watcher.news() == [] and listed().size == 2
    expect listed()[1].ends_with(`: "Halt" [save 1, de-AT.messages]`)
  })
}

test "when the new file is finished, only the net change is news" with scenarios {
  with_austrian_overflow(watcher => {
    begin("de-DE.messages", wide_german)
    save("de-AT.messages", "fallback de-DE; stop = H")
    watcher.expect_overflow_kept()
    save("de-AT.messages", "fallback de-DE; stop = Halt; go = Weiter")
    watcher.expect_overflow_kept()

    // German doesn't lead to the file, though the same save gives Austrian German a problem too.
    save("a.layout", "box b 40x10 sans; show stop go")
    blame = "[save 4, a.layout]"
    expect watcher.news() == ["broken  de a/b go: no text, here or in a fallback {blame}"]
    expect listed()[1] == "# de-DE.messages: line 2: the last line isn't [end]; {left_waiting}"

    if each(true, false) { watcher.restart() }
    save("de-DE.messages", "stop = Ha; go = Los")
    expect watcher.news() == [
      "fixed   {austrian_stop} [save 2, de-AT.messages]",
      `broken  de-AT a/b go: overflow, 60x10 px in 40x10: "Weiter" ` + blame,
    ]
  })
}

const left_waiting = "left out, and whatever leads to it is waiting"

test "a new file that goes is waited for until its grace period is over" with scenarios {
  with_austrian_overflow(watcher => {
    begin("sans2.font", sans)
    save("a.layout", "box b 40x10 sans2; show stop")
    watcher.expect_overflow_kept()
    remove_file("car/sans2.font")
    if each(true, false) { watcher.restart() }

    wait(58s)
    watcher.expect_overflow_kept()
    expect listed()[1] == "# sans2.font: it's missing; {left_waiting}"

    wait(4s)
    expect watcher.news() == [
      "broken  de a/b stop: no font sans2 [save 2, a.layout]",
      "broken  de-AT a/b stop: no font sans2 [save 2, a.layout]",
      "dropped {austrian_stop} [save 2, a.layout]",
    ]
  })
}

test "a message that needs nothing of a new font doesn't wait for it" with scenarios {
  with_austrian_overflow(watcher => {
    begin("icons.font", "line-height 10; ⚠ 10")
    save("wide.font", "{wide}; fallback icons")
    watcher.expect_overflow_kept()
    save("de-AT.messages", "fallback de; stop = Ha")
    expect watcher.news() == ["fixed   {austrian_stop} [save 3, de-AT.messages]"]
  })
}

const no_italian = "cluster.layout: no language it"

// The warning is in the list if it's true, and standard error has had it this many times.
fn Running.expect_warned(edit self, is_true: Bool, times: Int) {
  _ = @news()
  expect listed().has("# {no_italian}") == is_true
  expect @process.stderr().count("{no_italian}\n") == times
}

test "the watcher warns of a name for as long as it has no file" with scenarios {
  with_project(() => {
    var watcher = start_watcher()
    _ = watcher.news()
    save("cluster.layout", "{cluster}; use sans for it")
    watcher.expect_warned(true, 1)
    expect listed()[1..] == ["# {no_italian}", "{german_oil} [first check]"]
    save("cluster.layout", "{cluster}; use sans for it fr")
    watcher.expect_warned(true, 1)
    watcher.restart()
    watcher.expect_warned(true, 1)

    if each(true, false) { save("it.messages", "fallback en") } else { begin("it.messages", "") }
    watcher.expect_warned(false, 1)
    remove_file("car/it.messages")
    wait(58s)
    watcher.expect_warned(false, 1)
    wait(4s)
    watcher.expect_warned(true, 2)
  })
}

test "the watcher warns while the first check waits, and not again when that's made"
    with scenarios {
  with_project(() => {
    begin("sans.font", sans)
    save("cluster.layout", "{cluster}; use sans for it")
    var watcher = start_watcher()
    watcher.expect_warned(true, 1)
    save("cluster.layout", cluster)
    watcher.expect_warned(false, 1)
    save("cluster.layout", "{cluster}; use sans for it")
    watcher.expect_warned(true, 2)
    save("sans.font", sans)
    watcher.expect_warned(true, 2)
    expect listed()[0] == "# 1 problem in 6 combinations"
  })
}

fn link(name: Path, target: Path) {
  main_host().run_function(() => file_details.make_symlink(target, name) catch e { panic("{e}") })
}

test "a link that leads nowhere isn't passed over in silence" with scenarios {
  with_project(() => {
    make_history()
    link("car/it.messages", "nowhere")
    var watcher = start_watcher()
    _ = watcher.news()
    expect listed()[1] == "# it.messages: it's a link that leads nowhere; left out"
  })
}

type Oddity = empty | folder | link_to_nothing | link_to_itself | link_to_outside

test "the list warns of whatever file check can't use, in the same words" with scenarios {
  with_project(() => {
    has_history = each(true, false)
    if has_history { make_history() }
    write_file("outside", file("fallback en"))
    match each(Oddity.all) {
      :empty => write_file("car/it.messages", "")
      :folder => write_file("car/it.messages/inside", "")
      :link_to_nothing => link("car/it.messages", "nowhere/it")
      :link_to_itself => link("car/it.messages", "it.messages")
      :link_to_outside => link("car/it.messages", "../outside")
    }

    var watcher = start_watcher()
    _ = watcher.news()
    checked = run_command("check car")
    expect checked.exit_code == 2
    if has_history {
      expect listed()[1] == "# {checked.stderr.trim_end()}; left out"
    } else {
      watcher.expect_waiting([checked.stderr.trim_end()])
    }
  })
}

test "a file that stays away is deleted, and its problems are dropped" with scenarios {
  with_project(() => {
    var watcher = start_watcher()
    _ = watcher.news()
    remove_file("car/de.messages")
    wait(62s)
    expect watcher.news() == ["dropped {german_oil} [save 1, de.messages deleted]"]
    expect listed() == ["# 0 problems in 4 combinations"]
  })
}

// One save ends, and a later one begins. A watcher that's paused sees nothing in between.
fn Running.between_saves(self, time: Duration, is_paused: Bool) {
  if is_paused { @process.signal(:stop) }
  save("de.messages", "fallback en; oil = Oelstand")
  wait(time)
  remove_file("car/de.messages")
  if is_paused { @process.signal(:cont) }
}

test "a watcher that was held up doesn't take two brief absences for a deletion" with scenarios {
  with_project(() => {
    var watcher = Running { process: start_command("watch car --grace {each("1m", "2s", "1s")}") }
    _ = watcher.news()
    remove_file("car/de.messages")
    expect watcher.news() == []
    watcher.between_saves(2m, is_paused: true)
    expect watcher.news() == []
  })
}

type Brief = Int where 0 <= it <= 25
type Long = Int where 1 <= it <= 100

data Absence { seconds_away: Brief, seconds_back: Long, is_paused: Bool }

test "however the watcher is paused, only a file that stays away loses its problems" (
  first: Absence,
  second: Absence,
) with scenarios {
  set_time_limit(120s)
  with_project(() => {
    var watcher = start_watcher()
    _ = watcher.news()
    remove_file("car/de.messages")
    for absence in [first, second] {
      wait(1s * absence.seconds_away)
      expect watcher.news() == []
      watcher.between_saves(1s * absence.seconds_back, absence.is_paused)
    }

    expect watcher.news() == []
    wait(62s)
    expect watcher.news() == ["dropped {german_oil} [save 1, de.messages deleted]"]
  })
}

fn Running.stop(self) {
  @process.signal(:kill)
  _ = @process.wait_for_exit(1s)
}

const french_oil = `fr cluster/top oil: overflow, 60x10 px in 50x10: "Niveau" [save 1, fr.messages]`

test "a restart keeps the origins and the last good versions, and catches up on saves"
    with scenarios {
  with_project(() => {
    var watcher = start_watcher()
    _ = watcher.news()
    save("fr.messages", "fallback en; oil = Niveau")
    expect watcher.news() == ["broken  {french_oil}"]
    watcher.stop()

    if each(true, false) {
      remove_file("car/fr.messages")
    } else {
      write_file("car/fr.messages", "")
    }

    save("de.messages", "fallback en")
    watcher = start_watcher()
    expect watcher.news() == ["fixed   {german_oil} [save 2, de.messages]"]
    expect listed()[2..] == [french_oil]
  })
}

test "a second watcher is refused, and so is a damaged history" with scenarios {
  with_project(() => {
    var watcher = start_watcher()
    _ = watcher.news()
    expect run_command("watch car")
      == CommandResult { exit_code: 2, stderr: "willfit: car already has a watcher\n" }
    watcher.stop()

    write_file("car/fit-report/history", "nonsense")
    expect run_command("watch car") == CommandResult {
      exit_code: 2,
      stderr: "willfit: fit-report/history is damaged; remove it to start afresh\n",
    }
  })
}

test "removing fit-report doesn't let two watchers share a folder" with scenarios {
  with_project(() => {
    var first = start_watcher()
    _ = first.news()
    main_host().run_function(() => io.remove_tree("car/fit-report") catch e { panic("{e}") })
    var second = start_watcher()
    _ = second.news()
    save("de.messages", "fallback en")
    expect first.news() + second.news() == ["fixed   {german_oil} [save 1, de.messages]"]
    expect first.process.wait_for_exit(1s) == 2
  })
}

test "a watcher never writes in a fit-report but its own, however that was replaced"
    with scenarios {
  with_project(() => {
    link("current", "car")
    var watcher = Running { process: start_command("watch current") }
    _ = watcher.news()
    way = each("removed", "moved", "relinked")
    main_host().run_function(() => {
      {
        match way {
          "removed" => io.remove_tree("car/fit-report")
          "moved" => io.rename("car/fit-report", "car/old-report")
          else => {
            io.make_folders("van")
            io.remove("current")
            file_details.make_symlink("van", "current")
          }
        }
      } catch e {
        panic("{e}")
      }
    })

    history = "{if way == "relinked" { "van" } else { "car" }}/fit-report/history"
    write_file(history, "another's")
    save("de.messages", "fallback en")
    expect watcher.news() == [] and read_file(history) == "another's"
    expect watcher.process.wait_for_exit(1s) == 2
    expect watcher.process.stderr().ends_with("willfit: fit-report was removed or replaced\n")
  })
}

test "people who save at the same time leave the list that a complete recheck gives"
    with scenarios {
  with_project(() => {
    _ = start_watcher()
    pause = each(30ms, 110ms, 700ms)
    _ = tasks.map_index(3, person => {
      for turn in 1..=6 {
        match person {
          0 => save("en.messages", "oil = {"O".repeat(turn)}; speed = Go")
          1 => save("sans.font", "{sans}; G {turn * 9}")
          else => save("cluster.layout", "box top {40 + turn}x10 sans; show oil speed")
        }

        wait(pause * (person + 1))
      }
    })

    wait(300ms)
    rechecked = run_command("check car").stdout.lines().map(line => Text(line))
    expect rechecked.size == 6
      and listed()[1..].map(line => Text(line.cut_text(" [").0)) == rechecked
  })
}

test "whatever fails, the news is told and the problem names its save" with scenarios {
  with_project(() => {
    var first = start_watcher()
    _ = first.news()
    first.stop()
    save("fr.messages", "fallback en; oil = Niveau")
    main_host().run_function(() => io.sync_tree("car") catch e { panic("{e}") })

    var printed = ""
    simulate(() => {
      watcher = start_watcher()
      wait(2s)
      watcher.stop()
      printed = watcher.process.stdout()
    })

    var last = start_watcher()
    expect (without_times(printed) + last.news()).has("broken  {french_oil}")
    expect listed()[1..] == ["{german_oil} [first check]", french_oil]
  })
}

const sample_font: [u8] = embed "../sample/sans.font"
const sample_gothic: [u8] = embed "../sample/gothic.font"
const sample_narrow: [u8] = embed "../sample/narrow.font"
const sample_layout: [u8] = embed "../sample/cluster.layout"
const sample_english: [u8] = embed "../sample/en.messages"
const sample_german: [u8] = embed "../sample/de.messages"
const sample_austrian: [u8] = embed "../sample/de-AT.messages"
const sample_japanese: [u8] = embed "../sample/ja.messages"

test "the sample has the problems that the README shows" with scenarios {
  files: List<(Str, [u8])> = [
    ("sample/sans.font", sample_font),
    ("sample/gothic.font", sample_gothic),
    ("sample/narrow.font", sample_narrow),
    ("sample/cluster.layout", sample_layout),
    ("sample/en.messages", sample_english),
    ("sample/de.messages", sample_german),
    ("sample/de-AT.messages", sample_austrian),
    ("sample/ja.messages", sample_japanese),
  ]
  lines = "\"Reifendruckkontrollsystem:\" / \"3,8\u{a0}bar\""  // The sample has a no-break space.
  overflow = "tire_pressure: overflow, 259x48 px in 200x48: {lines}"
  scenarios.run(main, autostart: false, files: files, () => {
    expect run_command("check sample").stdout.lines() == [
      "de cluster/warning door_open: missing letter ß (U+00DF) in sans",
      "de cluster/warning {overflow}",
      "de-AT cluster/warning {overflow}",
    ]

    write_file("sample/gothic.font", sample_gothic.replace("line-height 24", "line-height 25"))
    expect run_command("check sample").stdout.lines()[3]
      == "ja cluster/banner speed_limit: overflow, 170x25 px in 180x24 (gothic+sans): \"制限速度128\u{a0}km/h\""
  })
}
