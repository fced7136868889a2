// These tests run the real main on a simulated machine.
import file_details
import io
import tasks
import server/scenarios {
  CommandResult, HostProcess, main_host, read_file, read_file_bytes, remove_file, run_command,
  start_command, wait, write_file,
}
import ./samples { cluster, file, sans }
import ./scenes { begin, full_sans, german_oil, link, save, wide, with_files, with_project }

// A running watcher, and how much of its output the test has seen.
type Running { process: HostProcess, seen: Size = 0 }

fn start_watcher() -> Running { Running { process: start_command("watch car") } }

// Waits for less time than a sweep takes, and returns the lines that were printed since last time.
fn Running.news(edit self) -> List<Text> {
  wait(300ms)
  printed = @process.stdout()
  lines = without_times(printed[@seen..])
  @seen = printed.size
  lines
}

fn without_times(text: Str) -> List<Text> {
  text.lines()
    .map(line => if line.ends_with("Z]") { "{line[..line.size - 27]}]" } else { Text(line) })
}

fn listed() -> List<Text> {
  without_times(read_file("car/fit-report/problems.txt") else "")
}

test "the watcher reports what's newly broken or fixed, and keeps the list" with scenarios {
  with_project(() => {
    var watcher = start_watcher()
    expect watcher.news() == ["broken  {german_oil} [first check]"]

    save("en.messages", `oil = Öl; speed = {n}km; {n} = 0..250`)
    (english, french) = ("en cluster/top oil", "fr cluster/top oil")
    missing = "missing letter Ö (U+00D6) in sans [save 1, en.messages]"
    expect watcher.news() == ["broken  {english}: {missing}", "broken  {french}: {missing}"]
    expect watcher.process.stderr().ends_with(": rechecked 2 combinations\n")

    save("cluster.layout", "box top 80x10 sans; show oil speed")
    expect watcher.news() == ["fixed   {german_oil} [save 2, cluster.layout]"]
    expect listed()
      == ["# 2 problems in 6 combinations", "{english}: {missing}", "{french}: {missing}"]

    watcher.process.signal(:term)
    expect watcher.process.wait_for_exit(1s) == 143
  })
}

test "the watcher rewraps a borrowed blank when a space in it changes" with scenarios {
  with_project(() => {
    save("cluster.layout", "box top 80x20 sans; show speed")
    save("en.messages", `speed = {n}; {n} = Stop | Slow\_down`)
    save("de.messages", `fallback en; {n} = Sehr langsam`)
    save("sans.font", "{sans}; U+00A0 10")
    var watcher = start_watcher()
    slow = "cluster/top speed: overflow, 90x10 px in 80x20: \"Slow\u{a0}down\""
    expect watcher.news() == ["broken  en {slow} [first check]", "broken  fr {slow} [first check]"]

    save("en.messages", `speed = {n}; {n} = Stop | Slow down`)
    blame = "[save 1, en.messages]"
    expect watcher.news() == ["fixed   en {slow} {blame}", "fixed   fr {slow} {blame}"]

    save("en.messages", `speed = ({n}); {n} = Stop | Slow down`)
    expect watcher.news() == []

    save("en.messages", `speed = {n}!!; {n} = Stop | Slow down`)
    german = `de cluster/top speed: overflow, 90x20 px in 80x20: "Sehr" / "langsam!!"`
    expect watcher.news() == ["broken  {german} [save 3, en.messages]"]
  })
}

test "a file that vanishes or is cut short keeps its problems" with scenarios {
  with_project(() => {
    var watcher = start_watcher()
    _ = watcher.news()
    problem = "{german_oil} [first check]"

    remove_file("car/de.messages")
    wait(50s)
    expect listed()[1..] == ["# de.messages: it's missing; using its last good version", problem]

    write_file("car/de.messages", "fallback en\n")
    wait(2m)
    expect listed()[1..]
      == ["# de.messages: line 2: the last line isn't [end]; using its last good version", problem]

    save("de.messages", "fallback en; oil = Oelstand")
    expect watcher.news() == [] and listed()[1..] == [problem]
    expect watcher.process.stderr().ends_with("de.messages: it can be used again\n")
  })
}

test "a font that only lends letters keeps its last good version until it has stayed away"
    with scenarios {
  with_project(() => {
    save("sans.font", "line-height 10; A..z 10; fallback digits")
    save("digits.font", "line-height 10; 0..9 10")
    save("fr.messages", "fallback en; speed = Vite")
    var watcher = start_watcher()
    _ = watcher.news()
    save("digits.font", "line-height 11; 0..9 10")
    overflow = `cluster/top speed: overflow, 50x11 px in 50x10 (sans+digits): "250km"`
    expect watcher.news()
      == ["de", "en"].map(name => "broken  {name} {overflow} [save 1, digits.font]")

    write_file("car/digits.font", "")
    wait(2m)
    remove_file("car/digits.font")
    wait(58s)
    expect watcher.news() == [] and listed()[0] == "# 3 problems in 6 combinations"

    wait(4s)
    blame = "[save 2, digits.font deleted]"
    expect watcher.news() == [
      "broken  de cluster/top speed: no font digits {blame}",
      "broken  en cluster/top speed: no font digits {blame}",
      "dropped de {overflow} {blame}",
      "dropped en {overflow} {blame}",
    ]
  })
}

const waiting_heading = "# the first check is waiting for these files to be mended or removed"

fn Running.expect_waiting(edit self, reasons: [Str]) {
  expect @news() == [] and read_file_bytes("car/fit-report/history") is none
  expect listed() == [Text(waiting_heading)] + reasons.map(reason => "# {reason}")
  told = @process.stderr()
  expect reasons.all(reason => told.count("{reason}; the first check is waiting\n") == 1)
  expect not told.contains("problem")
}

test "a first check waits until every file is mended or removed" with scenarios {
  with_project(() => {
    write_file("car/sans.font", "line-height 10\n")
    write_file("car/it.messages", "")
    italian = "it.messages: line 1: the last line isn't [end]"
    var watcher = start_watcher()
    watcher.expect_waiting([italian, "sans.font: line 2: the last line isn't [end]"])

    save("sans.font", sans)
    wait(2m)
    watcher.expect_waiting([italian])

    // A file that breaks meanwhile is waited for too, though it was good when it was first read.
    write_file("car/en.messages", "")
    remove_file("car/it.messages")
    watcher.expect_waiting(["en.messages: line 1: the last line isn't [end]"])

    save("en.messages", "oil = Oil; speed = Slow")
    expect watcher.news() == ["broken  {german_oil} [first check]"]
    expect listed() == ["# 1 problem in 6 combinations", "{german_oil} [first check]"]
    expect watcher.process.stderr().ends_with("watching: 1 problem in 6 combinations\n")

    save("de.messages", "fallback en")
    expect watcher.news() == ["fixed   {german_oil} [save 1, de.messages]"]
  })
}

test "a first check gives a bad font that vanishes its grace period" with scenarios {
  with_project(() => {
    write_file("car/sans.font", "")
    var watcher = start_watcher()
    _ = watcher.news()
    remove_file("car/sans.font")
    wait(58s)
    watcher.expect_waiting(["sans.font: it's missing"])

    if each(true, false) {
      save("sans.font", sans)
      expect watcher.news() == ["broken  {german_oil} [first check]"]
    } else {
      wait(4s)
      news = watcher.news()
      expect news.size == 6 and news.all(line => line.ends_with(": no font sans [first check]"))
    }
  })
}

test "a first check gives a vanished font its grace period if any line names it" with scenarios {
  with_project(() => {
    (file_name, lines) = each(
      ("fr.messages", "fallback en; replace sans with other"),
      ("cluster.layout", "{cluster}; use other for fr"),
      ("sans.font", "line-height 10; A..z 10; fallback other"),
    )
    save(file_name, lines)
    write_file("car/other.font", "")
    var watcher = start_watcher()
    watcher.expect_waiting(["other.font: line 1: the last line isn't [end]"])
    remove_file("car/other.font")
    wait(58s)
    watcher.expect_waiting(["other.font: it's missing"])

    save("other.font", full_sans)
    expect watcher.news() == ["broken  {german_oil} [first check]"]
  })
}

test "a waiting watcher keeps its folder to itself, and can be stopped" with scenarios {
  with_project(() => {
    write_file("car/sans.font", "")
    for _ in 0..2 {
      var watcher = start_watcher()
      watcher.expect_waiting(["sans.font: line 1: the last line isn't [end]"])
      expect run_command("watch car").exit_code == 2
      watcher.process.signal(:term)
      expect watcher.process.wait_for_exit(1s) == 143
    }
  })
}

fn make_history() {
  var watcher = start_watcher()
  _ = watcher.news()
  watcher.stop()
}

test "with a history, a file that's broken from the start is left out until it's mended"
    with scenarios {
  with_project(() => {
    remove_file("car/de.messages")
    make_history()
    write_file("car/de.messages", "<<<<<<< HEAD\n[end]\n")
    var watcher = start_watcher()
    expect watcher.news() == []
    expect listed()[1]
      == "# de.messages: line 1: expected `NAME = TEXT` or `fallback LANGUAGE`; left out"

    save("de.messages", "fallback en; oil = Oelstand")
    expect watcher.news() == ["broken  {german_oil} [save 1, de.messages]"]
  })
}

const austrian_stop = `de-AT a/b stop: overflow, 80x10 px in 40x10 (wide): "Halt"`
const wide_german = "replace sans with wide; stop = Ha"

// Austrian German has German's wide font, and overflows in it by save 1.
fn with_austrian_overflow(scene: fn(edit Running)) {
  files: List<(Str, Str)> = [
    ("sans.font", sans),
    ("wide.font", wide),
    ("a.layout", "box b 40x10 sans; show stop"),
    ("de.messages", wide_german),
    ("de-AT.messages", "fallback de; stop = Ha"),
  ]
  with_files(files, () => {
    var watcher = start_watcher()
    _ = watcher.news()
    save("de-AT.messages", "fallback de; stop = Halt")
    expect watcher.news() == ["broken  {austrian_stop} [save 1, de-AT.messages]"]
    scene(edit watcher)
  })
}

fn Running.restart(edit self) {
  @stop()
  self = start_watcher()
}

fn Running.expect_overflow_kept(edit self) {
  expect @news() == [] and listed().last() == "{austrian_stop} [save 1, de-AT.messages]"
}

test "an overflow keeps its save while it leads to a new file that's half written" with scenarios {
  with_austrian_overflow(watcher => {
    (new_file, lines, other_file, other_lines) = each(
      ("de-DE.messages", wide_german, "de-AT.messages", "fallback de-DE; stop = Halt"),
      ("wide2.font", wide, "a.layout", "box b 40x10 sans; show stop; use wide2 for de"),
      ("lender.font", wide, "wide.font", "line-height 10; fallback lender"),
    )
    begin(new_file, lines)
    watcher.expect_overflow_kept()
    save(other_file, other_lines)
    watcher.expect_overflow_kept()
    if each(true, false) { watcher.restart() }

    wait(2m)
    watcher.expect_overflow_kept()
    expect listed()[1].starts_with("# {new_file}: ")
    expect watcher.process.stderr().contains(listed()[1][2..])

    save(new_file, lines)
    expect watcher.news() == [] and listed().size == 2
    expect listed()[1].ends_with(`: "Halt" [save 1, de-AT.messages]`)
  })
}

test "when the new file is finished, only the net change is news" with scenarios {
  with_austrian_overflow(watcher => {
    begin("de-DE.messages", wide_german)
    save("de-AT.messages", "fallback de-DE; stop = H")
    watcher.expect_overflow_kept()
    save("de-AT.messages", "fallback de-DE; stop = Halt; go = Weiter")
    watcher.expect_overflow_kept()

    // German doesn't lead to the file, though the same save gives Austrian German a problem too.
    save("a.layout", "box b 40x10 sans; show stop go")
    blame = "[save 4, a.layout]"
    expect watcher.news() == ["broken  de a/b go: no text, here or in a fallback {blame}"]
    expect listed()[1] == "# de-DE.messages: line 2: the last line isn't [end]; {left_waiting}"

    if each(true, false) { watcher.restart() }
    save("de-DE.messages", "stop = Ha; go = Los")
    expect watcher.news() == [
      "fixed   {austrian_stop} [save 2, de-AT.messages]",
      `broken  de-AT a/b go: overflow, 60x10 px in 40x10: "Weiter" ` + blame,
    ]
  })
}

const left_waiting = "left out, and whatever leads to it is waiting"

test "a new file that goes is waited for until its grace period is over" with scenarios {
  with_austrian_overflow(watcher => {
    begin("sans2.font", sans)
    save("a.layout", "box b 40x10 sans2; show stop")
    watcher.expect_overflow_kept()
    remove_file("car/sans2.font")
    if each(true, false) { watcher.restart() }

    wait(58s)
    watcher.expect_overflow_kept()
    expect listed()[1] == "# sans2.font: it's missing; {left_waiting}"

    wait(4s)
    expect watcher.news() == [
      "broken  de a/b stop: no font sans2 [save 2, a.layout]",
      "broken  de-AT a/b stop: no font sans2 [save 2, a.layout]",
      "dropped {austrian_stop} [save 2, a.layout]",
    ]
  })
}

test "a message that needs nothing of a new font doesn't wait for it" with scenarios {
  with_austrian_overflow(watcher => {
    begin("icons.font", "line-height 10; ⚠ 10")
    save("wide.font", "{wide}; fallback icons")
    watcher.expect_overflow_kept()
    save("de-AT.messages", "fallback de; stop = Ha")
    expect watcher.news() == ["fixed   {austrian_stop} [save 3, de-AT.messages]"]
  })
}

const no_italian = "cluster.layout: no language it"

// The warning is in the list if it's true, and standard error has had it this many times.
fn Running.expect_warned(edit self, is_true: Bool, times: Int) {
  _ = @news()
  expect listed().has("# {no_italian}") == is_true
  expect @process.stderr().count("{no_italian}\n") == times
}

test "the watcher warns of a name for as long as it has no file" with scenarios {
  with_project(() => {
    var watcher = start_watcher()
    _ = watcher.news()
    save("cluster.layout", "{cluster}; use sans for it")
    watcher.expect_warned(true, 1)
    expect listed()[1..] == ["# {no_italian}", "{german_oil} [first check]"]
    save("cluster.layout", "{cluster}; use sans for it fr")
    watcher.expect_warned(true, 1)
    watcher.restart()
    watcher.expect_warned(true, 1)

    if each(true, false) { save("it.messages", "fallback en") } else { begin("it.messages", "") }
    watcher.expect_warned(false, 1)
    remove_file("car/it.messages")
    wait(58s)
    watcher.expect_warned(false, 1)
    wait(4s)
    watcher.expect_warned(true, 2)
  })
}

test "the watcher warns while the first check waits, and not again when that's made"
    with scenarios {
  with_project(() => {
    begin("sans.font", sans)
    save("cluster.layout", "{cluster}; use sans for it")
    var watcher = start_watcher()
    watcher.expect_warned(true, 1)
    save("cluster.layout", cluster)
    watcher.expect_warned(false, 1)
    save("cluster.layout", "{cluster}; use sans for it")
    watcher.expect_warned(true, 2)
    save("sans.font", sans)
    watcher.expect_warned(true, 2)
    expect listed()[0] == "# 1 problem in 6 combinations"
  })
}

test "a link that leads nowhere isn't passed over in silence" with scenarios {
  with_project(() => {
    make_history()
    link("car/it.messages", "nowhere")
    var watcher = start_watcher()
    _ = watcher.news()
    expect listed()[1] == "# it.messages: it's a link that leads nowhere; left out"
  })
}

type Oddity = empty | folder | link_to_nothing | link_to_itself | link_to_outside

test "the list warns of whatever file check can't use, in the same words" with scenarios {
  with_project(() => {
    has_history = each(true, false)
    if has_history { make_history() }
    write_file("outside", file("fallback en"))
    match each(Oddity.all) {
      :empty => write_file("car/it.messages", "")
      :folder => write_file("car/it.messages/inside", "")
      :link_to_nothing => link("car/it.messages", "nowhere/it")
      :link_to_itself => link("car/it.messages", "it.messages")
      :link_to_outside => link("car/it.messages", "../outside")
    }

    var watcher = start_watcher()
    _ = watcher.news()
    checked = run_command("check car")
    expect checked.exit_code == 2
    if has_history {
      expect listed()[1] == "# {checked.stderr.trim_end()}; left out"
    } else {
      watcher.expect_waiting([checked.stderr.trim_end()])
    }
  })
}

test "a file that stays away is deleted, and its problems are dropped" with scenarios {
  with_project(() => {
    var watcher = start_watcher()
    _ = watcher.news()
    remove_file("car/de.messages")
    wait(62s)
    expect watcher.news() == ["dropped {german_oil} [save 1, de.messages deleted]"]
    expect listed() == ["# 0 problems in 4 combinations"]
  })
}

// One save ends, and a later one begins. A watcher that's paused sees nothing in between.
fn Running.between_saves(self, time: Duration, is_paused: Bool) {
  if is_paused { @process.signal(:stop) }
  save("de.messages", "fallback en; oil = Oelstand")
  wait(time)
  remove_file("car/de.messages")
  if is_paused { @process.signal(:cont) }
}

test "a watcher that was held up doesn't take two brief absences for a deletion" with scenarios {
  with_project(() => {
    var watcher = Running { process: start_command("watch car --grace {each("1m", "2s", "1s")}") }
    _ = watcher.news()
    remove_file("car/de.messages")
    expect watcher.news() == []
    watcher.between_saves(2m, is_paused: true)
    expect watcher.news() == []
  })
}

type Brief = Int where 0 <= it <= 25
type Long = Int where 1 <= it <= 100

data Absence { seconds_away: Brief, seconds_back: Long, is_paused: Bool }

test "however the watcher is paused, only a file that stays away loses its problems" (
  first: Absence,
  second: Absence,
) with scenarios {
  set_time_limit(120s)
  with_project(() => {
    var watcher = start_watcher()
    _ = watcher.news()
    remove_file("car/de.messages")
    for absence in [first, second] {
      wait(1s * absence.seconds_away)
      expect watcher.news() == []
      watcher.between_saves(1s * absence.seconds_back, absence.is_paused)
    }

    expect watcher.news() == []
    wait(62s)
    expect watcher.news() == ["dropped {german_oil} [save 1, de.messages deleted]"]
  })
}

fn Running.stop(self) {
  @process.signal(:kill)
  _ = @process.wait_for_exit(1s)
}

const french_oil = `fr cluster/top oil: overflow, 60x10 px in 50x10: "Niveau" [save 1, fr.messages]`

test "a restart keeps the origins and the last good versions, and catches up on saves"
    with scenarios {
  with_project(() => {
    var watcher = start_watcher()
    _ = watcher.news()
    save("fr.messages", "fallback en; oil = Niveau")
    expect watcher.news() == ["broken  {french_oil}"]
    watcher.stop()

    if each(true, false) {
      remove_file("car/fr.messages")
    } else {
      write_file("car/fr.messages", "")
    }

    save("de.messages", "fallback en")
    watcher = start_watcher()
    expect watcher.news() == ["fixed   {german_oil} [save 2, de.messages]"]
    expect listed()[2..] == [french_oil]
  })
}

test "a second watcher is refused, and so is a damaged history" with scenarios {
  with_project(() => {
    var watcher = start_watcher()
    _ = watcher.news()
    expect run_command("watch car")
      == CommandResult { exit_code: 2, stderr: "willfit: car already has a watcher\n" }
    watcher.stop()

    write_file("car/fit-report/history", "nonsense")
    expect run_command("watch car") == CommandResult {
      exit_code: 2,
      stderr: "willfit: fit-report/history is damaged; remove it to start afresh\n",
    }
  })
}

test "removing fit-report doesn't let two watchers share a folder" with scenarios {
  with_project(() => {
    var first = start_watcher()
    _ = first.news()
    main_host().run_function(() => io.remove_tree("car/fit-report") catch e { panic("{e}") })
    var second = start_watcher()
    _ = second.news()
    save("de.messages", "fallback en")
    expect first.news() + second.news() == ["fixed   {german_oil} [save 1, de.messages]"]
    expect first.process.wait_for_exit(1s) == 2
  })
}

test "a watcher never writes in a fit-report but its own, however that was replaced"
    with scenarios {
  with_project(() => {
    link("current", "car")
    var watcher = Running { process: start_command("watch current") }
    _ = watcher.news()
    way = each("removed", "moved", "relinked")
    main_host().run_function(() => {
      {
        match way {
          "removed" => io.remove_tree("car/fit-report")
          "moved" => io.rename("car/fit-report", "car/old-report")
          else => {
            io.make_folders("van")
            io.remove("current")
            file_details.make_symlink("van", "current")
          }
        }
      } catch e {
        panic("{e}")
      }
    })

    history = "{if way == "relinked" { "van" } else { "car" }}/fit-report/history"
    write_file(history, "another's")
    save("de.messages", "fallback en")
    expect watcher.news() == [] and read_file(history) == "another's"
    expect watcher.process.wait_for_exit(1s) == 2
    expect watcher.process.stderr().ends_with("willfit: fit-report was removed or replaced\n")
  })
}

test "people who save at the same time leave the list that a complete recheck gives"
    with scenarios {
  with_project(() => {
    _ = start_watcher()
    pause = each(30ms, 110ms, 700ms)
    _ = tasks.map_index(3, person => {
      for turn in 1..=6 {
        match person {
          0 => save("en.messages", "oil = {"O".repeat(turn)}; speed = Go")
          1 => save("sans.font", "{sans}; G {turn * 9}")
          else => save("cluster.layout", "box top {40 + turn}x10 sans; show oil speed")
        }

        wait(pause * (person + 1))
      }
    })

    wait(300ms)
    rechecked = run_command("check car").stdout.lines().map(line => Text(line))
    expect rechecked.size == 6
      and listed()[1..].map(line => Text(line.cut_text(" [").0)) == rechecked
  })
}

test "whatever fails, the news is told and the problem names its save" with scenarios {
  with_project(() => {
    var first = start_watcher()
    _ = first.news()
    first.stop()
    save("fr.messages", "fallback en; oil = Niveau")
    main_host().run_function(() => io.sync_tree("car") catch e { panic("{e}") })

    var printed = ""
    simulate(() => {
      watcher = start_watcher()
      wait(2s)
      watcher.stop()
      printed = watcher.process.stdout()
    })

    var last = start_watcher()
    expect (without_times(printed) + last.news()).has("broken  {french_oil}")
    expect listed()[1..] == ["{german_oil} [first check]", french_oil]
  })
}

const sample_font: [u8] = embed "../sample/sans.font"
const sample_gothic: [u8] = embed "../sample/gothic.font"
const sample_narrow: [u8] = embed "../sample/narrow.font"
const sample_layout: [u8] = embed "../sample/cluster.layout"
const sample_english: [u8] = embed "../sample/en.messages"
const sample_german: [u8] = embed "../sample/de.messages"
const sample_austrian: [u8] = embed "../sample/de-AT.messages"
const sample_japanese: [u8] = embed "../sample/ja.messages"

test "the sample has the problems that the README shows" with scenarios {
  files: List<(Str, [u8])> = [
    ("sample/sans.font", sample_font),
    ("sample/gothic.font", sample_gothic),
    ("sample/narrow.font", sample_narrow),
    ("sample/cluster.layout", sample_layout),
    ("sample/en.messages", sample_english),
    ("sample/de.messages", sample_german),
    ("sample/de-AT.messages", sample_austrian),
    ("sample/ja.messages", sample_japanese),
  ]
  lines = "\"Reifendruckkontrollsystem:\" / \"3,8\u{a0}bar\""  // The sample has a no-break space.
  overflow = "tire_pressure: overflow, 259x48 px in 200x48: {lines}"
  scenarios.run(main, autostart: false, files: files, () => {
    expect run_command("check sample").stdout.lines() == [
      "de cluster/warning door_open: missing letter ß (U+00DF) in sans",
      "de cluster/warning {overflow}",
      "de-AT cluster/warning {overflow}",
    ]

    write_file("sample/gothic.font", sample_gothic.replace("line-height 24", "line-height 25"))
    expect run_command("check sample").stdout.lines()[3]
      == "ja cluster/banner speed_limit: overflow, 170x25 px in 180x24 (gothic+sans): \"制限速度128\u{a0}km/h\""
  })
}
