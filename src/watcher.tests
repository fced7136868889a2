// The watcher's news and its list, through saves, absences, restarts and faults.
import file_details
import io
import tasks
import server/scenarios {
  CommandResult, main_host, read_file, remove_file, run_command, start_command, wait, write_file,
}
import ./running { Running, listed, make_history, start_watcher, without_times }
import ./samples { cluster, file, sans }
import ./scenes { begin, german_oil, link, save, with_project }

const french_oil = `fr cluster/top oil: overflow, 60x10 px in 50x10: "Niveau" [save 1, fr.messages]`
const no_italian = "cluster.layout: no language it"

// The warning is in the list if it's true, and standard error has had it this many times.
fn Running.expect_warned(edit self, is_true: Bool, times: Int) {
  _ = @news()
  expect listed().has("# {no_italian}") == is_true
  expect @process.stderr().count("{no_italian}\n") == times
}

type Oddity = empty | folder | link_to_nothing | link_to_itself | link_to_outside
type Brief = Int where 0 <= it <= 25
type Long = Int where 1 <= it <= 100

data Absence { seconds_away: Brief, seconds_back: Long, is_paused: Bool }

// One save ends, and a later one begins. A watcher that's paused sees nothing in between.
fn Running.between_saves(self, time: Duration, is_paused: Bool) {
  if is_paused { @process.signal(:stop) }
  save("de.messages", "fallback en; oil = Oelstand")
  wait(time)
  remove_file("car/de.messages")
  if is_paused { @process.signal(:cont) }
}

test "the watcher reports what's newly broken or fixed, and keeps the list" with scenarios {
  with_project(() => {
    var watcher = start_watcher()
    expect watcher.news() == ["broken  {german_oil} [first check]"]

    save("en.messages", `oil = Öl; speed = {n}km; {n} = 0..250`)
    (english, french) = ("en cluster/top oil", "fr cluster/top oil")
    missing = "missing letter Ö (U+00D6) in sans [save 1, en.messages]"
    expect watcher.news() == ["broken  {english}: {missing}", "broken  {french}: {missing}"]
    expect watcher.process.stderr().ends_with(": rechecked 2 combinations\n")

    save("cluster.layout", "box top 80x10 sans; show oil speed")
    expect watcher.news() == ["fixed   {german_oil} [save 2, cluster.layout]"]
    expect listed()
      == ["# 2 problems in 6 combinations", "{english}: {missing}", "{french}: {missing}"]

    watcher.process.signal(:term)
    expect watcher.process.wait_for_exit(1s) == 143
  })
}

test "the watcher rewraps a borrowed blank when a space in it changes" with scenarios {
  with_project(() => {
    save("cluster.layout", "box top 80x20 sans; show speed")
    save("en.messages", `speed = {n}; {n} = Stop | Slow\_down`)
    save("de.messages", `fallback en; {n} = Sehr langsam`)
    save("sans.font", "{sans}; U+00A0 10")
    var watcher = start_watcher()
    slow = "cluster/top speed: overflow, 90x10 px in 80x20: \"Slow\u{a0}down\""
    expect watcher.news() == ["broken  en {slow} [first check]", "broken  fr {slow} [first check]"]

    save("en.messages", `speed = {n}; {n} = Stop | Slow down`)
    blame = "[save 1, en.messages]"
    expect watcher.news() == ["fixed   en {slow} {blame}", "fixed   fr {slow} {blame}"]

    save("en.messages", `speed = ({n}); {n} = Stop | Slow down`)
    expect watcher.news() == []

    save("en.messages", `speed = {n}!!; {n} = Stop | Slow down`)
    german = `de cluster/top speed: overflow, 90x20 px in 80x20: "Sehr" / "langsam!!"`
    expect watcher.news() == ["broken  {german} [save 3, en.messages]"]
  })
}

test "a file that vanishes or is cut short keeps its problems" with scenarios {
  with_project(() => {
    var watcher = start_watcher()
    _ = watcher.news()
    problem = "{german_oil} [first check]"

    remove_file("car/de.messages")
    wait(50s)
    expect listed()[1..] == ["# de.messages: it's missing; using its last good version", problem]

    write_file("car/de.messages", "fallback en\n")
    wait(2m)
    expect listed()[1..]
      == ["# de.messages: line 2: the last line isn't [end]; using its last good version", problem]

    save("de.messages", "fallback en; oil = Oelstand")
    expect watcher.news() == [] and listed()[1..] == [problem]
    expect watcher.process.stderr().ends_with("de.messages: it can be used again\n")
  })
}

test "a font that only lends letters keeps its last good version until it has stayed away"
    with scenarios {
  with_project(() => {
    save("sans.font", "line-height 10; A..z 10; fallback digits")
    save("digits.font", "line-height 10; 0..9 10")
    save("fr.messages", "fallback en; speed = Vite")
    var watcher = start_watcher()
    _ = watcher.news()
    save("digits.font", "line-height 11; 0..9 10")
    overflow = `cluster/top speed: overflow, 50x11 px in 50x10 (sans+digits): "250km"`
    expect watcher.news()
      == ["de", "en"].map(name => "broken  {name} {overflow} [save 1, digits.font]")

    write_file("car/digits.font", "")
    wait(2m)
    remove_file("car/digits.font")
    wait(58s)
    expect watcher.news() == [] and listed()[0] == "# 3 problems in 6 combinations"

    wait(4s)
    blame = "[save 2, digits.font deleted]"
    expect watcher.news() == [
      "broken  de cluster/top speed: no font digits {blame}",
      "broken  en cluster/top speed: no font digits {blame}",
      "dropped de {overflow} {blame}",
      "dropped en {overflow} {blame}",
    ]
  })
}

test "a file that stays away is deleted, and its problems are dropped" with scenarios {
  with_project(() => {
    var watcher = start_watcher()
    _ = watcher.news()
    remove_file("car/de.messages")
    wait(62s)
    expect watcher.news() == ["dropped {german_oil} [save 1, de.messages deleted]"]
    expect listed() == ["# 0 problems in 4 combinations"]
  })
}

test "a watcher that was held up doesn't take two brief absences for a deletion" with scenarios {
  with_project(() => {
    var watcher = Running { process: start_command("watch car --grace {each("1m", "2s", "1s")}") }
    _ = watcher.news()
    remove_file("car/de.messages")
    expect watcher.news() == []
    watcher.between_saves(2m, is_paused: true)
    expect watcher.news() == []
  })
}

test "however the watcher is paused, only a file that stays away loses its problems" (
  first: Absence,
  second: Absence,
) with scenarios {
  set_time_limit(120s)
  with_project(() => {
    var watcher = start_watcher()
    _ = watcher.news()
    remove_file("car/de.messages")
    for absence in [first, second] {
      wait(1s * absence.seconds_away)
      expect watcher.news() == []
      watcher.between_saves(1s * absence.seconds_back, absence.is_paused)
    }

    expect watcher.news() == []
    wait(62s)
    expect watcher.news() == ["dropped {german_oil} [save 1, de.messages deleted]"]
  })
}

test "the watcher warns of a name for as long as it has no file" with scenarios {
  with_project(() => {
    var watcher = start_watcher()
    _ = watcher.news()
    save("cluster.layout", "{cluster}; use sans for it")
    watcher.expect_warned(true, 1)
    expect listed()[1..] == ["# {no_italian}", "{german_oil} [first check]"]
    save("cluster.layout", "{cluster}; use sans for it fr")
    watcher.expect_warned(true, 1)
    watcher.restart()
    watcher.expect_warned(true, 1)

    if each(true, false) { save("it.messages", "fallback en") } else { begin("it.messages", "") }
    watcher.expect_warned(false, 1)
    remove_file("car/it.messages")
    wait(58s)
    watcher.expect_warned(false, 1)
    wait(4s)
    watcher.expect_warned(true, 2)
  })
}

test "the watcher warns while the first check waits, and not again when that's made"
    with scenarios {
  with_project(() => {
    begin("sans.font", sans)
    save("cluster.layout", "{cluster}; use sans for it")
    var watcher = start_watcher()
    watcher.expect_warned(true, 1)
    save("cluster.layout", cluster)
    watcher.expect_warned(false, 1)
    save("cluster.layout", "{cluster}; use sans for it")
    watcher.expect_warned(true, 2)
    save("sans.font", sans)
    watcher.expect_warned(true, 2)
    expect listed()[0] == "# 1 problem in 6 combinations"
  })
}

test "a link that leads nowhere isn't passed over in silence" with scenarios {
  with_project(() => {
    make_history()
    link("car/it.messages", "nowhere")
    var watcher = start_watcher()
    _ = watcher.news()
    expect listed()[1] == "# it.messages: it's a link that leads nowhere; left out"
  })
}

test "the list warns of whatever file check can't use, in the same words" with scenarios {
  with_project(() => {
    has_history = each(true, false)
    if has_history { make_history() }
    write_file("outside", file("fallback en"))
    match each(Oddity.all) {
      :empty => write_file("car/it.messages", "")
      :folder => write_file("car/it.messages/inside", "")
      :link_to_nothing => link("car/it.messages", "nowhere/it")
      :link_to_itself => link("car/it.messages", "it.messages")
      :link_to_outside => link("car/it.messages", "../outside")
    }

    var watcher = start_watcher()
    _ = watcher.news()
    checked = run_command("check car")
    expect checked.exit_code == 2
    if has_history {
      expect listed()[1] == "# {checked.stderr.trim_end()}; left out"
    } else {
      watcher.expect_waiting([checked.stderr.trim_end()])
    }
  })
}

test "a restart keeps the origins and the last good versions, and catches up on saves"
    with scenarios {
  with_project(() => {
    var watcher = start_watcher()
    _ = watcher.news()
    save("fr.messages", "fallback en; oil = Niveau")
    expect watcher.news() == ["broken  {french_oil}"]
    watcher.stop()

    if each(true, false) {
      remove_file("car/fr.messages")
    } else {
      write_file("car/fr.messages", "")
    }

    save("de.messages", "fallback en")
    watcher = start_watcher()
    expect watcher.news() == ["fixed   {german_oil} [save 2, de.messages]"]
    expect listed()[2..] == [french_oil]
  })
}

test "a second watcher is refused, and so is a damaged history" with scenarios {
  with_project(() => {
    var watcher = start_watcher()
    _ = watcher.news()
    expect run_command("watch car")
      == CommandResult { exit_code: 2, stderr: "willfit: car already has a watcher\n" }
    watcher.stop()

    write_file("car/fit-report/history", "nonsense")
    expect run_command("watch car") == CommandResult {
      exit_code: 2,
      stderr: "willfit: fit-report/history is damaged; remove it to start afresh\n",
    }
  })
}

test "removing fit-report doesn't let two watchers share a folder" with scenarios {
  with_project(() => {
    var first = start_watcher()
    _ = first.news()
    main_host().run_function(() => io.remove_tree("car/fit-report") catch e { panic("{e}") })
    var second = start_watcher()
    _ = second.news()
    save("de.messages", "fallback en")
    expect first.news() + second.news() == ["fixed   {german_oil} [save 1, de.messages]"]
    expect first.process.wait_for_exit(1s) == 2
  })
}

test "a watcher never writes in a fit-report but its own, however that was replaced"
    with scenarios {
  with_project(() => {
    link("current", "car")
    var watcher = Running { process: start_command("watch current") }
    _ = watcher.news()
    way = each("removed", "moved", "relinked")
    main_host().run_function(() => {
      {
        match way {
          "removed" => io.remove_tree("car/fit-report")
          "moved" => io.rename("car/fit-report", "car/old-report")
          else => {
            io.make_folders("van")
            io.remove("current")
            file_details.make_symlink("van", "current")
          }
        }
      } catch e {
        panic("{e}")
      }
    })

    history = "{if way == "relinked" { "van" } else { "car" }}/fit-report/history"
    write_file(history, "another's")
    save("de.messages", "fallback en")
    expect watcher.news() == [] and read_file(history) == "another's"
    expect watcher.process.wait_for_exit(1s) == 2
    expect watcher.process.stderr().ends_with("willfit: fit-report was removed or replaced\n")
  })
}

test "people who save at the same time leave the list that a complete recheck gives"
    with scenarios {
  with_project(() => {
    _ = start_watcher()
    pause = each(30ms, 110ms, 700ms)
    _ = tasks.map_index(3, person => {
      for turn in 1..=6 {
        match person {
          0 => save("en.messages", "oil = {"O".repeat(turn)}; speed = Go")
          1 => save("sans.font", "{sans}; G {turn * 9}")
          else => save("cluster.layout", "box top {40 + turn}x10 sans; show oil speed")
        }

        wait(pause * (person + 1))
      }
    })

    wait(300ms)
    rechecked = run_command("check car").stdout.lines().map(line => Text(line))
    expect rechecked.size == 6
      and listed()[1..].map(line => Text(line.cut_text(" [").0)) == rechecked
  })
}

test "whatever fails, the news is told and the problem names its save" with scenarios {
  with_project(() => {
    var first = start_watcher()
    _ = first.news()
    first.stop()
    save("fr.messages", "fallback en; oil = Niveau")
    main_host().run_function(() => io.sync_tree("car") catch e { panic("{e}") })

    var printed = ""
    simulate(() => {
      watcher = start_watcher()
      wait(2s)
      watcher.stop()
      printed = watcher.process.stdout()
    })

    var last = start_watcher()
    expect (without_times(printed) + last.news()).has("broken  {french_oil}")
    expect listed()[1..] == ["{german_oil} [first check]", french_oil]
  })
}
