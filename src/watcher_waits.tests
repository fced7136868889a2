// The watcher's two waits: of a first check for every file, and of some news for a new file.
import server/scenarios { remove_file, run_command, wait, write_file }
import ./running { Running, listed, make_history, start_watcher }
import ./samples { cluster, sans }
import ./scenes { begin, full_sans, german_oil, save, wide, with_files, with_project }

const austrian_stop = `de-AT a/b stop: overflow, 80x10 px in 40x10 (wide): "Halt"`
const wide_german = "replace sans with wide; stop = Ha"
const left_waiting = "left out, and whatever leads to it is waiting"

// Austrian German has German's wide font, and overflows in it by save 1.
fn with_austrian_overflow(scene: fn(edit Running)) {
  files: List<(Str, Str)> = [
    ("sans.font", sans),
    ("wide.font", wide),
    ("a.layout", "box b 40x10 sans; show stop"),
    ("de.messages", wide_german),
    ("de-AT.messages", "fallback de; stop = Ha"),
  ]
  with_files(files, () => {
    var watcher = start_watcher()
    _ = watcher.news()
    save("de-AT.messages", "fallback de; stop = Halt")
    expect watcher.news() == ["broken  {austrian_stop} [save 1, de-AT.messages]"]
    scene(edit watcher)
  })
}

fn Running.expect_overflow_kept(edit self) {
  expect @news() == [] and listed().last() == "{austrian_stop} [save 1, de-AT.messages]"
}

test "a first check waits until every file is mended or removed" with scenarios {
  with_project(() => {
    write_file("car/sans.font", "line-height 10\n")
    write_file("car/it.messages", "")
    italian = "it.messages: line 1: the last line isn't [end]"
    var watcher = start_watcher()
    watcher.expect_waiting([italian, "sans.font: line 2: the last line isn't [end]"])

    save("sans.font", sans)
    wait(2m)
    watcher.expect_waiting([italian])

    // A file that breaks meanwhile is waited for too, though it was good when it was first read.
    write_file("car/en.messages", "")
    remove_file("car/it.messages")
    watcher.expect_waiting(["en.messages: line 1: the last line isn't [end]"])

    save("en.messages", "oil = Oil; speed = Slow")
    expect watcher.news() == ["broken  {german_oil} [first check]"]
    expect listed() == ["# 1 problem in 6 combinations", "{german_oil} [first check]"]
    expect watcher.process.stderr().ends_with("watching: 1 problem in 6 combinations\n")

    save("de.messages", "fallback en")
    expect watcher.news() == ["fixed   {german_oil} [save 1, de.messages]"]
  })
}

test "a first check gives a bad font that vanishes its grace period" with scenarios {
  with_project(() => {
    write_file("car/sans.font", "")
    var watcher = start_watcher()
    _ = watcher.news()
    remove_file("car/sans.font")
    wait(58s)
    watcher.expect_waiting(["sans.font: it's missing"])

    if each(true, false) {
      save("sans.font", sans)
      expect watcher.news() == ["broken  {german_oil} [first check]"]
    } else {
      wait(4s)
      news = watcher.news()
      expect news.size == 6 and news.all(line => line.ends_with(": no font sans [first check]"))
    }
  })
}

test "a first check gives a vanished font its grace period if any line names it" with scenarios {
  with_project(() => {
    (file_name, lines) = each(
      ("fr.messages", "fallback en; replace sans with other"),
      ("cluster.layout", "{cluster}; use other for fr"),
      ("sans.font", "line-height 10; A..z 10; fallback other"),
    )
    save(file_name, lines)
    write_file("car/other.font", "")
    var watcher = start_watcher()
    watcher.expect_waiting(["other.font: line 1: the last line isn't [end]"])
    remove_file("car/other.font")
    wait(58s)
    watcher.expect_waiting(["other.font: it's missing"])

    save("other.font", full_sans)
    expect watcher.news() == ["broken  {german_oil} [first check]"]
  })
}

test "a waiting watcher keeps its folder to itself, and can be stopped" with scenarios {
  with_project(() => {
    write_file("car/sans.font", "")
    for _ in 0..2 {
      var watcher = start_watcher()
      watcher.expect_waiting(["sans.font: line 1: the last line isn't [end]"])
      expect run_command("watch car").exit_code == 2
      watcher.process.signal(:term)
      expect watcher.process.wait_for_exit(1s) == 143
    }
  })
}

test "with a history, a file that's broken from the start is left out until it's mended"
    with scenarios {
  with_project(() => {
    remove_file("car/de.messages")
    make_history()
    write_file("car/de.messages", "<<<<<<< HEAD\n[end]\n")
    var watcher = start_watcher()
    expect watcher.news() == []
    expect listed()[1]
      == "# de.messages: line 1: expected `NAME = TEXT` or `fallback LANGUAGE`; left out"

    save("de.messages", "fallback en; oil = Oelstand")
    expect watcher.news() == ["broken  {german_oil} [save 1, de.messages]"]
  })
}

test "an overflow keeps its save while it leads to a new file that's half written" with scenarios {
  with_austrian_overflow(watcher => {
    (new_file, lines, other_file, other_lines) = each(
      ("de-DE.messages", wide_german, "de-AT.messages", "fallback de-DE; stop = Halt"),
      ("wide2.font", wide, "a.layout", "box b 40x10 sans; show stop; use wide2 for de"),
      ("lender.font", wide, "wide.font", "line-height 10; fallback lender"),
    )
    begin(new_file, lines)
    watcher.expect_overflow_kept()
    save(other_file, other_lines)
    watcher.expect_overflow_kept()
    if each(true, false) { watcher.restart() }

    wait(2m)
    watcher.expect_overflow_kept()
    expect listed()[1].starts_with("# {new_file}: ")
    expect watcher.process.stderr().contains(listed()[1][2..])

    save(new_file, lines)
    expect watcher.news() == [] and listed().size == 2
    expect listed()[1].ends_with(`: "Halt" [save 1, de-AT.messages]`)
  })
}

test "when the new file is finished, only the net change is news" with scenarios {
  with_austrian_overflow(watcher => {
    begin("de-DE.messages", wide_german)
    save("de-AT.messages", "fallback de-DE; stop = H")
    watcher.expect_overflow_kept()
    save("de-AT.messages", "fallback de-DE; stop = Halt; go = Weiter")
    watcher.expect_overflow_kept()

    // German doesn't lead to the file, though the same save gives Austrian German a problem too.
    save("a.layout", "box b 40x10 sans; show stop go")
    blame = "[save 4, a.layout]"
    expect watcher.news() == ["broken  de a/b go: no text, here or in a fallback {blame}"]
    expect listed()[1] == "# de-DE.messages: line 2: the last line isn't [end]; {left_waiting}"

    if each(true, false) { watcher.restart() }
    save("de-DE.messages", "stop = Ha; go = Los")
    expect watcher.news() == [
      "fixed   {austrian_stop} [save 2, de-AT.messages]",
      `broken  de-AT a/b go: overflow, 60x10 px in 40x10: "Weiter" ` + blame,
    ]
  })
}

test "a new file that goes is waited for until its grace period is over" with scenarios {
  with_austrian_overflow(watcher => {
    begin("sans2.font", sans)
    save("a.layout", "box b 40x10 sans2; show stop")
    watcher.expect_overflow_kept()
    remove_file("car/sans2.font")
    if each(true, false) { watcher.restart() }

    wait(58s)
    watcher.expect_overflow_kept()
    expect listed()[1] == "# sans2.font: it's missing; {left_waiting}"

    wait(4s)
    expect watcher.news() == [
      "broken  de a/b stop: no font sans2 [save 2, a.layout]",
      "broken  de-AT a/b stop: no font sans2 [save 2, a.layout]",
      "dropped {austrian_stop} [save 2, a.layout]",
    ]
  })
}

test "a message that needs nothing of a new font doesn't wait for it" with scenarios {
  with_austrian_overflow(watcher => {
    begin("icons.font", "line-height 10; ⚠ 10")
    save("wide.font", "{wide}; fallback icons")
    watcher.expect_overflow_kept()
    save("de-AT.messages", "fallback de; stop = Ha")
    expect watcher.news() == ["fixed   {austrian_stop} [save 3, de-AT.messages]"]
  })
}
