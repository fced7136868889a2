// The README's examples, run by the real main on a simulated machine.
import server/scenarios { run_command, write_file }
import ./running { start_watcher }

const sample = embed "../sample/"
const sample_gothic: [u8] = embed "../sample/gothic.font"
const sample_german: [u8] = embed "../sample/de.messages"

// The sample has no-break spaces before its units.
const tire_lines = "\"Reifendruckkontrollsystem:\" / \"3,8\u{a0}bar\""
const tire_overflow = "cluster/warning tire_pressure: overflow, 259x48 px in 200x48: {tire_lines}"

fn with_sample(scene: fn()) {
  scenarios.run(main, autostart: false, () => {
    for (name, contents) in sample { write_file("car/{name}", contents) }
    scene()
  })
}

test "the sample has the problems that the README shows" with scenarios {
  with_sample(() => {
    checked = run_command("check car")
    expect checked.stderr == "3 problems in 16 combinations\n"
    expect checked.stdout.lines() == [
      "de cluster/warning door_open: missing letter ß (U+00DF) in sans",
      "de {tire_overflow}",
      "de-AT {tire_overflow}",
    ]

    write_file("car/gothic.font", sample_gothic.replace("line-height 24", "line-height 25"))
    expect run_command("check car").stdout.lines()[3]
      == "ja cluster/banner speed_limit: overflow, 170x25 px in 180x24 (gothic+sans): \"制限速度128\u{a0}km/h\""
  })
}

test "the watcher reports the save that the README makes" with scenarios {
  with_sample(() => {
    var watcher = start_watcher()
    expect watcher.news().size == 3

    hyphenated = sample_german.replace("Reifendruckkontrollsystem", `Reifendruck\-kontroll\-system`)
    write_file("car/de.messages", hyphenated)
    expect watcher.news()
      == ["de", "de-AT"].map(name => "fixed   {name} {tire_overflow} [save 1, de.messages]")
    expect watcher.process.stderr().ends_with(": rechecked 2 combinations\n")
  })
}
