// The README's examples, run by the real main on a simulated machine.
import server/scenarios { run_command, write_file }

const sample_font: [u8] = embed "../sample/sans.font"
const sample_gothic: [u8] = embed "../sample/gothic.font"
const sample_narrow: [u8] = embed "../sample/narrow.font"
const sample_layout: [u8] = embed "../sample/cluster.layout"
const sample_english: [u8] = embed "../sample/en.messages"
const sample_german: [u8] = embed "../sample/de.messages"
const sample_austrian: [u8] = embed "../sample/de-AT.messages"
const sample_japanese: [u8] = embed "../sample/ja.messages"

test "the sample has the problems that the README shows" with scenarios {
  files: List<(Str, [u8])> = [
    ("sample/sans.font", sample_font),
    ("sample/gothic.font", sample_gothic),
    ("sample/narrow.font", sample_narrow),
    ("sample/cluster.layout", sample_layout),
    ("sample/en.messages", sample_english),
    ("sample/de.messages", sample_german),
    ("sample/de-AT.messages", sample_austrian),
    ("sample/ja.messages", sample_japanese),
  ]
  lines = "\"Reifendruckkontrollsystem:\" / \"3,8\u{a0}bar\""  // The sample has a no-break space.
  overflow = "tire_pressure: overflow, 259x48 px in 200x48: {lines}"
  scenarios.run(main, autostart: false, files: files, () => {
    expect run_command("check sample").stdout.lines() == [
      "de cluster/warning door_open: missing letter ß (U+00DF) in sans",
      "de cluster/warning {overflow}",
      "de-AT cluster/warning {overflow}",
    ]

    write_file("sample/gothic.font", sample_gothic.replace("line-height 24", "line-height 25"))
    expect run_command("check sample").stdout.lines()[3]
      == "ja cluster/banner speed_limit: overflow, 170x25 px in 180x24 (gothic+sans): \"制限速度128\u{a0}km/h\""
  })
}
