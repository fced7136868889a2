// Which font check measures a message in, and which lend it letters.
import server/scenarios { CommandResult }
import ./samples { sans }
import ./scenes { checked_folder, expect_problems, narrow }

fn expect_twice(checked: CommandResult) {
  expect checked.exit_code == 2 and checked.stdout == "" and checked.stderr.contains("twice")
}

// Checks English messages in a font that borrows from three more.
fn checked_with_lenders(messages: Str, boxes: [Str]) -> CommandResult {
  checked_folder([
    ("sans.font", "{sans}; fallback gothic"),
    ("gothic.font", "fallback icons; line-height 14; a..z 5; U+4E00..U+9FFF 20"),
    ("icons.font", "line-height 12; fallback tiny; ⚠ 25; 警 99"),
    ("tiny.font", "line-height 6; ° 4"),
    ("en.messages", messages),
    ("dash.layout", boxes.join("; ")),
  ])
}

test "a replacement is inherited, is made once, and can be undone" with scenarios {
  checked = checked_folder([
    ("sans.font", sans),
    ("gothic.font", "line-height 14; space..~ 8"),
    ("serif.font", "line-height 10; space..~ 20"),
    ("en.messages", "stop = Stop"),
    ("ja.messages", "fallback en; replace sans with gothic; replace gothic with serif"),
    ("ja-JP.messages", "fallback ja"),
    ("ja-Latn.messages", "fallback ja; replace sans with sans"),
    ("dash.layout", "box a 40x10 sans; show stop"),
  ])
  expect_problems(checked, [
    `ja dash/a stop: overflow, 32x14 px in 40x10 (gothic): "Stop"`,
    `ja-JP dash/a stop: overflow, 32x14 px in 40x10 (gothic): "Stop"`,
  ])
}

test "a language can't replace a font twice" with scenarios {
  expect_twice(checked_folder([
    ("sans.font", sans),
    ("narrow.font", narrow),
    ("de.messages", "replace sans with narrow; ok = OK; replace sans with sans"),
    ("dash.layout", "box a 40x10 sans; show ok"),
  ]))
}

test "the nearest language with a `use` or a `replace` decides the font" with scenarios {
  boxes = [
    "box a 48x10 sans; show brake; use narrow for de fi nl",
    "box b 60x10 sans; use narrow for de-AT de-CH; show brake",
  ]
  checked = checked_folder([
    ("sans.font", sans),
    ("narrow.font", narrow),
    ("wide.font", "line-height 10; space..~ 12"),
    ("en.messages", "brake = Brakes"),
    ("de.messages", "fallback en; replace sans with wide; brake = Bremse"),
    ("de-AT.messages", "fallback de"),
    ("de-CH.messages", "fallback de; replace sans with wide"),
    ("nl.messages", "fallback en"),
    ("dash.layout", boxes.join("; ")),
  ])
  expect_problems(checked, [
    `de dash/b brake: overflow, 72x10 px in 60x10 (wide): "Bremse"`,
    `de-CH dash/a brake: overflow, 72x10 px in 48x10 (wide): "Bremse"`,
    `en dash/a brake: overflow, 60x10 px in 48x10: "Brakes"`,
  ])
}

test "a box can't name a language twice" with scenarios {
  expect_twice(checked_folder([
    ("sans.font", sans),
    ("narrow.font", narrow),
    ("de.messages", "ok = OK"),
    ("dash.layout", "box a 40x10 sans; use narrow for de fi; show ok; use sans for de"),
  ]))
}

test "a letter comes from the nearest font that has it" with scenarios {
  checked = checked_with_lenders("mixed = ab警告; plain = abcdef; long = abcdefg", [
    "box exact 60x14 sans; show mixed",
    "box low 60x13 sans; show mixed",
    "box slim 59x14 sans; show mixed",
    "box text 60x10 sans; show plain long",
  ])
  expect_problems(checked, [
    `en dash/low mixed: overflow, 60x14 px in 60x13 (sans+gothic): "ab警告"`,
    `en dash/slim mixed: overflow, 40x28 px in 59x14 (sans+gothic): "ab警" / "告"`,
    `en dash/text long: overflow, 70x10 px in 60x10: "abcdefg"`,
  ])
}

test "lines are as tall as the tallest font that any value needs" with scenarios {
  messages = `{v} = abc | 警; both = ⚠ 警; degrees = 20°; sign = ⚠ ab; value = {v}`
  checked = checked_with_lenders(messages, [
    "box a 30x24 sans; show sign both",
    "box b 30x23 sans; show sign",
    "box c 30x13 sans; show value degrees",
    "box d 30x9 sans; show degrees",
  ])
  expect_problems(checked, [
    `en dash/a both: overflow, 25x28 px in 30x24 (sans+gothic+icons): "⚠" / "警"`,
    `en dash/b sign: overflow, 25x24 px in 30x23 (sans+icons): "⚠" / "ab"`,
    `en dash/c value: overflow, 30x14 px in 30x13 (sans+gothic): "abc"`,
    `en dash/d degrees: overflow, 24x10 px in 30x9 (sans+tiny): "20°"`,
  ])
}

test "a chain of fonts may loop, or lead to one with no file" with scenarios {
  checked = checked_folder([
    ("sans.font", "{sans}; fallback extra"),
    ("extra.font", "line-height 10; ü 10; fallback sans"),
    ("bold.font", "{sans}; fallback gone"),
    ("de.messages", "big = übergroß; door = Tür; long = Bremse; ok = OK"),
    ("dash.layout", "box a 40x10 sans; show big door; box b 40x10 bold; show big long ok"),
  ])
  expect_problems(checked, [
    "de dash/a big: missing letter ß (U+00DF) in sans",
    `de dash/a big: overflow, 70x10 px in 40x10 (sans+extra): "übergroß"`,
    "de dash/b big: no font gone",
    `de dash/b long: overflow, 60x10 px in 40x10: "Bremse"`,
  ])
}

test "problems name the chosen font, whose fallback is never replaced" with scenarios {
  checked = checked_folder([
    ("latin.font", sans),
    ("gothic.font", "line-height 14; 警 20; fallback latin"),
    ("narrow.font", narrow),
    ("en.messages", "abs = ABS; warn = Hey"),
    (
      "ja.messages",
      "fallback en; replace sans with gothic; replace latin with narrow; warn = 警告",
    ),
    ("ko.messages", "replace sans with hangul; abs = ABS"),
    ("dash.layout", "box a 29x14 sans; show abs warn"),
  ])
  expect_problems(checked, [
    "en dash/a abs: no font sans",
    "en dash/a warn: no font sans",
    `ja dash/a abs: overflow, 30x14 px in 29x14 (gothic+latin): "ABS"`,
    "ja dash/a warn: missing letter 告 (U+544A) in gothic",
    "ko dash/a abs: no font hangul",
    "ko dash/a warn: no text, here or in a fallback",
  ])
}
