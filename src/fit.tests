import ./language

const sans = font.parse("line-height 10\nspace 3\n- 4\nA..z 10\n0..8 10\n1 4\n8 11\n[end]\n")

// Judges a text whose blanks allow these values.
fn details(text: Str, width: u32, height: u32, values: Str = "0..8") -> List<Text> {
  defined = language.parse("m = {text}\n\{n} = {values}\n[end]\n")
  message = defined.messages["m"]
  wording: Wording =
    :found(Template { message, blanks: message.blanks.map(n => defined.blanks[n]) })
  box = TextBox { width, height, font: "sans" }
  judge(Job { wording, box, metrics: sans.metrics(wording.letters()) }).map(each => each.details)
}

test "one pixel decides, across and down" {
  expect details("Oil low", 63, 10) == [] and details("Oil low", 30, 20) == []
  expect details("Oil low", 62, 19) == [`overflow, 30x20 px in 62x19: "Oil" / "low"`]
  expect details("Oil low", 29, 20) == [`overflow, 30x20 px in 29x20: "Oil" / "low"`]
}

test "a soft hyphen is drawn where it's used" {
  expect details(`Oil\-can`, 60, 10) == [] and details(`Oil\-can`, 34, 20) == []
  expect details(`Oil\-can`, 33, 20) == [`overflow, 34x20 px in 33x20: "Oil-" / "can"`]
}

test "a blank takes its widest value, which isn't broken" {
  expect details(`{n}km`, 45, 10, "100..108") == []
  expect details(`{n}km`, 44, 10, "100..108") == [`overflow, 45x10 px in 44x10: "108km"`]
  expect details(`{n}`, 42, 90, "ab cd | abcd") == [`overflow, 43x10 px in 42x90: "ab cd"`]
}

test "a letter that any value needs is missing, even if the widest doesn't need it" {
  expect details(`{n}`, 99, 10, "7..10") == ["missing letter 9 (U+0039) in sans"]
  expect details(`{n}`, 99, 10, "long | ü") == ["missing letter ü (U+00FC) in sans"]
}

test "with letters missing, an overflow is reported only if it's certain" {
  missing = "missing letter Ö (U+00D6) in sans"
  expect details("ÖlÖl", 20, 10) == [missing]
  expect details("ÖlÖl", 19, 10) == [missing, `overflow, 20x10 px in 19x10: "ÖlÖl"`]
}
