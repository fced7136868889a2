import ./source { SyntaxError }

const sans = font.parse("line-height 9\nspace..~ 9\n1 4\n8 11\ni 2\n− 9\n٠..٩ 5\n٣ 7\n[end]\n")

fn parsed(text: Str) -> Blank { parse(SourceLine { number: 1, text }, text) }

fn widest_of(text: Str) -> Text {
  blank = parsed(text)
  blank.widest(sans.metrics(blank.letters))
}

fn letters_of(text: Str) -> Text { parsed(text).letters.map(c => "{c}").sorted().join("") }

test widest_of {
  "0..250"      => "248"
  "0..111"      => "108"
  "-40..60"     => "-38"
  "−9..−2"      => "−8"
  "-1..90"      => "88"
  "0,0..0,9"    => "0,8"
  "1.00..1.17"  => "1.08"
  "00..07"      => "07"
  "٠..٢٥٠"      => "٢٣٣"
  "iiiiii | ab" => "ab"
  "0..9 | off"  => "off"
  "ab \u{200f}" => "ab"
}

test letters_of {
  "10..12"   => "012"
  "-2..-1"   => "-12"
  "0.7..0.8" => ".078"
  "on | no"  => "no"
}

test "a list of values that's wrong is refused" {
  text = each(
    "",
    "a |",
    "9..0",
    "0..",
    "..9",
    "a..z",
    "0..9.9",
    "0.0..9,9",
    "0...9",
    "1.2.3..4",
    "-0..5",
    "0..٩",
    "0..99999999999999999999",
    `{other}`,
    `a\-b`,
  )
  expect parsed(text) fails SyntaxError { .. }
}
