import ./samples { stack_of }
import ./source { SyntaxError }

fn sans() -> FontStack {
  stack_of(["line-height 9; space..~ 9; 1 4; 8 11; i 2; − 9; ٠..٩ 5; ٣ 7"])
}

fn parsed(text: Str) -> Blank { parse(SourceLine { number: 1, text }, text) }

fn widest_of(text: Str) -> Text {
  blank = parsed(text)
  blank.contenders(sans().metrics(blank.letters))[0].text
}

fn letters_of(text: Str) -> Text { parsed(text).letters.map(c => "{c}").sorted().join("") }

test widest_of {
  "0..250"      => "248"
  "0..111"      => "108"
  "-40..60"     => "-38"
  "−9..−2"      => "−8"
  "-30..-8"     => "-28"
  "-1..90"      => "88"
  "0,0..0,9"    => "0,8"
  "1.00..1.17"  => "1.08"
  "00..07"      => "07"
  "٠..٢٥٠"      => "٢٣٣"
  "iiiiii | ab" => "ab"
  "0..9 | off"  => "off"
  "ab \u{200f}" => "ab"
}

test "every phrase contends to be the worst value, but only the widest of the others does" {
  blank = parsed(`a b | 0..99 | abc | i i | abc d | a\_b`)
  expect blank.contenders(sans().metrics(blank.letters)).map(value => value.text)
    == ["a b", "abc", "i i", "abc d"]
}

test letters_of {
  "10..12"   => "012"
  "-2..-1"   => "-12"
  "-9..-8"   => "-89"
  "0.7..0.8" => ".078"
  "on | no"  => "no"
}

test "a list of values that's wrong is refused" {
  text = each(
    "",
    "a |",
    "9..0",
    "0..",
    "..9",
    "a..z",
    "0..9.9",
    "0.0..9,9",
    "0...9",
    "Connecting... | Ready",
    "1.2.3..4",
    "-0..5",
    "0..٩",
    "0..99999999999999999999",
    `{other}`,
    `a\-b`,
    `a\nb`,
    `a\/b`,
    `a\\_b`,
    `a\`,
    "a\\\u{200f}_b",
    `0..9\_km`,
  )
  expect parsed(text) fails SyntaxError { .. }
}

test "an escaped no-break space is the same as a typed one" {
  text = each(`10\_km`, `\_`, `\_a\_ | 0..9`, `a \_\_ b`)
  expect parsed(text) == parsed(text.replace(`\_`, "\u{a0}"))
}

type Small = Int where -130 <= it <= 130
type Count = Int where 0 <= it <= 2

// Writes a number that's counted in its last place, with zeros to make `digits` before the comma.
fn written_out(number: Int, digits: Int, places: Int, zero: Char) -> Text {
  padded = number.abs().zero_pad(digits + places)
  (whole, fraction) = (padded[..padded.size - places], padded[padded.size - places..])
  var text =
    "{if number < 0 { "-" } else { "" }}{whole}{if places > 0 { "," } else { "" }}{fraction}"
  for digit in 0..10 {
    text = text.replace("{digit}", "{Char.of(u32(Int(zero) + digit)) else panic("a digit")}")
  }

  text
}

test "a range's letters and widest value agree with writing out every number" (
  a: Small,
  b: Small,
  padding: Count,
  places: Count,
  is_arabic: Bool,
  widths: DigitWidths,
) {
  (low, high, zero) = (min(a, b), max(a, b), if is_arabic { '٠' } else { '0' })
  values = List.filled_by(high - low + 1, at => written_out(low + at, padding + 1, places, zero))

  // Padding shows only on an end that's short enough to need it.
  ends = [values[0], values[values.size - 1]]
  if padding > 0 and not ends.any(end => end.trim_prefix("-").chars.first() == zero) { return }

  blank = parsed(ends.join(".."))
  expect Set.of(blank.letters) == Set.of(values.join("").char_list())

  digits = List.filled_by(10, digit => "{written_out(digit, 1, 0, zero)} {widths[digit]}\n")
  metrics = stack_of(["line-height 9; - 3; , 2; {digits.join("")}"]).metrics(blank.letters)
  contenders = blank.contenders(metrics)
  expect contenders.size == 1
  widest = contenders[0].text
  expect values.has(widest)
  expect metrics.width(widest) == values.map(value => metrics.width(value)).max()
}
