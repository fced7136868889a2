// The values that a blank allows, such as `0..250 | --` or `left | right`.
import unicode
import ./font { Metrics }
import ./numbers { DigitWidths }
import ./source { SourceLine }

pub data Blank {
  choices: List<Choice> where it.size > 0,
  letters: List<Char>,  // every letter of every value, once
}

type Choice = word(Text) | range(Range)

// Numbers of one sign, counted in their last place. So 0.5..2.0 runs from 5 to 20.
data Range { sign: Text, low: Int, high: Int, min_digits: Int, style: Style } where 0 <= low <= high

// How a language writes numbers: the 0 of its script, and its decimal mark, if there are places.
data Style { zero: Char, point: Text, places: Size }

// One end of a range.
data Bound { sign: Text, value: Int, min_digits: Int, style: Style }

pub fn parse(line: SourceLine, text: Str) -> Blank {
  var choices = List<Choice>()
  for part in text.split('|') {
    value = Text(font.visible(part).trim())
    if value.is_empty() { fail line.error("one of the blank's values is empty") }
    if value.contains("\{") or value.contains("\\") {
      fail line.error("a blank's value can't have another blank or an escape in it")
    }

    (from, rest) = value.cut_text("..")
    if rest is some(to) {
      ranges = parse_ranges(from.trim(), to.trim())
        else fail line.error("`{value}` isn't a range like 0..250, -40..60 or 0.0..9.9")
      for range in ranges { choices.push(:range(range)) }
    } else {
      choices.push(:word(value))
    }
  }

  Blank { letters: Set.of(choices.flat_map(choice => choice.letters())).keys(), choices }
}

// Returns the negative numbers and the others as separate ranges.
fn parse_ranges(from: Str, to: Str) -> List<Range>? {
  low = try parse_bound(from)
  high = try parse_bound(to)
  if low.style != high.style or low.value > high.value { return none }

  min_digits = max(low.min_digits, high.min_digits)
  style = low.style
  var ranges = List<Range>()
  if low.value < 0 {
    nearest = max(-high.value, 1)
    ranges.push(Range { sign: low.sign, low: nearest, high: -low.value, min_digits, style })
  }

  if high.value >= 0 {
    ranges.push(Range { sign: "", low: max(low.value, 0), high: high.value, min_digits, style })
  }

  ranges
}

fn parse_bound(text: Str) -> Bound? {
  unsigned = text.strip_prefix("-") else text.strip_prefix("−") else text
  (whole, rest) = unicode.split_prefix_where(unsigned, unicode.is_digit)
  (point, fraction) = unicode.split_prefix_where(rest, letter => letter is '.' | ',' | '٫')
  if point.char_count() != min(fraction.size, 1) { return none }

  first = try whole.chars.first()
  zero = try Char.of(u32(Int(first) - try unicode.digit_value(first)))
  var magnitude = 0
  for letter in (whole + fraction).chars {
    digit = Int(letter) - Int(zero)
    if not (0 <= digit <= 9) { return none }
    magnitude = try (try magnitude.checked_mul(10)).checked_add(digit)
  }

  sign = text[..text.size - unsigned.size]
  if magnitude == 0 and not sign.is_empty() { return none }

  places = fraction.char_count()
  Bound {
    sign,
    value: if sign.is_empty() { magnitude } else { -magnitude },
    min_digits: places + if first == zero { whole.char_count() } else { 1 },
    style: Style { zero, point, places },
  }
}

fn Style.digit(self, value: Int) -> Char {
  Char.of(u32(Int(@zero) + value)) else panic("Unicode keeps each script's ten digits together")
}

fn Choice.letters(self) -> List<Char> {
  match self {
    :word(text) => text.char_list()
    :range(range) => {
      var letters = (range.sign + range.style.point).char_list()
      for digit in 0..10 {
        if numbers.uses_digit(range.low, range.high, range.min_digits, digit) {
          letters.push(range.style.digit(digit))
        }
      }

      letters
    }
  }
}

fn Range.write(self, number: Int) -> Text {
  digits = number.zero_pad(@min_digits)
  var text = copy @sign
  for at, byte in digits.bytes {
    if digits.size - at == @style.places { text.add(@style.point) }
    text.push_char(@style.digit(byte - '0'))
  }

  text
}

// The metrics have to cover the blank's letters.
pub fn Blank.widest(self, metrics: Metrics) -> Text {
  values = @choices.map(choice => match choice {
    :word(text) => copy text
    :range(range) => {
      var widths: DigitWidths = [0; 10]
      for digit in 0..10 {
        letter = range.style.digit(digit)
        if @letters.has(letter) { widths[digit] = metrics.letter_width(letter) }
      }

      range.write(numbers.widest(range.low, range.high, range.min_digits, widths).number)
    }
  })

  values.max_by(value => metrics.width(value)) else panic("a blank has a choice")
}
