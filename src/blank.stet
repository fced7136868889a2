// The values that a blank allows, such as `0..250 | --` or `left | right`.
part proofs/blank

import unicode
import ./breaks { Outline }
import ./font { FontStack, Metrics, chars_of }
import ./invisible
import ./numbers { DigitWidths, digits_of }
import ./phrase { Phrase }
import ./source { SourceLine }

// `outlines` has each way that the values begin and end, which decides the breaks near them.
pub type Blank {
  choices: List<Choice> where it.size > 0,
  pub readonly letters: List<Char>,
  pub readonly outlines: List<Outline>,
  pub readonly phrases: List<Phrase>,
}
  claim every letter: Char {
    @letters.has(letter) == any choice in @choices { choice.may_draw(letter) }
  }

pub Blank is Equal

// A value that has spaces in it has its position among the blank's `phrases`.
pub data Value { text: Text, phrase: Size? = none }

type Choice = listed(Value) | range(Range)

// Numbers of one sign, counted in their last place. So 0.5..2.0 runs from 5 to 20.
data Range { sign: Text, low: Int, high: Int, min_digits: Int, style: Style }
  where 0 <= low <= high and style.places < min_digits

// How a language writes numbers: the 0 of its script, and its decimal mark, if there are places.
data Style { zero: Char, point: Text, places: Size } where point.is_empty() == (places == 0)

// One end of a range.
data Bound { sign: Text, value: Int, min_digits: Int, style: Style }
  where sign.is_empty() == (value >= 0)

pub spec fn Blank.allows(self, value: Value) -> Bool {
  any choice in @choices { choice.allows(value) }
}

pub spec fn Blank.may_draw(self, letter: Char) -> Bool {
  any choice in @choices { choice.may_draw(letter) }
}

spec fn Choice.allows(self, value: Value) -> Bool {
  match self {
    :listed(listed) => value == listed
    :range(range) => value.phrase is none
      and any number in range.low..=range.high { chars_of(value.text) == range.written(number) }
  }
}

// Some value that the choice allows has this letter.
spec fn Choice.may_draw(self, letter: Char) -> Bool {
  match self {
    :listed(value) => chars_of(value.text).has(letter)
    :range(range) => any number in range.low..=range.high { range.written(number).has(letter) }
  }
}

spec fn Range.written(self, number: Int) -> [Char] {
  digits = digits_of(number, @min_digits).map(digit => @style.letter_for(digit))
  point_at = max(digits.size - @style.places, 0)
  chars_of(@sign) + digits[..point_at] + chars_of(@style.point) + digits[point_at..]
}

spec fn Style.letter_for(self, digit: Int) -> Char {
  Char.of(u32.of(Int(@zero) + digit) else 0) else @zero
}

pub fn parse(line: SourceLine, text: Str) -> Blank {
  var choices = List<Choice>(), samples = List<Text>(), phrases = List<Phrase>()
  for part in text.replace(`\_`, "\u{a0}").split('|') {
    typed = invisible.trim_spaces(part)
    value = invisible.strip(typed)
    if value.is_empty() { fail line.error("one of the blank's values is empty") }
    if value.contains("\{") or value.contains("\\") {
      fail line.error(`a blank's value can't have another blank in it, or any escape but \_`)
    }

    (from, rest) = value.cut_text("..")
    if rest is some(to) {
      ranges = parse_ranges(from.trim(), to.trim())
        else fail line.error("`{value}` isn't a range like 0..250, -40..60 or 0.0..9.9")
      for range in ranges {
        // All of a range's numbers have the same sign and kind of digits, so one stands for them
        // all.
        samples.push(range.write(range.low))
        choices.push(:range(range))
      }
    } else {
      // Its invisible characters aren't drawn, but one such as a joiner can still forbid a break.
      samples.extend([value, typed])
      if Phrase.of(typed) is some(split) {
        choices.push(:listed(Value { text: value, phrase: phrases.size }))
        phrases.push(split)
      } else {
        choices.push(:listed(Value { text: value }))
      }
    }
  }

  Blank.of(choices, Set.of(samples.map(sample => Outline.of(sample).edges())).keys(), phrases)
}

fn Blank.of(
  take choices: List<Choice>,
  take outlines: List<Outline>,
  take phrases: List<Phrase>,
) -> Blank {
  var letters = Set<Char>()
  for at, choice in choices {
    invariant every letter: Char {
      letters.has(letter) == any done in choices[..at] { done.may_draw(letter) }
    }

    letters.extend(choice.letters())
  }

  Blank { letters: letters.keys(), outlines, phrases, choices }
}

fn parse_ranges(from: Str, to: Str) -> List<Range>? {
  ranges_between(try parse_bound(from), try parse_bound(to))
}

spec fn Range.holds(self, number: Int) -> Bool {
  @low <= (if @sign.is_empty() { number } else { -number }) <= @high
}

// Returns the negative numbers and the others as separate ranges.
fn ranges_between(low: Bound, high: Bound) -> List<Range>? {
  claim (result is not none) == (low.style == high.style and low.value <= high.value)

  // They hold each number from one end to the other, and nothing else, not even -0.
  claim if result is some(ranges) {
    every number: Int {
      (any range in ranges { range.holds(number) }) == (low.value <= number <= high.value)
    }
  }

  claim every range in result else [] {
    (range.sign.is_empty() or (range.sign == low.sign and range.low > 0))
      and range.style == low.style
      and range.min_digits == max(low.min_digits, high.min_digits)
  }

  if low.style != high.style or low.value > high.value { return none }

  min_digits = max(low.min_digits, high.min_digits)
  style = low.style
  var ranges = List<Range>()
  if low.value < 0 {
    nearest = max(-high.value, 1)
    ranges.push(Range { sign: low.sign, low: nearest, high: -low.value, min_digits, style })
  }

  if high.value >= 0 {
    ranges.push(Range { sign: "", low: max(low.value, 0), high: high.value, min_digits, style })
  }

  ranges
}

fn parse_bound(text: Str) -> Bound? {
  unsigned = text.strip_prefix("-") else text.strip_prefix("−") else text
  (whole, rest) = unicode.split_prefix_where(unsigned, unicode.is_digit)
  (point, fraction) = unicode.split_prefix_where(rest, letter => letter is '.' | ',' | '٫')
  if point.char_count() != min(fraction.size, 1) { return none }

  first = try whole.chars.first()
  zero = try Char.of(u32(Int(first) - try unicode.digit_value(first)))
  var magnitude = 0
  for letter in (whole + fraction).chars {
    digit = Int(letter) - Int(zero)
    if not (0 <= digit <= 9) { return none }
    magnitude = try (try magnitude.checked_mul(10)).checked_add(digit)
  }

  sign = text[..text.size - unsigned.size]
  if magnitude == 0 and not sign.is_empty() { return none }

  places = fraction.char_count()
  Bound {
    sign,
    value: if sign.is_empty() { magnitude } else { -magnitude },
    min_digits: places + if first == zero { whole.char_count() } else { 1 },
    style: Style { zero, point, places },
  }
}

fn Style.digit(self, value: Int) -> Char {
  claim result == @letter_for(value)

  Char.of(u32(Int(@zero) + value)) else panic("Unicode keeps each script's ten digits together")
}

fn Choice.letters(self) -> List<Char> {
  claim every letter: Char { result.has(letter) == @may_draw(letter) }

  match self {
    :listed(value) => value.text.char_list()
    :range(range) => range.letters()
  }
}

fn Range.letters(self) -> List<Char> {
  claim every letter: Char {
    result.has(letter) == any number in @low..=@high { @written(number).has(letter) }
  }

  var letters = (@sign + @style.point).char_list()
  for digit in 0..10 {
    invariant every letter: Char {
      letters.has(letter)
        == (@has_mark(letter)
          or any done in 0..digit { @style.letter_for(done) == letter and @uses(done) })
    }

    if numbers.uses_digit(@low, @high, @min_digits, digit) { letters.push(@style.digit(digit)) }
  }

  prove every letter: Char {
    letters.has(letter) == any number in @low..=@high { @written(number).has(letter) }
  } by {
    letters_in_range(self, letter)
  }

  letters
}

fn Range.write(self, number: Int) -> Text {
  require number >= 0
  claim chars_of(result) == @written(number)

  digits = number.zero_pad(@min_digits)
  proof numbers.zero_pad_writes_digits(number, @min_digits)
  spec drawn = digits_of(number, @min_digits).map(digit => @style.letter_for(digit))
  spec point_at = digits.size - @style.places

  var text = copy @sign
  for at, byte in digits.bytes {
    invariant chars_of(text)
      == chars_of(@sign)
        + if at <= point_at {
          drawn[..at]
        } else {
          drawn[..point_at] + chars_of(@style.point) + drawn[point_at..at]
        }

    if digits.size - at == @style.places { text.add(@style.point) }
    text.push_char(@style.digit(byte - '0'))
  }

  text
}

// The values that may be the worst for some message. Those are the phrases, and the
// widest of the rest. The metrics have to cover the blank's letters.
pub fn Blank.contenders(self, metrics: Metrics) -> List<Value> {
  claim result.size > 0 and every value in result { @allows(value) }
  claim every font: FontStack {
    if metrics.is_from(font) { @is_covered_by(result, font) }
  }

  values = @choices.map(choice => match choice {
    :listed(value) => copy value
    :range(range) => Value { text: range.widest(@letters, metrics) }
  })

  whole = values.filter(value => value.phrase is none)
  widest = whole.max_by(value => metrics.width(value.text))
  values.filter(value => value.phrase is not none or value == widest)
}

pub spec fn Blank.is_covered_by(self, contenders: [Value], font: FontStack) -> Bool {
  every value: Value {
    if @allows(value) {
      any contender in contenders { contender.covers(value, font) }
    }
  }
}

// Both break at the same places, and the other is no wider.
pub spec fn Value.covers(self, other: Value, font: FontStack) -> Bool {
  @phrase == other.phrase and font.width(chars_of(other.text)) <= font.width(chars_of(@text))
}

// `letters` are those that the metrics cover.
fn Range.widest(self, letters: [Char], metrics: Metrics) -> Text {
  proved require every number in @low..=@high {
    every letter in @written(number) { letters.has(letter) }
  }

  claim any number in @low..=@high { chars_of(result) == @written(number) }
  claim every font: FontStack {
    if metrics.is_from(font) {
      every number in @low..=@high { font.width(@written(number)) <= font.width(chars_of(result)) }
    }
  }

  var widths: DigitWidths = [0; 10]
  for digit in 0..10 {
    invariant every font: FontStack {
      if metrics.is_from(font) { @style.has_widths(widths, digit, letters, font) }
    }

    letter = @style.digit(digit)
    if letters.has(letter) { widths[digit] = metrics.letter_width(letter) }
  }

  widest = numbers.widest(@low, @high, @min_digits, widths).number
  prove every font: FontStack {
    if metrics.is_from(font) {
      every number in @low..=@high { font.width(@written(number)) <= font.width(@written(widest)) }
    }
  } by {
    widths_in_range(self, widths, letters, font)
  }

  @write(widest)
}
