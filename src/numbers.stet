// Finds the widest number in a range without trying each one. It's often not the largest: where
// a 1 is narrow, 100 is wider than 111.

// The width of each digit, in pixels.
pub type DigitWidths = [u32; 10]

// The digits of a number that's padded with zeros to at least `min_digits`.
pub spec fn digits_of(number: Int, min_digits: Int) -> [Int] {
  claim every digit in result { 0 <= digit < 10 }
  claim if number >= 0 { result.size >= max(min_digits, 1) }
  decreases number + max(min_digits, 0)

  if number < 0 { return [] }
  if number < 10 and min_digits <= 1 { return [number] }
  digits_of(number / 10, min_digits - 1) + [number % 10]
}

pub proof fn zero_pad_writes_digits(number: Int, min_digits: Int) {
  require number >= 0
  claim zero_padded(number, min_digits).map(byte => Int(byte) - '0')
    == digits_of(number, min_digits)
  decreases number + max(min_digits, 0)

  if number >= 10 or min_digits > 1 { zero_pad_writes_digits(number / 10, min_digits - 1) }
}

pub proof fn width_is_of_digits(number: Int, min_digits: Int, widths: DigitWidths) {
  claim written_width(number, min_digits, widths)
    == digits_of(number, min_digits).sum(digit => Int(widths.get(digit) else 0))
}

// The width of a number that's padded with zeros to at least `min_digits`.
pub spec fn written_width(number: Int, min_digits: Int, widths: DigitWidths) -> Int {
  claim result >= 0
  decreases number + max(min_digits, 0)

  if number < 0 { return 0 }
  if number < 10 and min_digits <= 1 { return Int(widths[number]) }
  written_width(number / 10, min_digits - 1, widths) + widths[number % 10]
}

pub data Widest { number: Int, width: Int }

pub fn widest(low: Int, high: Int, min_digits: Int, widths: DigitWidths) -> Widest {
  require 0 <= low <= high
  claim low <= result.number <= high
  claim result.width == written_width(result.number, min_digits, widths)
  claim every number in low..=high { written_width(number, min_digits, widths) <= result.width }

  if high - low < 20 { return try_each(low, high, min_digits, widths) }

  // Only the first and last ten can be incomplete. In those between, any last digit is allowed, so
  // the widest number has the widest leading digits and the widest last one.
  first_ten = low / 10
  last_ten = high / 10
  leading = widest(first_ten + 1, last_ten - 1, min_digits - 1, widths)
  last = try_each(0, 9, 1, widths)
  between = Widest { number: leading.number * 10 + last.number, width: leading.width + last.width }

  below = try_each(low, first_ten * 10 + 9, min_digits, widths)
  above = try_each(last_ten * 10, high, min_digits, widths)
  wider(wider(below, between), above)
}

// A tie goes to the second, which is the larger number.
fn wider(first: Widest, second: Widest) -> Widest {
  if first.width > second.width { first } else { second }
}

fn try_each(low: Int, high: Int, min_digits: Int, widths: DigitWidths) -> Widest {
  require 0 <= low <= high
  claim low <= result.number <= high
  claim result.width == written_width(result.number, min_digits, widths)
  claim every number in low..=high { written_width(number, min_digits, widths) <= result.width }

  var best = Widest { number: high, width: measure(high, min_digits, widths) }
  for number in reverse low..high {
    best = wider(Widest { number, width: measure(number, min_digits, widths) }, best)
  }

  best
}

fn measure(number: Int, min_digits: Int, widths: DigitWidths) -> Int {
  require number >= 0
  claim result == written_width(number, min_digits, widths)

  var rest = number, digits_left = min_digits, width = 0
  while rest >= 10 or digits_left > 1 {
    invariant rest >= 0

    width += widths[rest % 10]
    rest /= 10
    digits_left -= 1
  }

  width + widths[rest]
}

// Says whether any number in the range is written with this digit. In a font where only this digit
// has any width, such a number is the widest.
pub fn uses_digit(low: Int, high: Int, min_digits: Int, digit: Size) -> Bool {
  require 0 <= low <= high, digit < 10
  claim result == any number in low..=high { digits_of(number, min_digits).has(digit) }

  var widths: DigitWidths = [0; 10]
  widths[digit] = 1
  prove every number in low..=high {
    (written_width(number, min_digits, widths) > 0) == digits_of(number, min_digits).has(digit)
  } by {
    only_digit_has_width(number, min_digits, widths, digit)
  }

  widest(low, high, min_digits, widths).width > 0
}

proof fn only_digit_has_width(number: Int, min_digits: Int, widths: DigitWidths, digit: Int) {
  require every each in 0..10 { (widths[each] > 0) == (each == digit) }
  claim (written_width(number, min_digits, widths) > 0) == digits_of(number, min_digits).has(digit)
}
