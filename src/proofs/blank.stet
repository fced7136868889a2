// Lemmas that lead from a number's digits to the letters that it's written with.
part of blank

spec fn Range.has_mark(self, letter: Char) -> Bool {
  chars_of(@sign).has(letter) or chars_of(@style.point).has(letter)
}

spec fn Range.uses(self, digit: Int) -> Bool {
  any number in @low..=@high { digits_of(number, @min_digits).has(digit) }
}

proof fn letters_in_range(range: Range, letter: Char) {
  claim (any number in range.low..=range.high { range.written(number).has(letter) })
    == (range.has_mark(letter) or any digit in 0..10 {
      range.style.letter_for(digit) == letter and range.uses(digit)
    })
}

// `widths` has the font's width for each of the first `count` digits that's among `letters`.
spec fn Style.has_widths(
  self,
  widths: DigitWidths,
  count: Int,
  letters: [Char],
  font: FontStack,
) -> Bool {
  every digit in 0..min(count, 10) {
    if letters.has(@letter_for(digit)) { widths[digit] == font.letter_width(@letter_for(digit)) }
  }
}

proof fn width_of_number(
  range: Range,
  number: Int,
  widths: DigitWidths,
  letters: [Char],
  font: FontStack,
) {
  require range.style.has_widths(widths, 10, letters, font)
  require every letter in range.written(number) { letters.has(letter) }
  claim font.width(range.written(number))
    == font.width(chars_of(range.sign))
      + font.width(chars_of(range.style.point))
      + numbers.written_width(number, range.min_digits, widths)

  digits = digits_of(number, range.min_digits)
  drawn = digits.map(digit => range.style.letter_for(digit))
  point_at = max(drawn.size - range.style.places, 0)
  prove every digit in digits { letters.has(range.style.letter_for(digit)) }

  numbers.width_is_of_digits(number, range.min_digits, widths)
  prove font.width(drawn) == font.width(drawn[..point_at]) + font.width(drawn[point_at..])
}

proof fn widths_in_range(range: Range, widths: DigitWidths, letters: [Char], font: FontStack) {
  require range.style.has_widths(widths, 10, letters, font)
  require every number in range.low..=range.high {
    every letter in range.written(number) { letters.has(letter) }
  }

  claim every number in range.low..=range.high {
    font.width(range.written(number))
      == font.width(chars_of(range.sign))
        + font.width(chars_of(range.style.point))
        + numbers.written_width(number, range.min_digits, widths)
  } by {
    width_of_number(range, number, widths, letters, font)
  }
}
