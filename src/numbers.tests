const narrow_one: DigitWidths = [10, 4, 9, 9, 9, 9, 9, 9, 11, 9]

test "the widest number is often not the largest" {
  expect widest(0, 111, 1, narrow_one) == Widest { number: 108, width: 25 }
  expect widest(0, 250, 1, narrow_one).number == 208
  expect widest(0, 7, 2, narrow_one) == Widest { number: 0, width: 20 }
}

test "the largest range takes no time" {
  expect widest(0, Int.max_value(), 1, narrow_one).number == 8_888_888_888_888_888_888
}

type Small = Int where 0 <= it <= 1200
type Padding = Int where 1 <= it <= 4

test "agrees with writing out every number" (
  a: Small,
  b: Small,
  pad: Padding,
  widths: DigitWidths,
) {
  (low, high) = (min(a, b), max(a, b))
  written = List.filled_by(high - low + 1, offset => (low + offset).zero_pad(pad))
  expect widest(low, high, pad, widths).width
    == written.map(text => text.bytes.sum(byte => Int(widths[byte - '0']))).max()
  for digit in 0..10 {
    expect uses_digit(low, high, pad, digit) == written.any(text => text.contains("{digit}"))
  }
}
