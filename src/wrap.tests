fn spaced(widths: [Size]) -> List<Word> { widths.map(width => Word { width, gap: 2 }) }

fn line_widths(words: [Word], max_width: Size) -> List<Int> {
  wrap(words, max_width).map(line => line.width)
}

test "a line may fill its box to the last pixel, and a space at its end takes no room" {
  expect line_widths(spaced([10, 8, 5]), 20) == [20, 5]
  expect line_widths(spaced([10, 8, 5]), 19) == [10, 15]
}

test "a word that's too wide gets a line to itself" {
  expect line_widths(spaced([3, 30, 3]), 20) == [3, 30, 3]
  expect overflow(spaced([3, 30, 3]), 20, 9) is not none
}

test "a forced break ends a line that has room left" {
  expect line_widths([Word { width: 3, ends_line: true }, Word { width: 4 }], 20) == [3, 4]
}

test "a hyphen only takes room where the line breaks" {
  syllables = [Word { width: 10, hyphen: 4 }, Word { width: 8, hyphen: 4 }, Word { width: 2 }]
  expect line_widths(syllables, 20) == [20]
  expect line_widths(syllables, 19) == [14, 10]
}

test "one line too many is an overflow" {
  expect overflow(spaced([10, 10]), 20, 2) is none
  expect overflow(spaced([10, 10]), 20, 1) is not none
}
