// Breaks measured words into lines, in whole pixels.

// A run of letters that can't be broken, with its widths in pixels.
pub data Word {
  width: Size,
  gap: Size = 0,            // the spaces after it, which take no room at the end of a line
  hyphen: Size = 0,         // what's added only if a line ends here
  ends_line: Bool = false,  // the translator forced a break after it
}

// The words from `start` up to, but not including, `end`.
pub data Line { start: Size, end: Size, width: Int }

// How far the pen moves over these words when the line goes on after them.
pub spec fn advance(words: [Word], start: Int, end: Int) -> Int {
  claim result >= 0

  if not (0 <= start < end <= words.size) { return 0 }
  advance(words, start, end - 1) + words[end - 1].width + words[end - 1].gap
}

spec fn drawn_width(words: [Word], start: Int, end: Int) -> Int {
  if not (0 <= start < end <= words.size) { return 0 }
  advance(words, start, end - 1) + words[end - 1].width + words[end - 1].hyphen
}

// These words may share a line, if it's wide enough.
spec fn may_share_line(words: [Word], start: Int, end: Int) -> Bool {
  0 <= start < end <= words.size and every at in start..end - 1 { not words[at].ends_line }
}

pub spec fn fits_on_line(words: [Word], start: Int, end: Int, max_width: Int) -> Bool {
  may_share_line(words, start, end) and drawn_width(words, start, end) <= max_width
}

// The lines hold every word once, in order, and keep the forced breaks.
pub spec fn is_wrapping(words: [Word], lines: [Line]) -> Bool {
  (every line in lines { may_share_line(words, line.start, line.end) })
    and (every at in 0..lines.size { lines[at].start == reached(lines, at) })
    and reached(lines, lines.size) == words.size
}

// The number of words on the first `count` lines.
pub spec fn reached(lines: [Line], count: Int) -> Int {
  if 0 < count <= lines.size { lines[count - 1].end } else { 0 }
}

// Drawn this way, the words take at most `max_lines` lines, and none is wider than `max_width`.
pub spec fn fits_as(words: [Word], lines: [Line], max_width: Int, max_lines: Int) -> Bool {
  is_wrapping(words, lines)
    and lines.size <= max_lines
    and every line in lines { drawn_width(words, line.start, line.end) <= max_width }
}

// If any line that starts here fits, this one does, and none that fits is longer.
spec fn is_fullest(words: [Word], line: Line, max_width: Int) -> Bool {
  every end in 0..=words.size {
    if fits_on_line(words, line.start, end, max_width) {
      end <= line.end and line.width <= max_width
    }
  }
}

// Returns the longest line from `start` that fits, or else the one word that's too wide.
fn fill_line(words: [Word], start: Size, max_width: Size) -> Line {
  require start < words.size
  claim result.start == start and may_share_line(words, start, result.end)
  claim result.width == drawn_width(words, start, result.end)
  claim is_fullest(words, result, max_width)

  var line = Line { start, end: start + 1, width: words[start].width + words[start].hyphen }
  var pen = 0
  for at in start..words.size {
    invariant pen == advance(words, start, at)

    // A break that's too wide doesn't end the search, as the next may need no hyphen.
    word = words[at]
    width = pen + word.width + word.hyphen
    if width <= max_width { line = Line { start, end: at + 1, width } }
    pen += word.width + word.gap
    if word.ends_line { break }
    if pen > max_width {
      // The pen only moves on, so no longer line can fit.
      prove every end in at + 2..=words.size { drawn_width(words, start, end) > max_width }

      break
    }
  }

  line
}

// Fills each line as far as it can. A word that's too wide gets a line to itself.
pub fn wrap(words: [Word], max_width: Size) -> List<Line> {
  claim is_wrapping(words, result)
  claim every line in result { line.width == drawn_width(words, line.start, line.end) }
  claim every line in result { is_fullest(words, line, max_width) }

  var lines = List<Line>(), start: Size = 0
  while start < words.size {
    line = fill_line(words, start, max_width)
    lines.push(line)
    start = line.end
  }

  lines
}

// A run of words is at least as wide as any run inside it.
proof fn advance_grows(words: [Word], start: Int, end: Int, outer_start: Int, outer_end: Int) {
  require 0 <= outer_start <= start <= end <= outer_end <= words.size
  claim advance(words, start, end) <= advance(words, outer_start, outer_end)
  decreases outer_end

  if end < outer_end {
    advance_grows(words, start, end, outer_start, outer_end - 1)
  } else if start < end {
    advance_grows(words, start, end - 1, outer_start, end - 1)
  }
}

// Returns the wrapped lines if the words overflow, and none if they fit.
pub fn overflow(words: [Word], max_width: Size, max_lines: Size) -> List<Line>? {
  // What passes can really be drawn in the box.
  claim if result is none { fits_as(words, wrap(words, max_width), max_width, max_lines) }

  // What's refused couldn't be, however it was wrapped.
  claim if result is not none {
    every other: List<Line> { not fits_as(words, other, max_width, max_lines) }
  }

  lines = wrap(words, max_width)
  if lines.size <= max_lines and lines.all(line => line.width <= max_width) { return none }

  prove every other: List<Line> { not fits_as(words, other, max_width, max_lines) } by {
    if fits_as(words, other, max_width, max_lines) {
      stays_ahead(words, lines, other, max_width, max_lines, lines.size)
    }
  }

  lines
}

// After any number of lines, full lines have got at least as far as any other wrapping that fits.
proof fn stays_ahead(
  words: [Word],
  lines: [Line],
  other: [Line],
  max_width: Int,
  max_lines: Int,
  count: Int,
) {
  require is_wrapping(words, lines), every line in lines { is_fullest(words, line, max_width) }
  require fits_as(words, other, max_width, max_lines), 0 <= count <= lines.size
  claim count <= other.size and reached(other, count) <= reached(lines, count)
  claim every at in 0..count { lines[at].width <= max_width }

  if count > 0 {
    stays_ahead(words, lines, other, max_width, max_lines, count - 1)
    line = lines[count - 1]
    around = other[line_holding(other, line.start, count - 1)]
    advance_grows(words, line.start, around.end - 1, around.start, around.end - 1)
  }
}

// The first line, from line number `from` on, that ends after this word.
spec fn line_holding(lines: [Line], word: Int, from: Int) -> Int {
  decreases lines.size - from
  claim if 0 <= from < lines.size and reached(lines, from) <= word < reached(lines, lines.size) {
    from <= result < lines.size
      and reached(lines, result) <= word < lines[result].end
      and lines[from].end <= lines[result].end
  }

  if 0 <= from < lines.size and lines[from].end <= word {
    line_holding(lines, word, from + 1)
  } else {
    from
  }
}

// If words fit, so do narrower ones. So of the values with no spaces, only the widest is tried.
pub proof fn narrower_words_fit(
  wide: [Word],
  narrow: [Word],
  lines: [Line],
  max_width: Int,
  max_lines: Int,
) {
  require is_narrower(narrow, wide), fits_as(wide, lines, max_width, max_lines)
  claim fits_as(narrow, lines, max_width, max_lines)
}

pub spec fn is_narrower(narrow: [Word], wide: [Word]) -> Bool {
  narrow.size == wide.size and every at in 0..wide.size {
    narrow[at].width <= wide[at].width
      and narrow[at].gap <= wide[at].gap
      and narrow[at].hyphen <= wide[at].hyphen
      and narrow[at].ends_line == wide[at].ends_line
  }
}
