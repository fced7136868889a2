// A type designer's file of letter widths:
//
//     line-height 24
//     fallback icons
//     space 6
//     A 14
//     0..9 11
//     U+4E00..U+9FFF 22
//     [end]
import unicode
import ./fallbacks { Borrower }
import ./source { SourceLine, SyntaxError }

pub type LineHeight = u32 where it > 0
pub data Font { line_height: LineHeight, widths: Map<Char, u32>, fallback: Text? }

pub Font is Borrower {
  fn next_name(self) -> Text? { @fallback }
}

// Where lines overlap, the later one wins, so that a range can have exceptions.
pub fn parse(contents: [u8]) -> Font {
  var line_height: LineHeight? = none, widths = Map<Char, u32>(), fallback: Text? = none
  for line in source.lines(contents) {
    [key, value] = line.text.words().list() else fail line.error("expected a letter and its width")
    if key == "fallback" {
      if fallback is not none { fail line.error("the fallback is given twice") }
      fallback = line.name(value)
      continue
    }

    pixels = line.pixels(value)
    if key == "line-height" {
      if line_height is not none { fail line.error("the line-height is given twice") }
      line_height = LineHeight.of(pixels) else fail line.error("the line-height can't be 0")
      continue
    }

    (first, last) = parse_range(line, key)
    for code in u32(Int(first))..=u32(Int(last)) {
      if Char.of(code) is some(letter) { widths[letter] = pixels }  // Surrogates aren't letters.
    }
  }

  Font {
    line_height: line_height else fail SyntaxError { line_number: 1, reason: "no line-height" },
    widths,
    fallback,
  }
}

// Refuses a comment that reads as a width, such as `# 20`, or text could pass on the wrong one.
pub fn vet(contents: [u8]) {
  for line in source.lines_and_comments(contents) {
    if line.is_comment() and is_width(line) {
      fail line.error("`{line.text}` is a comment; write # as U+0023 for a width, or reword it")
    }
  }
}

fn is_width(line: SourceLine) -> Bool {
  [key, value] = line.text.words().list() else return false
  _ = (parse_range(line, key), line.pixels(value)) catch _ { return false }
  true
}

fn parse_range(line: SourceLine, text: Str) -> (Char, Char) {
  (from, to) = text.cut_text("..")
  first = parse_letter(from)
  last = parse_letter(to else from)
  if first is some(low) and last is some(high) and Int(low) <= Int(high) { return (low, high) }

  fail line.error("`{text}` isn't a letter, `space`, a code like U+00E9 or a range like a..z")
}

fn parse_letter(text: Str) -> Char? {
  if text == "space" { return ' ' }
  if text.strip_prefix("U+") is some(hex) { return Char.of(try u32.of(try hex.parse_digits(16))) }

  [letter] = text.char_list() else return none
  letter
}

// Names a letter in a report, as in "ß (U+00DF)".
pub fn letter_name(letter: Char) -> Text {
  code = "U+{Int(letter).hex(4).upper_ascii()}"
  if letter == ' ' { return "space ({code})" }
  if letter.is_space() or not unicode.is_printable(letter) { code } else { "{letter} ({code})" }
}

pub spec fn chars_of(text: Str) -> [Char] { text.chars.remaining() }

pub data NamedFont { name: Text, font: Frozen<Font> }

// The font that's chosen for a message, and then those that it may borrow from, nearest first.
// `absent` is the last one's fallback, if that has no file.
pub data FontStack { fonts: List<NamedFont> where it.size > 0, absent: Text? = none }

// The position of the nearest font that has this letter.
pub fn FontStack.source(self, letter: Char) -> Size? {
  @fonts.find_where(each => each.font.widths.has(letter))
}

pub fn FontStack.width_of(self, letter: Char) -> u32? {
  claim result
    == if @source(letter) is some(at) { @fonts[at].font.widths.get(letter) } else { none }

  for each in @fonts {
    if each.font.widths.get(letter) is some(width) { return width }
  }

  none
}

pub spec fn FontStack.has(self, letter: Char) -> Bool { @width_of(letter) is not none }

pub spec fn FontStack.letter_width(self, letter: Char) -> Int { Int(@width_of(letter) else 0) }

pub spec fn FontStack.width(self, letters: [Char]) -> Int {
  claim result >= 0

  letters.sum(letter => @letter_width(letter))
}

// The greatest line height of the chosen font and of those that lend one of these letters.
pub spec fn FontStack.line_height(self, letters: [Char]) -> Int {
  claim result >= @fonts[0].font.line_height
  claim every letter in letters {
    if @source(letter) is some(at) { result >= @fonts[at].font.line_height }
  }

  claim result == @fonts[0].font.line_height or any letter in letters {
    @source(letter) is some(at) and result == @fonts[at].font.line_height
  }

  last = letters.last() else return Int(@fonts[0].font.line_height)
  max(@line_height(letters[..letters.size - 1]), Int(@fonts[@source(last) else 0].font.line_height))
}

// All that the fonts say about one message. A save that leaves this alone can't affect the message.
pub data Metrics {
  line_height: LineHeight,
  widths: List<(Char, u32?)>,
  lenders: List<Text>,  // the fonts that lend it a letter, nearest first
  absent: Text?,        // the font with no file that was asked for a letter
}

pub spec fn Metrics.is_from(self, font: FontStack) -> Bool {
  every entry in @widths { entry.1 == font.width_of(entry.0) }
}

pub spec fn Metrics.lists(self, letter: Char) -> Bool {
  any entry in @widths { entry.0 == letter }
}

pub fn FontStack.metrics(self, letters: [Char]) -> Metrics {
  claim result.is_from(self) and result.line_height == @line_height(letters)
  claim every letter: Char { result.lists(letter) == letters.has(letter) }
  claim result.widths == letters.map(letter => (letter, @width_of(letter)))
  claim if every letter in letters { @source(letter) == 0 } { result.lenders.is_empty() }
  claim result.absent == if every letter in letters { @has(letter) } { none } else { @absent }

  var line_height = @fonts[0].font.line_height, lenders = List<Text>()
  positions = @lenders(letters)
  for done, at in positions {
    invariant line_height >= @fonts[0].font.line_height
    invariant every each in positions[..done] { line_height >= @fonts[each].font.line_height }
    invariant line_height <= @line_height(letters)

    line_height = max(line_height, @fonts[at].font.line_height)
    lenders.push(@fonts[at].name)
  }

  widths = letters.map(letter => (letter, @width_of(letter)))
  absent = if widths.any(entry => entry.1 is none) { @absent } else { none }
  Metrics { line_height, widths, lenders, absent }
}

// The positions of the fonts that lend one of these letters, nearest first.
fn FontStack.lenders(self, letters: [Char]) -> List<Size> {
  claim every at: Size {
    result.has(at) == (at > 0 and any letter in letters { @source(letter) == at })
  }

  var lenders = List<Size>()
  if @fonts.size == 1 { return lenders }

  sources = letters.filter_map(letter => @source(letter))
  for at in 1..@fonts.size {
    if sources.has(at) { lenders.push(at) }
  }

  lenders
}

// The fonts after the first have no say about the letters that it has.
pub proof fn own_letters(first: FontStack, second: FontStack, letters: [Char]) {
  spec own = first.fonts[0].font
  spec same = second.fonts[0].font
  claim if own.line_height == same.line_height and every letter in letters {
    own.widths.has(letter) and own.widths.get(letter) == same.widths.get(letter)
  } {
    first.metrics(letters) == second.metrics(letters)
  }
}

pub fn Metrics.missing(self) -> List<Char> {
  claim every font: FontStack {
    if @is_from(font) {
      every letter: Char {
        result.has(letter) == (@lists(letter) and not font.has(letter))
      }
    }
  }

  @widths.filter_map(((letter, width)) => if width is none { letter } else { none })
}

// A missing letter takes no room, so an overflow is certain, whatever width that letter gets later.
pub fn Metrics.letter_width(self, letter: Char) -> u32 {
  claim every font: FontStack {
    if @is_from(font) { result == font.letter_width(letter) }
  }

  entry = @widths.first_where(each => each.0 == letter) else panic("only listed letters are drawn")
  entry.1 else 0
}

pub fn Metrics.width(self, text: Str) -> Size {
  claim every font: FontStack {
    if @is_from(font) { result == font.width(chars_of(text)) }
  }

  var width: Size = 0
  for letter in text.chars {
    invariant every font: FontStack {
      if @is_from(font) {
        width + font.width(chars_of(_rest)) == font.width(chars_of(text))
      }
    }

    width += @letter_width(letter)
  }

  width
}
