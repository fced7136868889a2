// A message's text, split where a line may break. A language that borrows it may have other values
// for its blanks, so a break near a blank is left open, as a seam.
import unicode
import ./breaks { Ending, Outline, Separator }
import ./font { chars_of }
import ./invisible
import ./seam { Cell, Seam }
import ./source { SourceLine }

pub type Message {
  pub readonly words: List<Word>,
  pub readonly letters: List<Char>,  // every letter that may be drawn, once, apart from the blanks'
  pub readonly blanks: List<Text>,   // the name of each blank, once
}
  claim every letter: Char {
    @letters.has(letter) == any word in @words { word.may_draw(letter) }
  }
  claim every name: Text {
    @blanks.has(name) == any word in @words { word.has_blank(name) }
  }

pub Message is Equal

// `gap` is the spaces that follow the word. It has a seam if the break after it is near a blank.
pub data Word { parts: List<Part>, gap: Text, ending: Ending, seam: Frozen<Seam>? = none }

// A blank has its name, and a seam at its start, which has the text on both sides of it.
pub type Part = letters(Text) | blank(Text, Frozen<Seam>)

// An ideograph allows every break that any value could.
const stand_in = "字"

pub spec fn Word.may_draw(self, letter: Char) -> Bool {
  (any part in @parts { part.has_letter(letter) })
    or chars_of(@gap).has(letter)
    or (@ending is :soft_hyphen and letter == '-')
}

spec fn Part.has_letter(self, letter: Char) -> Bool {
  self is :letters(text) and chars_of(text).has(letter)
}

pub spec fn Word.has_blank(self, name: Str) -> Bool {
  any part in @parts { part is :blank(each, _) and each == name }
}

// The text with its escapes replaced, and with `stand_in` for each blank, which is listed under its
// offset.
data Unescaped { text: Text, blanks: Map<Int, Text> }

pub fn parse(line: SourceLine, written: Str) -> Message {
  Message.of(split_words(unescape(line, written)))
}

fn Message.of(take words: List<Word>) -> Message {
  claim result.words == old words

  var letters = Set<Char>(), blanks = Set<Text>()
  for at, word in words {
    invariant every letter: Char {
      letters.has(letter) == any done in words[..at] { done.may_draw(letter) }
    }

    invariant every name: Text {
      blanks.has(name) == any done in words[..at] { done.has_blank(name) }
    }

    word.add_needs(edit letters, edit blanks)
  }

  Message { words, letters: letters.keys(), blanks: blanks.keys() }
}

// Joins each word to the next, unless a line may break after it.
pub fn Message.joined(self, may_break_after: fn(Word) -> Bool) -> Message {
  var words = List<Word>(), held = List<Part>()
  for word in @words {
    held.extend(word.parts)
    if word.ending is :must_break or may_break_after(word) {
      words.push(Word { parts: replace(edit held, []), gap: word.gap, ending: word.ending })
    } else {
      held.push(:letters(word.gap))
    }
  }

  Message.of(words)
}

fn Word.add_needs(self, edit letters: Set<Char>, edit blanks: Set<Text>) {
  claim every letter: Char {
    letters.has(letter) == ((old letters).has(letter) or @may_draw(letter))
  }

  claim every name: Text {
    blanks.has(name) == ((old blanks).has(name) or @has_blank(name))
  }

  for at, part in @parts {
    invariant every letter: Char {
      letters.has(letter)
        == ((old letters).has(letter) or any done in @parts[..at] { done.has_letter(letter) })
    }

    invariant every name: Text {
      blanks.has(name)
        == ((old blanks).has(name)
          or any done in @parts[..at] { done is :blank(each, _) and each == name })
    }

    match part {
      :letters(text) => letters.extend(text.char_list())
      :blank(name, _) => _ = blanks.add(name)
    }
  }

  letters.extend(@gap.char_list())
  if @ending is :soft_hyphen { letters.add('-') }
}

table escaped(letter: Char) -> Char? {
  'n'                => '\n'
  '-'                => '\u{ad}'
  '_'                => '\u{a0}'
  '/'                => '\u{200b}'
  '{' or '}' or '\\' => letter
  else               => none
}

// Says whether the text has nothing but spaces, line breaks and invisible characters.
pub fn shows_nothing(written: Str) -> Bool {
  var is_escaped = false
  for letter in written.chars {
    meant = if is_escaped { escaped(letter) else return false } else { letter }
    is_escaped = letter == '\\' and not is_escaped
    if not (is_escaped or meant.is_space() or unicode.is_default_ignorable(meant)) { return false }
  }

  not is_escaped
}

fn unescape(line: SourceLine, written: Str) -> Unescaped {
  var plain = Unescaped { text: "", blanks: Map() }, rest = written
  while rest.chars.first() is some(letter) {
    rest = rest[letter.utf8_size()..]
    match letter {
      '\\' => {
        meant = escaped(rest.chars.first() else ' ')
          else fail line.error(`a backslash has to be followed by one of n - _ / { } \`)
        plain.text.push_char(meant)
        rest = rest[1..]
      }
      '{' => {
        (name, some(after)) = rest.cut('}') else fail line.error("a blank isn't closed")
        plain.blanks[plain.text.size] = line.name(name)
        plain.text.add(stand_in)
        rest = after
      }
      '}' => fail line.error("a closing brace has no blank to close")
      '\u{0}'..='\u{1f}' | '\u{7f}'..='\u{9f}' | '\u{2028}' | '\u{2029}' => {
        fail line.error("the text has the control character {font.letter_name(letter)}")
      }
      else => plain.text.push_char(letter)
    }
  }

  plain
}

fn split_words(plain: Unescaped) -> List<Word> {
  // The current word runs from `start` to `end`, and nothing visible has come since.
  var words = List<Word>(), start = 0, end = 0, glyph_count = 0
  glyphs = Outline.of(plain.text).glyphs
  cells = plain.cells(glyphs)
  blanks = plain.blank_parts(cells)
  for (at, letter) in unicode.char_indices(plain.text) {
    if Separator.of(letter) is not none { continue }

    index = glyph_count
    glyph_count += 1
    if letter == '\n' {
      words.push(Word { parts: plain.parts(start, end, blanks), gap: "", ending: :must_break })
      (start, end) = (at + 1, at + 1)
      continue
    }

    if start < end and breaks.ending_before(glyphs, index) is some(ending) {
      gap = invisible.strip(plain.text[end..at])
      words.push(Word {
        parts: plain.parts(start, end, blanks),
        gap,
        ending,
        seam: seam_at(cells, index, ending),
      })

      start = at
    }

    end = at + letter.utf8_size()
  }

  if start < end {
    words.push(Word { parts: plain.parts(start, end, blanks), gap: "", ending: :must_break })
  }

  words
}

fn Unescaped.parts(self, start: Int, end: Int, blanks: Map<Int, Part>) -> List<Part> {
  var parts = List<Part>(), from = start
  for at in start..end {
    blank = blanks.get(at) else continue
    if from < at { parts.push(:letters(invisible.strip(@text[from..at]))) }
    parts.push(blank)
    from = at + stand_in.size
  }

  if from < end { parts.push(:letters(invisible.strip(@text[from..end]))) }
  parts
}

// `glyphs` are those of the whole text.
fn Unescaped.cells(self, glyphs: [breaks.Glyph]) -> List<Cell> {
  var cells = List<Cell>()
  for (at, letter) in unicode.char_indices(@text) {
    if Separator.of(letter) is none {
      cells.push(Cell { glyph: glyphs[cells.size], blank: @blanks.get(at) })
    }
  }

  cells
}

// Lists each blank's part under its offset.
fn Unescaped.blank_parts(self, cells: [Cell]) -> Map<Int, Part> {
  var parts = Map<Int, Part>()
  offsets = @blanks.keys()
  for index, cell in cells {
    name = cell.blank else continue
    parts[offsets[parts.size]] = :blank(name, Frozen.of(Seam(cells, index, :may_break)))
  }

  parts
}

fn seam_at(cells: [Cell], at: Int, ending: Ending) -> Frozen<Seam>? {
  found = Seam(cells, at, ending)
  if found.nearest_blank() is none { none } else { Frozen.of(found) }
}
