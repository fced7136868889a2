// A message's text, split where a line may break. The splitting depends on no font and on no
// blank's value, so it's done once, and a narrower value can never wrap worse than the widest.
import unicode
import ./breaks { Ending, Separator }
import ./font
import ./source { SourceLine }

pub data Message {
  words: List<Word>,
  letters: List<Char>,  // every letter that may be drawn, once, apart from the blanks'
  blanks: List<Text>,   // the name of each blank, once
}

// `gap` is the spaces that follow the word.
pub data Word { parts: List<Part>, gap: Text, ending: Ending }
pub type Part = letters(Text) | blank(Text)

// The text with its escapes replaced, and with one digit standing for each blank, which is listed
// under that digit's offset.
data Unescaped { text: Text, blanks: Map<Int, Text> }

pub fn parse(line: SourceLine, written: Str) -> Message {
  plain = unescape(line, written)
  words = split_words(plain)
  var letters = Set<Char>()
  for word in words {
    for part in word.parts {
      if part is :letters(text) { letters.extend(text.char_list()) }
    }

    letters.extend(word.gap.char_list())
    if word.ending is :soft_hyphen { letters.add('-') }
  }

  Message { words, letters: letters.keys(), blanks: Set.of(plain.blanks.values()).keys() }
}

table escaped(letter: Char) -> Char? {
  'n'                => '\n'
  '-'                => '\u{ad}'
  '_'                => '\u{a0}'
  '/'                => '\u{200b}'
  '{' or '}' or '\\' => letter
  else               => none
}

fn unescape(line: SourceLine, written: Str) -> Unescaped {
  var plain = Unescaped { text: "", blanks: Map() }, rest = written
  while rest.chars.first() is some(letter) {
    rest = rest[letter.utf8_size()..]
    match letter {
      '\\' => {
        meant = escaped(rest.chars.first() else ' ')
          else fail line.error(`a backslash has to be followed by one of n - _ / { } \`)
        plain.text.push_char(meant)
        rest = rest[1..]
      }
      '{' => {
        (name, some(after)) = rest.cut('}') else fail line.error("a blank isn't closed")
        plain.blanks[plain.text.size] = line.name(name)
        plain.text.add("0")
        rest = after
      }
      '}' => fail line.error("a closing brace has no blank to close")
      '\u{0}'..='\u{1f}' | '\u{7f}'..='\u{9f}' | '\u{2028}' | '\u{2029}' => {
        fail line.error("the text has the control character {font.letter_name(letter)}")
      }
      else => plain.text.push_char(letter)
    }
  }

  plain
}

fn split_words(plain: Unescaped) -> List<Word> {
  // The current word runs from `start` to `end`, and nothing visible has come since.
  var words = List<Word>(), start = 0, end = 0, last: Char? = none, separator = Separator.nothing
  for (at, letter) in unicode.char_indices(plain.text) {
    if Separator.of(letter) is some(next) {
      separator = separator.with_next(next)
      continue
    }

    if letter == '\n' {
      words.push(Word { parts: plain.parts(start, end), gap: "", ending: :must_break })
      (start, end, last) = (at + 1, at + 1, none)
      continue
    }

    if last is some(before) and breaks.between(before, separator, letter) is some(ending) {
      gap = font.visible(plain.text[end..at])
      words.push(Word { parts: plain.parts(start, end), gap, ending })
      start = at
    }

    end = at + letter.utf8_size()
    last = letter
    separator = :nothing
  }

  if start < end {
    words.push(Word { parts: plain.parts(start, end), gap: "", ending: :must_break })
  }

  words
}

fn Unescaped.parts(self, start: Int, end: Int) -> List<Part> {
  var parts = List<Part>(), from = start
  for at in start..end {
    name = @blanks.get(at) else continue
    if from < at { parts.push(:letters(font.visible(@text[from..at]))) }
    parts.push(:blank(name))
    from = at + 1
  }

  if from < end { parts.push(:letters(font.visible(@text[from..end]))) }
  parts
}
