// What the three kinds of file share: UTF-8 lines, comments, and a last line that says "[end]".
// Without that line, a save that was cut short would parse, and its problems would seem fixed.

pub data SyntaxError { line_number: Int, reason: Text }

// A line that isn't blank, without the spaces around it.
pub data SourceLine { number: Int, text: Str }

pub fn SourceLine.error(self, reason: Str) -> SyntaxError {
  SyntaxError { line_number: @number, reason }
}

pub fn SourceLine.is_comment(self) -> Bool { @text.starts_with("#") }

// Returns the lines before "[end]", apart from comments.
pub fn lines(contents: [u8]) -> List<SourceLine> {
  lines_and_comments(contents).filter(line => not line.is_comment())
}

pub fn lines_and_comments(contents: [u8]) -> List<SourceLine> {
  var found = List<SourceLine>(), number = 0, has_ended = false
  for bytes in (contents.strip_prefix("\u{feff}") else contents).split('\n') {
    number += 1
    text = bytes.trim().utf8() else fail SyntaxError { line_number: number, reason: "not UTF-8" }
    if text.is_empty() { continue }

    line = SourceLine { number, text }
    if has_ended and not line.is_comment() { fail line.error("there's more after the line [end]") }
    if text == "[end]" { has_ended = true } else { found.push(line) }
  }

  if not has_ended {
    fail SyntaxError { line_number: number, reason: "the last line isn't [end]" }
  }

  found
}

pub fn SourceLine.pixels(self, digits: Str) -> u32 {
  number = digits.parse_digits(10) else fail @error("`{digits}` isn't a whole number of pixels")
  u32.of(number) else fail @error("{digits} is too many pixels")
}

const name_letters = ascii_set_where(c => c is 'a'..='z' | 'A'..='Z' | '0'..='9' | '_' | '-' | '.')

// Checks the name of a message, a blank, a box, a font or a language.
pub fn SourceLine.name(self, word: Str) -> Text {
  if word.is_empty() or not word.bytes.all(byte => name_letters.has(byte)) {
    fail @error("`{word}` isn't a name, which has ASCII letters, digits, _, - and .")
  }

  word
}
