// Where a line may break. This is a cautious part of Unicode's rules (UAX #14), since a break that
// the car wouldn't make could hide an overflow.
import unicode
import extra/ucd/breaks as standard

pub type Ending = may_break | soft_hyphen | must_break

// What comes between two visible characters. Where there are several, the last case here counts.
pub table Separator | text: Str {
  nothing           | ""
  soft_hyphen       | "\u{ad}"
  joiner            | "\u{2060}"
  space             | " "
}

// Returns none for a visible character. An invisible one never stands in for its neighbor, or a
// direction mark before a full stop would let a line begin with that stop.
pub fn Separator.of(letter: Char) -> Separator? {
  match letter {
    ' ' | '\u{200b}' => :space
    '\u{ad}' => :soft_hyphen
    '\u{200d}' | '\u{2060}' | '\u{feff}' => :joiner
    else => if unicode.is_default_ignorable(letter) { :nothing } else { none }
  }
}

fn Separator.with_next(self, next: Separator) -> Separator {
  if Int(next) > Int(self) { next } else { self }
}

type Class =
  | opening       // a line can't end with it
  | closing       // a line can't begin with it
  | wide_closing  // the same, in Chinese or Japanese, where no space follows it
  | glue          // it holds on to both its neighbors
  | ideograph     // it needs no space to be parted from its neighbors
  | hyphen
  | letter
  | other

const wide_closers =
  "、。，．：；！？・」』）】》〉ー々ゝゞヽヾぁぃぅぇぉっゃゅょゎゕゖァィゥェォッャュョヮヵヶ"

fn class_of(letter: Char) -> Class {
  match letter {
    '-' | '\u{2010}' | '–' => return :hyphen
    '\u{a0}' | '\u{2007}' | '\u{2011}' | '\u{202f}' => return :glue
    '!' | '?' | ',' | '.' | ':' | ';' | '/' | '%' | '％' | '…' | '°' | '℃' | '؟' | '،' | '।'
      | '॥' => return :closing
    '¿' | '¡' => return :opening
    'a'..='z' | 'A'..='Z' => return :letter
    else => {}
  }

  if wide_closers.chars.has(letter) { return :wide_closing }
  match unicode.category(letter) {
    :open_punctuation => :opening
    :close_punctuation | :nonspacing_mark | :spacing_mark | :enclosing_mark => :closing
    :initial_punctuation | :final_punctuation => :glue  // Languages differ on which quote opens.
    _ if unicode.script(letter) is :han | :hiragana | :katakana => :ideograph
    else => if unicode.is_letter(letter) { :letter } else { :other }
  }
}

// A visible character, and what parts it from the one before.
pub data Glyph { separator: Separator, letter: Char }

pub fn glyphs_of(text: Str) -> List<Glyph> {
  var glyphs = List<Glyph>(), separator = Separator.nothing
  for letter in text.chars {
    if Separator.of(letter) is some(next) {
      separator = separator.with_next(next)
    } else {
      glyphs.push(Glyph { separator, letter })
      separator = :nothing
    }
  }

  glyphs
}

// Says how a line may end before each glyph. Both `rule` and Unicode have to allow it.
pub fn endings(glyphs: [Glyph]) -> List<Ending?> {
  var text = "", offsets = List<Int>()
  for glyph in glyphs {
    text.add(glyph.separator.text)
    offsets.push(text.size)
    text.push_char(glyph.letter)
  }

  var found: List<Ending?> = List.filled(glyphs.size, none)
  for segment in standard.line_segments(text) {
    at = offsets.partition_point(offset => offset < segment.offset)
    if at == 0 or offsets.get(at) != segment.offset { continue }
    found[at] =
      rule(class_of(glyphs[at - 1].letter), glyphs[at].separator, class_of(glyphs[at].letter))
  }

  found
}

// Says whether a line may break between two texts. The second has to have a visible character.
pub fn may_part(before: Str, after: Str) -> Bool {
  endings(glyphs_of(before + after))[glyphs_of(before).size] is not none
}

table rule(before: Class, separator: Separator, after: Class) -> Ending? {
  _                           | _            | :closing or :wide_closing => none
  :opening                    | _            | _                         => none
  _                           | :space       | _                         => :may_break
  _                           | :joiner      | _                         => none
  _                           | _            | :glue or :hyphen          => none
  _                           | :soft_hyphen | _                         => :soft_hyphen
  :glue                       | _            | _                         => none
  :hyphen                     | _            | :letter                   => :may_break
  :ideograph or :wide_closing | _            | _                         => :may_break
  _                           | _            | :ideograph                => :may_break
  _                           | _            | _                         => none
}
