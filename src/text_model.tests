// A slow, plain model of one message in one font, written from README.md and NOTES.md. It calls
// none of the program's code. It tries every value of each blank, and every way to wrap the text.

type Role =
  | letter
  | hebrew
  | digit
  | blank
  | ideograph
  | hyphen
  | opening
  | closing
  | wide_closing
  | glue
  | sign
  | percent
  | quote
  | end_quote
  | space
  | soft_hyphen
  | joiner
  | direction_mark
  | new_line

pub table Piece  | written: Str | drawn: Str | role: Role {
  a              | "a"          | "a"        | :letter
  space          | " "          | " "        | :space
  b              | "b"          | "b"        | :letter
  n              | `{n}`        | ""         | :blank
  m              | `{m}`        | ""         | :blank
  soft_hyphen    | `\-`         | ""         | :soft_hyphen
  new_line       | `\n`         | ""         | :new_line
  two_spaces     | "  "         | "  "       | :space
  break_mark     | `\/`         | ""         | :space
  no_break_space | `\_`         | "\u{a0}"   | :glue
  direction_mark | "\u{200f}"   | ""         | :direction_mark
  word_joiner    | "\u{2060}"   | ""         | :joiner
  umlaut         | "ü"          | "ü"        | :letter
  bet            | "ב"          | "ב"        | :hebrew
  eight          | "8"          | "8"        | :digit
  hyphen         | "-"          | "-"        | :hyphen
  bracket        | "("          | "("        | :opening
  exclamation    | "!"          | "!"        | :closing
  quote          | "«"          | "«"        | :quote
  end_quote      | "»"          | "»"        | :end_quote
  plus           | "+"          | "+"        | :sign
  percent        | "%"          | "%"        | :percent
  degree         | "°"          | "°"        | :percent
  han            | "燃"         | "燃"       | :ideograph
  kana           | "が"         | "が"       | :ideograph
  corner_bracket | "「"         | "「"       | :opening
  wide_stop      | "。"         | "。"       | :wide_closing
}

pub fn Piece.is_ink(self) -> Bool { is_seen(@role) and self is not :new_line | :no_break_space }

pub table Values | written: Str            | all_values: Str {
  digit          | "0..1"                  | "0;1"
  past_ten       | "7..12"                 | "7;8;9;10;11;12"
  words          | "aaa | bb"              | "aaa;bb"
  below_zero     | "-11..-8"               | "-11;-10;-9;-8"
  around_zero    | "-1..1 | --"            | "-1;0;1;--"
  tenths         | "0,8..1,1"              | "0,8;0,9;1,0;1,1"
  padded         | "08..11"                | "08;09;10;11"
  phrases        | "a b | 燃が"            | "a b;燃が"
  ideographs     | "燃 | が"               | "燃;が"
  punctuated     | "!a | a("               | "!a;a("
  prefixes       | "ב | a"                 | "ב;a"
  lone_hyphen    | "-"                     | "-"
  joined         | "が\u{2060}"            | "が\u{2060}"
  doors          | "a a a b | bbb  a | ab" | "a a a b;bbb  a;ab"
  held           | `8 % | a ! b | a\_b a`  | "8 %;a ! b;a\u{a0}b a"
  quoted         | "« a » | b-b 燃が"      | "« a »;b-b 燃が"
}

fn role_of(letter: Char) -> Role {
  if letter == '\u{2060}' { return :joiner }
  Piece.all.first_where(piece => piece.drawn.chars.first() == letter)?.role else Role.digit
}

pub type Width = Int where 1 <= it <= 5

// The letters that a font may change or lack.
pub table Glyph | letter: Char {
  a             | 'a'
  b             | 'b'
  one           | '1'
  eight         | '8'
  zero          | '0'
  space         | ' '
  hyphen        | '-'
  han           | '燃'
}

pub data ModelFont { height: Width, widths: Map<Glyph, Width?> = Map() }

const alphabet = "abבü 0123456789-,(!«»+%°\u{a0}燃が「。"

pub fn ModelFont.width(self, letter: Char) -> Width? {
  for glyph, width in @widths {
    if glyph.letter == letter { return width }
  }

  1 + Int(letter) % 4
}

pub fn ModelFont.lines(self) -> Text {
  var lines = "line-height {@height}"
  for letter in alphabet.chars {
    if @width(letter) is some(width) { lines.add("; U+{Int(letter).hex(4)} {width}") }
  }

  lines
}

pub fn written(pieces: [Piece]) -> Text { pieces.map(piece => piece.written).join("") }

// What a message asks of a box and a font. `width` is none if it can't be put on so few lines.
pub data Needs { width: Int?, missing: Set<Char> }

pub fn needs(typed: [Piece], n: Values, m: Values, font: ModelFont, max_lines: Int) -> Needs {
  // The spaces after a file's `=` aren't part of the message.
  start = typed.find_where(piece => piece is not :space | :two_spaces) else typed.size
  pieces = typed[start..]
  var found = Needs { width: 0, missing: Set() }
  breaks = breaks_in(pieces, n, m)

  // A soft hyphen beside a blank needs its letter even if the values don't let it break.
  loose_breaks = breaks_in(pieces, :ideographs, :ideographs)
  for n_value in values_of(n, pieces.has(:n)) {
    for m_value in values_of(m, pieces.has(:m)) {
      inside = Inside {
        n: n_value,
        m: m_value,
        n_spaces: open_spaces(pieces, :n, [n_value], values_of(m, pieces.has(:m))),
        m_spaces: open_spaces(pieces, :m, values_of(n, pieces.has(:n)), [m_value]),
      }

      width = inside.fill(pieces, breaks, font).narrowest(0, max_lines, edit found.missing)
      found.width = if found.width is some(a) and width is some(b) { max(a, b) } else { none }
      loose = inside.fill(pieces, loose_breaks, font)
      _ = loose.narrowest(0, loose.roles.size, edit found.missing)
    }
  }

  found
}

fn values_of(values: Values, is_used: Bool) -> List<Str> {
  if is_used { values.all_values.split(';').list() } else { [""] }
}

// For each piece that a line may end before, gives what's added to that line. The whole text has
// to allow the break, with every choice of values typed in.
fn breaks_in(pieces: [Piece], n: Values, m: Values) -> List<Text?> {
  var breaks: List<Text?> =
    pieces.map(piece => if is_seen(piece.role) { some(Text("")) } else { none })
  for n_value in values_of(n, pieces.has(:n)) {
    for m_value in values_of(m, pieces.has(:m)) {
      (roles, starts) = typed_roles(pieces, n_value, m_value)
      for at, start in starts {
        if breaks[at] is not none { breaks[at] = break_before(roles, start) }
      }
    }
  }

  breaks
}

// The role of each character once the values are typed in, and where each piece starts.
fn typed_roles(pieces: [Piece], n_value: Str, m_value: Str) -> (List<Role>, List<Int>) {
  var roles = List<Role>(), starts = List<Int>()
  for piece in pieces {
    starts.push(roles.size)
    match piece {
      :n => roles.extend(n_value.chars.map(role_of))
      :m => roles.extend(m_value.chars.map(role_of))
      else => roles.push(piece.role)
    }
  }

  (roles, starts)
}

// Where a line may begin after a space in the one value that's given for `blank`, by piece and
// character. The other blank stays a blank, so all its values have to allow it.
fn open_spaces(pieces: [Piece], blank: Piece, n_values: [Str], m_values: [Str]) -> Set<(Int, Int)> {
  letters = (if blank is :n { n_values[0] } else { m_values[0] }).char_list()
  var open = Set<(Int, Int)>()
  for at, piece in pieces {
    for offset in 1..letters.size {
      if piece != blank or letters[offset - 1] != ' ' or letters[offset] == ' ' { continue }
      is_open = n_values.all(n_value => m_values.all(m_value => {
        (roles, starts) = typed_roles(pieces, n_value, m_value)
        break_before(roles, starts[at] + offset) is not none
      }))

      if is_open { open.add((at, offset)) }
    }
  }

  open
}

// A value for each blank, and where they may be broken.
data Inside { n: Str, m: Str, n_spaces: Set<(Int, Int)>, m_spaces: Set<(Int, Int)> }

// Gives each of a value's characters a place of its own. `breaks` are those between the pieces.
fn Inside.fill(self, pieces: [Piece], breaks: [Text?], font: ModelFont) -> Filled {
  var filled = Filled { roles: [], breaks: [], drawn: [], font }
  for at, piece in pieces {
    if piece.role is not :blank {
      filled.add(piece.role, breaks[at], piece.drawn)
      continue
    }

    for offset, letter in (if piece is :n { @n } else { @m }).char_list() {
      is_open = @n_spaces.has((at, offset)) or @m_spaces.has((at, offset))
      ending: Text? = if offset == 0 { breaks[at] } else if is_open { "" } else { none }
      filled.add(role_of(letter), ending, "{letter}".replace("\u{2060}", ""))
    }
  }

  filled
}

// A message with a value in each blank.
data Filled { roles: List<Role>, breaks: List<Text?>, drawn: List<Text>, font: ModelFont }

fn Filled.add(edit self, role: Role, ending: Text?, drawn: Str) {
  @roles.push(role)
  @breaks.push(ending)
  @drawn.push(drawn)
}

fn is_seen(role: Role) -> Bool {
  role is not :space | :soft_hyphen | :joiner | :direction_mark
}

// Returns the narrowest box that holds the pieces from `start` on. Each letter that some wrapping
// draws, and that the font lacks, is added to `missing`.
fn Filled.narrowest(self, start: Int, max_lines: Int, edit missing: Set<Char>) -> Int? {
  if not @roles[start..].any(is_seen) { return 0 }
  if max_lines == 0 { return none }

  var widths = List<Int>()
  for end in start..=@roles.size {
    is_forced = end == @roles.size or @roles[end] is :new_line
    ending: Text = if is_forced { "" } else { @breaks[end] else continue }
    seen = @roles[start..end].find_last_where(is_seen) else -1
    if seen < 0 and not is_forced { continue }

    line = @drawn[start..start + seen + 1].join("") + ending
    missing.extend(line.char_list().filter(letter => @font.width(letter) is none))

    next = if is_forced { min(end + 1, @roles.size) } else { end }
    if @narrowest(next, max_lines - 1, edit missing) is some(rest) {
      widths.push(max(rest, line.char_list().sum(letter => @font.width(letter) else 0)))
    }

    if is_forced { break }
  }

  widths.min()
}

// If a line may end before this character, returns what's added to its end.
fn break_before(roles: [Role], at: Int) -> Text? {
  previous = try roles[..at].find_last_where(is_seen)
  (before, between, after) = (roles[previous], roles[previous + 1..at], roles[at])
  (behind, ahead) = (role_behind(roles, previous), role_ahead(roles, at))
  if before is :opening or after is :closing | :wide_closing { return none }
  if after is :percent and (before is :digit or not between.has(:space)) { return none }

  // A quote opens unless it clings to the end of a word, and closes unless it clings to the start.
  is_opened = before is :quote and behind is :space | :opening | :glue | :quote | :end_quote
  is_closed =
    after is :end_quote and ahead is :space | :closing | :wide_closing | :glue | :quote | :end_quote
  if between.has(:space) {
    return if is_opened or is_closed { none } else { "" }
  }

  if between.has(:joiner) { return none }
  if between.has(:soft_hyphen) and after is :sign { return "-" }
  if holds_on(after) or after is :hyphen { return none }
  if between.has(:soft_hyphen) { return "-" }

  is_after_hyphen = before is :hyphen
    and behind is not :space | :glue
    and (after is :hebrew or (after is :letter and behind is not :hebrew))
  is_east_asian = before is :ideograph | :wide_closing or after is :ideograph
  if not holds_on(before) and (is_after_hyphen or is_east_asian) { "" } else { none }
}

fn holds_on(role: Role) -> Bool { role is :glue | :sign | :quote | :end_quote }

// What comes just before this character. The start of a line counts as a space.
fn role_behind(roles: [Role], at: Int) -> Role {
  previous = roles[..at].find_last_where(is_seen) else -1
  if roles[previous + 1..at].has(:space) { return :space }
  if previous < 0 or roles[previous] is :new_line { :space } else { roles[previous] }
}

// What comes just after this character. The end of a line counts as a space.
fn role_ahead(roles: [Role], at: Int) -> Role {
  next = roles[at + 1..].first_where(role => is_seen(role) or role is :space) else return :space
  if next is :new_line { :space } else { next }
}
