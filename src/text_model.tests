// A slow, plain model of one message in one font, written from README.md and NOTES.md. It calls
// none of the program's code. It tries every value of each blank, and every way to wrap the text.

type Role =
  | letter
  | digit
  | blank
  | ideograph
  | hyphen
  | opening
  | closing
  | wide_closing
  | glue
  | sign
  | quote
  | end_quote
  | space
  | soft_hyphen
  | joiner
  | direction_mark
  | new_line

pub table Piece  | written: Str | drawn: Str | role: Role {
  a              | "a"          | "a"        | :letter
  space          | " "          | " "        | :space
  b              | "b"          | "b"        | :letter
  n              | `{n}`        | "N"        | :blank
  m              | `{m}`        | "M"        | :blank
  soft_hyphen    | `\-`         | ""         | :soft_hyphen
  new_line       | `\n`         | ""         | :new_line
  two_spaces     | "  "         | "  "       | :space
  break_mark     | `\/`         | ""         | :space
  no_break_space | `\_`         | "\u{a0}"   | :glue
  direction_mark | "\u{200f}"   | ""         | :direction_mark
  word_joiner    | "\u{2060}"   | ""         | :joiner
  umlaut         | "ü"          | "ü"        | :letter
  eight          | "8"          | "8"        | :digit
  hyphen         | "-"          | "-"        | :hyphen
  bracket        | "("          | "("        | :opening
  exclamation    | "!"          | "!"        | :closing
  quote          | "«"          | "«"        | :quote
  end_quote      | "»"          | "»"        | :end_quote
  plus           | "+"          | "+"        | :sign
  han            | "燃"         | "燃"       | :ideograph
  kana           | "が"         | "が"       | :ideograph
  corner_bracket | "「"         | "「"       | :opening
  wide_stop      | "。"         | "。"       | :wide_closing
}

pub table Values | written: Str | all_values: Str {
  digit          | "0..1"       | "0;1"
  past_ten       | "7..12"      | "7;8;9;10;11;12"
  words          | "aaa | bb"   | "aaa;bb"
  below_zero     | "-11..-8"    | "-11;-10;-9;-8"
  around_zero    | "-1..1 | --" | "-1;0;1;--"
  tenths         | "0,8..1,1"   | "0,8;0,9;1,0;1,1"
  padded         | "08..11"     | "08;09;10;11"
  phrases        | "a b | 燃が" | "a b;燃が"
  ideographs     | "燃 | が"    | "燃;が"
  punctuated     | "!a | a("    | "!a;a("
}

fn role_of(letter: Char?) -> Role {
  Piece.all.first_where(piece => piece.drawn.chars.first() == letter)?.role else Role.digit
}

// The roles that a piece may begin and end with.
data Edges { first: List<Role>, last: List<Role> }

fn Piece.edges(self, n: Values, m: Values) -> Edges {
  if @role is not :blank { return Edges { first: [@role], last: [@role] } }

  values = values_of(if self is :n { n } else { m }, true)
  Edges {
    first: values.map(value => role_of(value.chars.first())),
    last: values.map(value => role_of(value.chars.last())),
  }
}

pub type Width = Int where 1 <= it <= 5

// The letters that a font may change or lack.
pub table Glyph | letter: Char {
  a             | 'a'
  b             | 'b'
  one           | '1'
  eight         | '8'
  zero          | '0'
  space         | ' '
  hyphen        | '-'
  han           | '燃'
}

pub data ModelFont { height: Width, widths: Map<Glyph, Width?> = Map() }

const alphabet = "abü 0123456789-,(!«»+\u{a0}燃が「。"

fn ModelFont.width(self, letter: Char) -> Int? {
  for glyph, width in @widths {
    if glyph.letter == letter { return Int(try width) }
  }

  1 + Int(letter) % 4
}

pub fn ModelFont.lines(self) -> Text {
  var lines = "line-height {@height}"
  for letter in alphabet.chars {
    if @width(letter) is some(width) { lines.add("; U+{Int(letter).hex(4)} {width}") }
  }

  lines
}

pub fn written(pieces: [Piece]) -> Text { pieces.map(piece => piece.written).join("") }

// What a message asks of a box and a font. `width` is none if it can't be put on so few lines.
pub data Needs { width: Int?, missing: Set<Char> }

pub fn needs(typed: [Piece], n: Values, m: Values, font: ModelFont, max_lines: Int) -> Needs {
  // The spaces after a file's `=` aren't part of the message.
  start = typed.find_where(piece => piece is not :space | :two_spaces) else typed.size
  pieces = typed[start..]
  var found = Needs { width: 0, missing: Set() }
  edges = pieces.map(piece => piece.edges(n, m))

  // A soft hyphen beside a blank needs its letter even if the values don't let it break.
  loose_edges = pieces.map(piece => piece.edges(:ideographs, :ideographs))
  for n_value in values_of(n, pieces.has(:n)) {
    for m_value in values_of(m, pieces.has(:m)) {
      drawn = pieces.map(piece => piece.drawn.replace("N", n_value).replace("M", m_value))
      filled = Filled { roles: pieces.map(piece => piece.role), edges, drawn, font }
      width = filled.narrowest(0, max_lines, edit found.missing)
      found.width = if found.width is some(a) and width is some(b) { max(a, b) } else { none }
      _ = Filled { ..filled, edges: loose_edges }.narrowest(0, pieces.size, edit found.missing)
    }
  }

  found
}

fn values_of(values: Values, is_used: Bool) -> List<Str> {
  if is_used { values.all_values.split(';').list() } else { [""] }
}

// A message with a value in each blank.
data Filled { roles: List<Role>, edges: List<Edges>, drawn: List<Text>, font: ModelFont }

fn is_seen(role: Role) -> Bool {
  role is not :space | :soft_hyphen | :joiner | :direction_mark
}

// Returns the narrowest box that holds the pieces from `start` on. Each letter that some wrapping
// draws, and that the font lacks, is added to `missing`.
fn Filled.narrowest(self, start: Int, max_lines: Int, edit missing: Set<Char>) -> Int? {
  if not @roles[start..].any(is_seen) { return 0 }
  if max_lines == 0 { return none }

  var widths = List<Int>()
  for end in start..=@roles.size {
    is_forced = end == @roles.size or @roles[end] is :new_line
    ending = if is_forced { "" } else { @break_before(start, end) else continue }
    seen = @roles[start..end].find_last_where(is_seen) else -1
    line = @drawn[start..start + seen + 1].join("") + ending
    missing.extend(line.char_list().filter(letter => @font.width(letter) is none))

    next = if is_forced { min(end + 1, @roles.size) } else { end }
    if @narrowest(next, max_lines - 1, edit missing) is some(rest) {
      widths.push(max(rest, line.char_list().sum(letter => @font.width(letter) else 0)))
    }

    if is_forced { break }
  }

  widths.min()
}

// If the line that began at `start` may end before this piece, returns what's added to its end.
fn Filled.break_before(self, start: Int, at: Int) -> Str? {
  previous = start + try @roles[start..at].find_last_where(is_seen)
  between = @roles[previous + 1..at]
  behind = if @roles[previous] is :blank { Role.blank } else { @behind(previous) }
  ahead = @ahead(at)

  // Beside a blank, every value has to allow it.
  var added: Str = ""
  for before in @edges[previous].last {
    for after in @edges[at].first {
      added = try break_between(behind, before, between, after, ahead)
    }
  }

  added
}

fn break_between(behind: Role, before: Role, between: [Role], after: Role, ahead: Role) -> Str? {
  if not is_seen(after) or before is :opening or after is :closing | :wide_closing { return none }

  // A quote opens unless it clings to the end of a word, and closes unless it clings to the start.
  is_opened = before is :quote and behind is :space | :opening | :glue | :quote | :end_quote
  is_closed = after is :end_quote
    and (not is_seen(ahead) or ahead is :closing | :wide_closing | :glue | :quote | :end_quote)
  if between.has(:space) {
    return if is_opened or is_closed { none } else { "" }
  }

  if between.has(:joiner) or holds_on(after) or after is :hyphen { return none }
  if between.has(:soft_hyphen) { return "-" }

  is_after_hyphen = before is :hyphen and after is :letter and behind is not :space | :glue
  is_east_asian = before is :ideograph | :wide_closing or after is :ideograph
  if not holds_on(before) and (is_after_hyphen or is_east_asian) { "" } else { none }
}

fn holds_on(role: Role) -> Bool { role is :glue | :sign | :quote | :end_quote }

// What comes just before this piece. The start of a line counts as a space.
fn Filled.behind(self, at: Int) -> Role {
  previous = @roles[..at].find_last_where(is_seen) else -1
  for role in [Role.space, :joiner, :soft_hyphen] {
    if @roles[previous + 1..at].has(role) { return role }
  }

  if previous < 0 or @roles[previous] is :new_line { :space } else { @roles[previous] }
}

// What comes just after this piece. The end of a line counts as a space.
fn Filled.ahead(self, at: Int) -> Role {
  next = @roles[at + 1..].first_where(role => role is not :direction_mark) else return :space
  if next is :new_line { :space } else { next }
}
