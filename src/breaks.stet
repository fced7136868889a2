// Where a line may break. This is a cautious part of Unicode's rules (UAX #14), since a break that
// the car wouldn't make could hide an overflow.
import unicode

pub type Ending = may_break | soft_hyphen | must_break

// What comes between two visible characters. Where there are several, the last case here counts.
pub type Separator = nothing | soft_hyphen | joiner | space

// Returns none for a visible character. An invisible one never stands in for its neighbor, or a
// direction mark before a full stop would let a line begin with that stop.
pub fn Separator.of(letter: Char) -> Separator? {
  match letter {
    ' ' | '\u{200b}' => :space
    '\u{ad}' => :soft_hyphen
    '\u{200d}' | '\u{2060}' | '\u{feff}' => :joiner
    else => if unicode.is_default_ignorable(letter) { :nothing } else { none }
  }
}

fn Separator.with_next(self, next: Separator) -> Separator {
  if Int(next) > Int(self) { next } else { self }
}

pub type Class =
  | opening       // a line can't end with it
  | closing       // a line can't begin with it
  | wide_closing  // the same, in Chinese or Japanese, where no space follows it
  | glue          // it holds on to both its neighbors
  | ideograph     // it needs no space to be parted from its neighbors
  | percent       // a unit's sign, which stays with a number before it, but may begin a word
  | hyphen
  | letter
  | digit
  | other

// What else matters about a character, for the rules that look past the two sides of a break.
pub type Role =
  | initial_quote
  | final_quote
  | word_gap  // a line break or a no-break space
  | sign      // it's part of a word, whatever its class
  | hebrew
  | plain

// The characters whose class or role isn't the one that their Unicode category would give. None is
// in two rows.
table Special      | letters: Str                        | class: Class  | role: Role {
  line_break       | "\n"                                | :other        | :word_gap
  no_break_spaces  | "\u{a0}\u{2007}\u{202f}"            | :glue         | :word_gap
  hyphens          | "-\u{2010}–"                        | :hyphen       | :plain
  no_break_hyphen  | "\u{2011}"                          | :glue         | :plain
  neutral_quotes   | "\"'❛❜\u{275d}\u{275e}❟❠"           | :glue         | :plain
  midline_ellipsis | "⋯"                                 | :glue         | :plain
  ornamental_stops | "❢❣"                                | :closing      | :plain
  inverted_stops   | "¿¡⸘"                               | :opening      | :plain
  word_marks       | "#&*@§¶·•†‡※＃＆＊＠"               | :other        | :plain
  clinging_signs   | "\\+−±∓№|"                          | :glue         | :sign
  fraction_slash   | "\u{2044}"                          | :closing      | :sign
  unit_signs       | "%٪％‰°℃℉"                          | :percent      | :sign
  wide_stops       | "、。，．：；！？・〜゠｡､･"         | :wide_closing | :plain
  wide_brackets    | "」』）】》〉"                      | :wide_closing | :plain
  small_hiragana   | "ぁぃぅぇぉっゃゅょゎゕゖ"          | :wide_closing | :plain
  small_katakana   | "ァィゥェォッャュョヮヵヶｧｨｩｪｫｬｭｮｯ" | :wide_closing | :plain
  small_ainu_kana  | "ㇰㇱㇲㇳㇴㇵㇶㇷㇸㇹㇺㇻㇼㇽㇾㇿ"  | :wide_closing | :plain
  masu_mark        | "〼"                                | :wide_closing | :plain
  kana_marks       | "ー々〻゛゜ゝゞヽヾｰﾞﾟ"             | :wide_closing | :sign
}

const specials =
  Map.of_pairs(Special.all.flat_map(row => row.letters.chars.map(each => (each, row))))

fn classify(letter: Char) -> (Class, Role) {
  if letter is 'a'..='z' | 'A'..='Z' { return (:letter, :plain) }  // This only saves the lookups.
  if specials.get(letter) is some(row) { return (row.class, row.role) }
  (usual_class(letter), usual_role(letter))
}

fn usual_class(letter: Char) -> Class {
  match unicode.category(letter) {
    :open_punctuation => :opening
    :close_punctuation | :other_punctuation => :closing
    :nonspacing_mark | :spacing_mark | :enclosing_mark => :closing
    :initial_punctuation | :final_punctuation => :glue  // Languages differ on which quote opens.
    :dash_punctuation | :currency_symbol | :modifier_letter | :modifier_symbol => :glue
    :decimal_number => :digit
    :space_separator => :hyphen  // A wide or thin space is drawn, and stays on its line.
    _ if unicode.script(letter) is :han | :hiragana | :katakana => :ideograph
    else => if unicode.is_letter(letter) { :letter } else { :other }
  }
}

fn usual_role(letter: Char) -> Role {
  if unicode.script(letter) is :hebrew { return :hebrew }
  match unicode.category(letter) {
    :initial_punctuation => :initial_quote
    :final_punctuation => :final_quote
    :math_symbol | :currency_symbol | :modifier_symbol | :other_symbol | :modifier_letter => :sign
    else => :plain
  }
}

// All that the rules know of a visible character, and what parts it from the one before.
pub data Glyph { separator: Separator, class: Class, role: Role }

pub fn Glyph.after(self, separator: Separator) -> Glyph {
  Glyph { ..self, separator: separator.with_next(@separator) }
}

// A text as the rules see it. `trailing` is what follows its last glyph.
pub data Outline { glyphs: List<Glyph>, trailing: Separator }

pub fn Outline.of(text: Str) -> Outline {
  var glyphs = List<Glyph>(), separator = Separator.nothing
  for letter in text.chars {
    if Separator.of(letter) is some(next) {
      separator = separator.with_next(next)
    } else {
      (class, role) = classify(letter)
      glyphs.push(Glyph { separator, class, role })
      separator = :nothing
    }
  }

  Outline { glyphs, trailing: separator }
}

// A break depends on this many glyphs on each side of it.
pub const reach = 2

// Leaves out the middle, which no break outside the text depends on.
pub fn Outline.edges(self) -> Outline {
  if @glyphs.size <= 2 * reach { return self }
  Outline { ..self, glyphs: @glyphs.first_items(reach) + @glyphs.last_items(reach) }
}

// Says how a line may end before this glyph.
pub fn ending_before(glyphs: [Glyph], at: Int) -> Ending? {
  (before, after) = (try glyphs.get(at - 1), glyphs[at])
  ending = try ending_between(before, after)
  if opens(glyphs, at - 1) or closes(glyphs, at) { none } else { ending }
}

// Each kind of separator has its own rule, and no line ends with opening punctuation.
fn ending_between(before: Glyph, after: Glyph) -> Ending? {
  if before.class is :opening { return none }
  match after.separator {
    :space => if may_break_at_space(before.class, after.class) { :may_break } else { none }
    :soft_hyphen => if may_follow_soft_hyphen(after) { :soft_hyphen } else { none }
    :nothing => if may_break_unmarked(before.class, after.class) { :may_break } else { none }
    :joiner => none
  }
}

// No line begins with closing punctuation, and a unit's sign stays with its number, as in "20 %".
fn may_break_at_space(before: Class, after: Class) -> Bool {
  after is not :closing | :wide_closing and not (before is :digit and after is :percent)
}

// A sign may follow one as a letter may, unless it's a unit's, or a Japanese mark that belongs to
// the character before it.
fn may_follow_soft_hyphen(after: Glyph) -> Bool {
  match after.class {
    :opening | :ideograph | :letter | :digit | :other => true
    :closing | :glue => after.role is :sign
    :wide_closing | :percent | :hyphen => false
  }
}

// With nothing to mark a break, there's only one after a hyphen that a letter follows, or in
// Chinese or Japanese.
fn may_break_unmarked(before: Class, after: Class) -> Bool {
  holds_on = before is :glue or after is :closing | :wide_closing | :glue | :percent | :hyphen
  is_after_hyphen = before is :hyphen and after is :letter
  is_east_asian = before is :ideograph | :wide_closing or after is :ideograph
  not holds_on and (is_after_hyphen or is_east_asian)
}

// A quote opens, as in "« Sport", unless it ends a word. So does the hyphen of "und -filter", and
// one that ties a Hebrew prefix to a foreign word.
fn opens(glyphs: [Glyph], at: Int) -> Bool {
  (glyph, next) = (glyphs[at], glyphs[at + 1])
  is_quote = glyph.role is :initial_quote and next.separator is :space
  is_prefix = glyph.class is :hyphen and next.separator is :nothing and next.class is :letter
  if not is_quote and not is_prefix { return false }
  if glyph.separator is :space { return true }

  behind = glyphs.get(at - 1) else return true
  if behind.role is :word_gap { return true }
  if is_quote {
    behind.class is :opening | :glue and behind.role is not :sign
  } else {
    behind.role is :hebrew and next.role is not :hebrew
  }
}

// A quote closes, as in "Sport »", unless it begins a word.
fn closes(glyphs: [Glyph], at: Int) -> Bool {
  if glyphs[at].role is not :final_quote { return false }
  next = glyphs.get(at + 1) else return true
  next.separator is :space
    or next.role is :word_gap
    or (next.class is :closing | :wide_closing | :glue and next.role is not :sign)
}
