// Where a line may break. This is a cautious part of Unicode's rules (UAX #14), since a break that
// the car wouldn't make could hide an overflow.
import unicode

pub type Ending = may_break | soft_hyphen | must_break

type Class =
  | opening       // a line can't end with it
  | closing       // a line can't begin with it
  | wide_closing  // the same, in Chinese or Japanese, where no space follows it
  | glue          // it holds on to both its neighbors
  | ideograph     // it needs no space to be parted from its neighbors
  | hyphen
  | soft_hyphen
  | zero_width_space
  | letter
  | other

const wide_closers =
  "、。，．：；！？・」』）】》〉ー々ゝゞヽヾぁぃぅぇぉっゃゅょゎゕゖァィゥェォッャュョヮヵヶ"

fn class_of(letter: Char) -> Class {
  match letter {
    '\u{ad}' => return :soft_hyphen
    '\u{200b}' => return :zero_width_space
    '-' | '\u{2010}' | '–' => return :hyphen
    '\u{a0}' | '\u{2007}' | '\u{2011}' | '\u{202f}' | '\u{200d}' | '\u{2060}' => return :glue
    '!' | '?' | ',' | '.' | ':' | ';' | '/' | '%' | '％' | '…' | '°' | '℃' | '؟' | '،' =>
      return :closing
    '¿' | '¡' => return :opening
    'a'..='z' | 'A'..='Z' => return :letter
    else => {}
  }

  if wide_closers.chars.has(letter) { return :wide_closing }
  match unicode.category(letter) {
    :open_punctuation => :opening
    :close_punctuation | :nonspacing_mark | :spacing_mark | :enclosing_mark => :closing
    :initial_punctuation | :final_punctuation => :glue  // Languages differ on which quote opens.
    _ if unicode.script(letter) is :han | :hiragana | :katakana => :ideograph
    else => if unicode.is_letter(letter) { :letter } else { :other }
  }
}

// Says whether a line may break between two characters, which may have spaces between them.
pub fn between(before: Char, has_space: Bool, after: Char) -> Ending? {
  rule(class_of(before), has_space, class_of(after))
}

table rule(before: Class, has_space: Bool, after: Class) -> Ending? {
  _                           | _    | :closing or :wide_closing or :soft_hyphen or :zero_width_space => none
  :opening                    | _    | _                => none
  _                           | true | _                => :may_break
  :zero_width_space           | _    | _                => :may_break
  :glue                       | _    | _                => none
  _                           | _    | :glue or :hyphen => none
  :soft_hyphen                | _    | _                => :soft_hyphen
  :hyphen                     | _    | :letter          => :may_break
  :ideograph or :wide_closing | _    | _                => :may_break
  _                           | _    | :ideograph       => :may_break
  _                           | _    | _                => none
}
