// Characters that are never drawn, such as direction marks and zero-width spaces.
import unicode

pub fn strip(text: Str) -> Text {
  var kept = ""
  for letter in text.chars {
    if not unicode.is_default_ignorable(letter) { kept.push_char(letter) }
  }

  kept
}

// Trims the spaces around a text, even those that are inside an invisible character. Those
// characters stay, since one such as a joiner can still forbid a break.
pub fn trim_spaces(text: Str) -> Text {
  (start, rest) = unicode.split_prefix_where(text, is_margin)
  (middle, end) = unicode.split_suffix_where(rest, is_margin)
  without_spaces(start) + middle + without_spaces(end)
}

fn is_margin(letter: Char) -> Bool { is_space(letter) or unicode.is_default_ignorable(letter) }

// A no-break, wide or thin space isn't one, since it's drawn.
fn is_space(letter: Char) -> Bool { letter is ' ' | '\t' | '\n' | '\u{c}' | '\r' }

fn without_spaces(text: Str) -> Text {
  var kept = ""
  for letter in text.chars {
    if not is_space(letter) { kept.push_char(letter) }
  }

  kept
}
