import ./blank
import ./source { SourceLine }

// Reads a blank's only value.
fn phrase_of(written: Str) -> Phrase? {
  blank.parse(SourceLine { number: 1, text: written }, written).phrases.first()
}

// Shows a break as |. The text around the value allows a break near its ends if `is_free`.
fn shown(written: Str, is_free: Bool = true) -> Text? {
  tokens = (try phrase_of(written)).tokens(_ => is_free)
  tokens
    .map(token => match token {
      :letters(letters) => copy letters
      :stop(gap, _) => "{gap}|"
    })
    .join("")
}

test "a value breaks at its spaces, but not at punctuation" {
  expect shown("Rear left   door") == "Rear |left   |door"
  expect shown("Stop ! Mode « Eco » 20 % on") == "Stop ! |Mode |« Eco » |20 % |on"
  expect shown("ab \u{200f} \u{2060}cd") == "ab  |cd"
}

test "nothing else in a value allows a break" {
  between = each("-", "\u{2009}", "\u{3000}", "\u{a0}", "警告")
  expect shown("ab{between}cd ef") == "ab{between}cd |ef" and shown("ab{between}cd") is none
  expect shown("ab{each("\u{200b}", "\u{ad}")}cd ef") == "abcd |ef"
}

test "the text around a value has a say only about a space that's one glyph from its end" {
  expect shown("a bc de f", is_free: false) == "a bc |de f"
  expect shown("a bc de f", is_free: true) == "a |bc |de |f"
}

test "the spaces around a value aren't part of it, even inside a direction mark" {
  expect shown(" \u{200f} ab \u{200f} ") is none
  expect phrase_of("\u{200f} \t« a \u{2060}") == phrase_of("« a\u{2060}")
}
