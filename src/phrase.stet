// A blank's value that has ordinary spaces in it, which are the only places where it may be broken.
import ./breaks { Ending, Outline, Separator, reach }
import ./invisible

// Letters that stay together, or a place where a line may end, with the spaces that are there.
pub type Token = letters(Text) | stop(Text, Ending)

// `outline` is how the rules for breaks would see the value if it were typed into a message.
pub data Phrase { outline: Outline, words: List<Word> }

// `gap` is the spaces after the word, and `end` is the number of glyphs before them.
pub data Word { letters: Text, gap: Text, end: Int }

// `typed` is trimmed, but still has its invisible characters. Returns none if it's a single word.
pub fn Phrase.of(typed: Str) -> Phrase? {
  if not typed.has(' ') { return none }

  var words = List<Word>(), word = Word { letters: "", gap: "", end: 0 }
  for letter in invisible.strip(typed).chars {
    if letter == ' ' {
      word.gap.push(' ')
      continue
    }

    if not word.gap.is_empty() {
      words.push(replace(edit word, Word { letters: "", gap: "", end: word.end }))
    }

    word.letters.push_char(letter)
    word.end += 1
  }

  words.push(word)
  Phrase { outline: Outline.of(typed), words }
}

// A space that's near an end of the value depends on the text beyond it. So `may_break_before` is
// asked about those, with the position of the glyph after the space.
pub fn Phrase.tokens(self, may_break_before: fn(Int) -> Bool) -> List<Token> {
  var tokens = List<Token>()
  tokens.reserve(2 * @words.size)
  glyphs = @outline.glyphs
  for word in @words {
    tokens.push(:letters(word.letters))
    if word.gap.is_empty() { continue }

    may_break = if reach <= word.end <= glyphs.size - reach {
      breaks.ending_before(glyphs, word.end) is not none
    } else {
      may_break_before(word.end)
    }

    tokens.push(if may_break { :stop(word.gap, :may_break) } else { :letters(word.gap) })
  }

  tokens
}
