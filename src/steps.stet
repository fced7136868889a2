// A message as the pen meets it, in pixels. One word may take many steps, since it can be made of
// letters and of the ends of several values.
import ./wrap { Word }

pub type Step = ink(Size) | stop(Stop)

// A place where a line may end. It ends a word, and its fields are that word's.
pub data Stop { gap: Size = 0, hyphen: Size = 0, ends_line: Bool = false }

pub data Room { width: Size, lines: Size }

pub fn words_of(steps: [Step]) -> List<Word> {
  var words = List<Word>(), width: Size = 0
  for step in steps {
    match step {
      :ink(more) => width += more
      :stop(stop) => {
        words.push(Word { width, gap: stop.gap, hyphen: stop.hyphen, ends_line: stop.ends_line })
        width = 0
      }
    }
  }

  words
}
