// A message as the pen meets it, in pixels. One word may take many steps, since it can be made of
// letters and of the ends of several values.
import ./wrap { Word }

pub type Step = ink(Size) | stop(Stop)

// A place where a line may end. It ends a word, and its fields are that word's.
pub data Stop { gap: Size = 0, hyphen: Size = 0, ends_line: Bool = false }

// The room that it takes in the middle of a line.
pub fn Step.width(self) -> Int {
  match self {
    :ink(width) => width
    :stop(stop) => stop.gap
  }
}

pub data Room { width: Size, lines: Size }

// The steps make the first `count` words, and then `rest` pixels of the next.
pub spec fn make(steps: [Step], words: [Word], count: Int, rest: Int) -> Bool {
  last = steps.last() else return count == 0 and rest == 0
  match last {
    :ink(width) => make(steps[..steps.size - 1], words, count, rest - width)
    :stop(stop) => rest == 0
      and 0 < count <= words.size
      and stop.is_end_of(words[count - 1])
      and make(steps[..steps.size - 1], words, count - 1, words[count - 1].width)
  }
}

spec fn Stop.is_end_of(self, word: Word) -> Bool {
  word.gap == @gap and word.hyphen == @hyphen and word.ends_line == @ends_line
}

pub fn words_of(steps: [Step]) -> List<Word> {
  var words = List<Word>(), width: Size = 0
  words.reserve(steps.size / 2)
  for step in steps {
    match step {
      :ink(more) => width += more
      :stop(stop) => {
        words.push(Word { width, gap: stop.gap, hyphen: stop.hyphen, ends_line: stop.ends_line })
        width = 0
      }
    }
  }

  words
}
