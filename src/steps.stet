// A message as the pen meets it, in pixels. One word may take many steps, since it can be made of
// letters and of the ends of several values.
import ./wrap { Line, Word }

pub type Step = ink(Size) | stop(Stop)

// A place where a line may end. It ends a word, and its fields are that word's.
pub data Stop { gap: Size = 0, hyphen: Size = 0, ends_line: Bool = false }

// The room that it takes in the middle of a line.
pub fn Step.width(self) -> Int {
  match self {
    :ink(width) => width
    :stop(stop) => stop.gap
  }
}

pub data Room { width: Size, lines: Size }

// The steps make these words, and then `rest` pixels of the next.
pub spec fn make(steps: [Step], words: [Word], rest: Int) -> Bool {
  last = steps.last() else return words.size == 0 and rest == 0
  match last {
    :ink(width) => make(steps[..steps.size - 1], words, rest - width)
    :stop(stop) => rest == 0
      and words.last() is some(word)
      and stop.is_end_of(word)
      and make(steps[..steps.size - 1], words[..words.size - 1], word.width)
  }
}

pub spec fn Stop.is_end_of(self, word: Word) -> Bool {
  word.gap == @gap and word.hyphen == @hyphen and word.ends_line == @ends_line
}

pub fn words_of(steps: [Step]) -> List<Word> {
  claim make(steps, result, 0)

  var words = List<Word>(), width: Size = 0
  words.reserve(steps.size / 2)
  for at, step in steps {
    invariant make(steps[..at], words, width)

    match step {
      :ink(more) => width += more
      :stop(stop) => {
        words.push(Word { width, gap: stop.gap, hyphen: stop.hyphen, ends_line: stop.ends_line })
        width = 0
      }
    }
  }

  if width > 0 { panic("a message ends with a stop") }
  words
}

// The two have the same stops, and no ink is wider in the first.
pub spec fn is_narrower(narrow: [Step], wide: [Step]) -> Bool {
  narrow.size == wide.size and every at in 0..wide.size { narrow[at].is_within(wide[at]) }
}

pub spec fn Step.is_within(self, other: Step) -> Bool {
  self == other or (self is :ink(width) and other is :ink(more) and width <= more)
}

pub spec fn Room.holds(self, words: [Word]) -> Bool {
  any lines: List<Line> { wrap.fits_as(words, lines, @width, @lines) }
}

// These steps can be wrapped in the room, and so can any narrower ones.
pub spec fn Room.is_enough_for(self, steps: [Step]) -> Bool {
  opaque
  every narrow: List<Step> {
    every words: List<Word> {
      if is_narrower(narrow, steps) and make(narrow, words, 0) { @holds(words) }
    }
  }
}

// These steps can't be wrapped in the room.
pub spec fn Room.is_too_small_for(self, steps: [Step]) -> Bool {
  opaque
  any same: List<Step> {
    same == steps and any words: List<Word> { make(same, words, 0) and not @holds(words) }
  }
}

// Returns the wrapped lines if the steps overflow, and none if they fit.
pub fn overflow(steps: [Step], room: Room) -> List<Line>? {
  claim if result is none { room.is_enough_for(steps) } else { room.is_too_small_for(steps) }

  words = words_of(steps)
  lines = wrap.overflow(words, room.width, room.lines) else {
    proof narrower_steps_fit(steps, words, wrap.wrap(words, room.width), room)
    return none
  }

  lines
}

proof fn narrower_steps_fit(steps: [Step], wide: [Word], lines: List<Line>, room: Room) {
  require make(steps, wide, 0), wrap.fits_as(wide, lines, room.width, room.lines)
  claim room.is_enough_for(steps)

  prove every narrow: List<Step> {
    every words: List<Word> {
      if is_narrower(narrow, steps) and make(narrow, words, 0) { room.holds(words) }
    }
  } by {
    if is_narrower(narrow, steps) and make(narrow, words, 0) {
      // Narrower steps make narrower words, which fit on the very same lines.
      makes_narrower_words(narrow, words, 0, steps, wide, 0)
      wrap.narrower_words_fit(wide, words, lines, room.width, room.lines)
    }
  }
}

proof fn makes_narrower_words(
  narrow: [Step],
  words: [Word],
  rest: Int,
  steps: [Step],
  wide: [Word],
  wide_rest: Int,
) {
  require is_narrower(narrow, steps), make(narrow, words, rest), make(steps, wide, wide_rest)
  claim wrap.is_narrower(words, wide) and rest <= wide_rest

  if steps.size == 0 { return }
  at = steps.size - 1
  if narrow[at] is :ink(width) and steps[at] is :ink(more) {
    makes_narrower_words(narrow[..at], words, rest - width, steps[..at], wide, wide_rest - more)
  } else {
    (last, wide_last) = (words.size - 1, wide.size - 1)
    makes_narrower_words(
      narrow[..at],
      words[..last],
      words[last].width,
      steps[..at],
      wide[..wide_last],
      wide[wide_last].width,
    )
  }
}
