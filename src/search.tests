import ./steps { Stop }

const space = Step.stop(Stop { gap: 1 })
const end = Stretch.fixed(:stop(Stop { ends_line: true }))

// Every letter and space is one pixel wide.
fn blank_of(blank: Size, values: [Str]) -> Stretch {
  :blank(blank, values.map(value => {
    value.split(' ').list().flat_map(word => [space, Step.ink(word.size)])[1..]
  }))
}

fn picks_that_overflow(draft: Draft, width: Size, lines: Size) -> List<Size>? {
  draft.overflow(Room { width, lines })?.picks
}

test "a narrower value may overflow where the widest fits" {
  draft = Draft { stretches: [blank_of(0, ["ab cd ef gh", "a bcde f"]), end], counts: [2] }
  expect picks_that_overflow(draft, 5, 3) is none
  expect picks_that_overflow(draft, 5, 2) == [1]
  expect picks_that_overflow(draft, 5, 1) == [0]
}

test "the ends of two values make one word, unless they belong to the same blank" {
  values = ["aaa b", "a bbb"]
  two = Draft { stretches: [blank_of(0, values), blank_of(1, values), end], counts: [2, 2] }
  expect picks_that_overflow(two, 6, 9) is none and picks_that_overflow(two, 5, 9) == [1, 0]

  same = Draft { stretches: [blank_of(0, values), blank_of(0, values), end], counts: [2] }
  expect picks_that_overflow(same, 4, 9) is none and picks_that_overflow(same, 3, 9) == [0]
}

test "a soft hyphen that's too wide doesn't make text overflow if no line ends there" {
  hyphen = Stretch.fixed(:stop(Stop { hyphen: 9 }))
  stretches = [blank_of(0, ["a b", "cc"]), hyphen, Stretch.fixed(:ink(1)), end]
  expect picks_that_overflow(Draft { stretches, counts: [2] }, 4, 1) is none
}

// Lines of five letters hold these in two lines and in three.
const uneven: List<Str> = ["ab cd ef gh", "a bcde f"]

test "sixty blanks take no time, even if just one choice overflows" {
  stretches = List.filled_by(60, at => at).flat_map(at => [blank_of(at, uneven), end])
  draft = Draft { stretches, counts: List.filled(60, 2) }
  expect picks_that_overflow(draft, 5, 180) is none
  expect picks_that_overflow(draft, 5, 179) == List.filled(60, Size(1))
}

test "sixty blanks take no time if a later one only fits because it has the same value twice" {
  twice = blank_of(60, ["aaa b", "a bbb"])
  stretches = List.filled_by(60, at => at).flat_map(at => [blank_of(at, uneven), end])
  draft = Draft { stretches: stretches + [twice, twice, end], counts: List.filled(61, 2) }
  expect picks_that_overflow(draft, 5, 999) is none
}

type Pixels = Int where 0 <= it <= 4
type SmallStep = ink(Pixels) | space | hyphen(Pixels) | new_line

fn SmallStep.step(self) -> Step {
  match self {
    :ink(width) => :ink(width)
    :space => space
    :hyphen(hyphen) => :stop(Stop { hyphen })
    :new_line => :stop(Stop { ends_line: true })
  }
}

type SmallValue = List<SmallStep> where it.size <= 4
type SmallBlank = List<SmallValue> where 1 <= it.size <= 3
type BlankIndex = Int where 0 <= it < 3
type SmallStretch = fixed(SmallStep) | blank(BlankIndex)
type SmallText = List<SmallStretch> where it.size <= 8

test "the search agrees with wrapping every choice, in every box" (
  text: SmallText,
  blanks: [SmallBlank; 3],
) {
  stretches: List<Stretch> = text.map(stretch => match stretch {
    :fixed(step) => :fixed(step.step())
    :blank(at) => :blank(at, blanks[at].map(value => value.map(step => step.step())))
  })

  draft = Draft { stretches: stretches + [end], counts: blanks.map(values => values.size) }
  var choices = List<List<Size>>()
  for a in 0..blanks[0].size {
    for b in 0..blanks[1].size {
      for c in 0..blanks[2].size { choices.push([a, b, c]) }
    }
  }

  widest: List<Size> = List.filled_by(3, at => {
    if not text.has(:blank(at)) { return Size(0) }
    blanks[at].find_max_by(value => value.sum(step => step.step().width())) else panic("a value")
  })

  for width in 0..14 {
    for lines in 0..6 {
      too_big = choices.filter(picks => {
        wrap.overflow(steps.words_of(draft.steps(picks)), width, lines) is not none
      })

      found = picks_that_overflow(draft, width, lines)
      expect if found is some(picks) { too_big.has(picks) } else { too_big.is_empty() }
      expect (found == widest) == too_big.has(widest)
    }
  }
}
