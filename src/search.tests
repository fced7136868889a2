import ./steps { Stop }

const space = Step.stop(Stop { gap: 1 })
const end = Stretch.fixed(:stop(Stop { ends_line: true }))

// Every letter and space is one pixel wide.
fn blank_of(blank: Size, values: [Str]) -> Stretch {
  :blank(blank, values.map(value => {
    value.split(' ').list().flat_map(word => [space, Step.ink(word.size)])[1..]
  }))
}

fn picks_that_overflow(draft: Draft, width: Size, lines: Size) -> List<Size>? {
  draft.overflow(Room { width, lines })?.picks
}

test "a narrower value may overflow where the widest fits" {
  draft = Draft { stretches: [blank_of(0, ["ab cd ef gh", "a bcde f"]), end], counts: [2] }
  expect picks_that_overflow(draft, 5, 3) is none
  expect picks_that_overflow(draft, 5, 2) == [1]
  expect picks_that_overflow(draft, 5, 1) == [0]
}

test "the ends of two values make one word, unless they belong to the same blank" {
  values = ["aaa b", "a bbb"]
  two = Draft { stretches: [blank_of(0, values), blank_of(1, values), end], counts: [2, 2] }
  expect picks_that_overflow(two, 6, 9) is none and picks_that_overflow(two, 5, 9) == [1, 0]

  same = Draft { stretches: [blank_of(0, values), blank_of(0, values), end], counts: [2] }
  expect picks_that_overflow(same, 4, 9) is none and picks_that_overflow(same, 3, 9) == [0]
}
