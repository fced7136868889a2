// Looks for values that make a message overflow. Where values can be broken, the widest needn't be
// the worst: in lines of five letters, "ab cd ef gh" takes two, and "a bcde f" takes three.
import ./steps { Room, Step }
import ./wrap { Line }

// A blank has its position among the message's blanks, and the steps for each of its values.
pub type Stretch = fixed(Step) | blank(Size, List<List<Step>>)

// A measured message. `counts` has the number of values of each blank.
pub data Draft { stretches: List<Stretch>, counts: List<Size> }

// `picks` says which value each blank has.
pub data Overflow { picks: List<Size>, lines: List<Line> }

// Returns none if every choice of values fits. Each blank's earlier values are tried first.
pub fn Draft.overflow(self, room: Room) -> Overflow? {
  var open = List<Size>()
  for blank, count in @counts {
    if count > 1 { open.push(blank) }
  }

  @search(List.filled(@counts.size, 0), open, room)
}

// Tries each value of the `open` blanks, and leaves the others as they're picked.
fn Draft.search(self, picks: [Size], open: [Size], room: Room) -> Overflow? {
  words = steps.words_of(@steps(picks))
  if wrap.overflow(words, room.width, room.lines) is some(lines) {
    return Overflow { picks, lines }
  }

  blank = try open.first()
  var next = copy picks
  for pick in 0..@counts[blank] {
    next[blank] = pick
    if @search(next, open[1..], room) is some(found) { return found }
  }

  none
}

fn Draft.steps(self, picks: [Size]) -> List<Step> {
  var all = List<Step>()
  for stretch in @stretches {
    match stretch {
      :fixed(step) => all.push(step)
      :blank(blank, values) => all.extend(values[picks[blank]])
    }
  }

  all
}
