// Looks for values that make a message overflow. Where values can be broken, the widest needn't be
// the worst: in lines of five letters, "ab cd ef gh" takes two, and "a bcde f" takes three.
import ./pen { Pen }
import ./steps { Room, Step }
import ./wrap { Line }

// A blank has its position among the message's blanks, and the steps for each of its values.
pub type Stretch = fixed(Step) | blank(Size, List<List<Step>>)

// A measured message. `counts` has the number of values of each blank.
pub data Draft { stretches: List<Stretch>, counts: List<Size> }

// `picks` says which value each blank has.
pub data Overflow { picks: List<Size>, lines: List<Line> }

// Returns none if every choice of values fits. Wider values are tried first.
pub fn Draft.overflow(self, room: Room) -> Overflow? {
  open = @open_blanks()
  var picks = List.filled(@counts.size, Size(0))
  for blank in open { picks[blank] = @widest_first(blank)[0] }

  @search(picks, open, room)
}

// The positions of a blank's values. A tie goes to the earlier one.
fn Draft.widest_first(self, blank: Size) -> List<Size> {
  picks = List.filled_by(@counts[blank], pick => Size(pick))
  some(:blank(_, values)) = @stretches.first_where(each => each.shows(blank)) else return picks
  picks.sorted_by(pick => -values[pick].sum(step => step.width()))
}

fn Stretch.shows(self, blank: Size) -> Bool { self is :blank(each, _) and each == blank }

// The blanks that have a choice of values. Those that are shown more than once come first, since
// `surely_fits` may be too cautious until they're picked.
fn Draft.open_blanks(self) -> List<Size> {
  var repeated = List<Size>(), others = List<Size>()
  for blank, count in @counts {
    if count <= 1 { continue }
    uses = @stretches.count(each => each.shows(blank))
    if uses > 1 { repeated.push(blank) } else { others.push(blank) }
  }

  repeated + others
}

// Tries each value of the `open` blanks, and leaves the others as they're picked.
fn Draft.search(self, picks: [Size], open: [Size], room: Room) -> Overflow? {
  if not open.is_empty() and @surely_fits(picks, open, room) { return none }

  words = steps.words_of(@steps(picks))
  if wrap.overflow(words, room.width, room.lines) is some(lines) {
    return Overflow { picks, lines }
  }

  blank = try open.first()
  var next = copy picks
  for pick in @widest_first(blank) {
    next[blank] = pick
    if @search(next, open[1..], room) is some(found) { return found }
  }

  none
}

// Wraps every choice for the `open` blanks in one pass, where trying each would multiply their
// counts. It lets a blank have a different value each time that it's shown.
fn Draft.surely_fits(self, picks: [Size], open: [Size], room: Room) -> Bool {
  var pens: List<Pen> = [Pen(room)]
  for stretch in @stretches {
    match stretch {
      :fixed(step) => for edit each in pens { each = each.after(step, room) else return false }
      :blank(blank, values) => {
        tried = if open.has(blank) { values[..] } else { values[picks[blank]..picks[blank] + 1] }
        pens = pen.farthest(pens, tried, room) else return false
      }
    }
  }

  true
}

fn Draft.steps(self, picks: [Size]) -> List<Step> {
  var all = List<Step>()
  all.reserve(@stretches.size)
  for stretch in @stretches {
    match stretch {
      :fixed(step) => all.push(step)
      :blank(blank, values) => all.extend(values[picks[blank]])
    }
  }

  all
}
