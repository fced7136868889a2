// Looks for values that make a message overflow. Where values can be broken, the widest needn't be
// the worst: in lines of five letters, "ab cd ef gh" takes two, and "a bcde f" takes three.
import ./pen { Pen }
import ./steps { Room, Step }
import ./wrap { Line }

// A blank has its position among the message's blanks, and the steps for each of its values.
pub type Stretch = fixed(Step) | blank(Size, List<List<Step>>)

// A measured message. `counts` has the number of values of each blank.
pub data Draft { stretches: List<Stretch>, counts: List<Size> }

// `picks` says which value each blank has.
pub data Overflow { picks: List<Size>, lines: List<Line> }

// Every blank has values, and as many wherever it's shown.
pub spec fn Draft.is_complete(self) -> Bool {
  (every count in @counts { count > 0 }) and every stretch in @stretches {
    if stretch is :blank(blank, values) { blank < @counts.size and values.size == @counts[blank] }
  }
}

pub spec fn Draft.allows(self, picks: [Size]) -> Bool {
  picks.size == @counts.size and every blank, count in @counts { picks[blank] < count }
}

// The steps that the stretches take with these values.
pub spec fn chosen(stretches: [Stretch], picks: [Size]) -> [Step] {
  last = stretches.last() else return []
  chosen(stretches[..stretches.size - 1], picks) + last.picked(picks)
}

pub spec fn Stretch.picked(self, picks: [Size]) -> [Step] {
  match self {
    :fixed(step) => [step]
    :blank(blank, values) => if blank < picks.size and picks[blank] < values.size {
      values[picks[blank]]
    } else {
      []
    }
  }
}

// The other choice is allowed, and differs from `picks` only in the `open` blanks.
spec fn Draft.leaves_open(self, picks: [Size], open: [Size], other: [Size]) -> Bool {
  @allows(other)
    and picks.size == other.size
    and every blank in 0..picks.size { open.has(blank) or other[blank] == picks[blank] }
}

spec fn Draft.all_fit(self, picks: [Size], open: [Size], room: Room) -> Bool {
  every other: List<Size> {
    if @leaves_open(picks, open, other) { room.is_enough_for(chosen(@stretches, other)) }
  }
}

// Returns none if every choice of values fits. Wider values are tried first.
pub fn Draft.overflow(self, room: Room) -> Overflow? {
  proved require @is_complete()
  claim match result {
    some(found) => @allows(found.picks) and room.is_too_small_for(chosen(@stretches, found.picks))
    none => every picks: List<Size> {
      if @allows(picks) { room.is_enough_for(chosen(@stretches, picks)) }
    }
  }

  open = @open_blanks()
  var picks = List.filled(@counts.size, Size(0))
  for blank in open { picks[blank] = @widest_first(blank)[0] }

  @search(picks, open, room)
}

// The positions of a blank's values. A tie goes to the earlier one.
fn Draft.widest_first(self, blank: Size) -> List<Size> {
  claim every pick: Size {
    result.has(pick) == (blank < @counts.size and pick < @counts[blank])
  }

  picks = List.filled_by(@counts[blank], pick => Size(pick))
  some(:blank(_, values)) = @stretches.first_where(each => each.shows(blank)) else return picks
  picks.sorted_by(pick => -values[pick].sum(step => step.width()))
}

fn Stretch.shows(self, blank: Size) -> Bool { self is :blank(each, _) and each == blank }

// The blanks that have a choice of values. Those that are shown more than once come first, since
// `surely_fits` may be too cautious until they're picked.
fn Draft.open_blanks(self) -> List<Size> {
  claim every blank, count in @counts { count <= 1 or result.has(blank) }

  var repeated = List<Size>(), others = List<Size>()
  for blank, count in @counts {
    if count <= 1 { continue }
    uses = @stretches.count(each => each.shows(blank))
    if uses > 1 { repeated.push(blank) } else { others.push(blank) }
  }

  repeated + others
}

// Tries each value of the `open` blanks, and leaves the others as they're picked.
fn Draft.search(self, picks: [Size], open: [Size], room: Room) -> Overflow? {
  proved require @is_complete(), @allows(picks)
  claim match result {
    some(found) => @allows(found.picks) and room.is_too_small_for(chosen(@stretches, found.picks))
    none => @all_fit(picks, open, room)
  }

  if not open.is_empty() and @surely_fits(picks, open, room) { return none }
  if steps.overflow(@steps(picks), room) is some(lines) { return Overflow { picks, lines } }

  blank = open.first() else {
    prove every other: List<Size> {
      if @leaves_open(picks, open, other) { other == picks }
    }

    return none
  }

  order = @widest_first(blank)
  for at, pick in order {
    invariant every other: List<Size> {
      if @leaves_open(picks, open, other) and order[..at].has(other[blank]) {
        room.is_enough_for(chosen(@stretches, other))
      }
    }

    var next = copy picks
    next[blank] = pick
    if @search(next, open[1..], room) is some(found) { return found }
  }

  none
}

// Wraps every choice for the `open` blanks in one pass, where trying each would multiply their
// counts. It lets a blank have a different value each time that it's shown.
fn Draft.surely_fits(self, picks: [Size], open: [Size], room: Room) -> Bool {
  proved require @is_complete(), @allows(picks)
  claim if result { @all_fit(picks, open, room) }

  var pens: List<Pen> = [Pen(room)]
  for at, stretch in @stretches {
    invariant every other: List<Size> {
      if @leaves_open(picks, open, other) {
        pen.lead(pens, Pen(room).moved(chosen(@stretches[..at], other), room))
      }
    }

    spec earlier = pens
    match stretch {
      :fixed(step) => if not pen.move_all(edit pens, step, room) { return false }
      :blank(blank, values) => {
        tried = if open.has(blank) { values[..] } else { values[picks[blank]..picks[blank] + 1] }
        pens = pen.farthest(pens, tried, room) else return false
      }
    }

    prove every other: List<Size> {
      if @leaves_open(picks, open, other) {
        pen.lead(pens, Pen(room).moved(chosen(@stretches[..at + 1], other), room))
      }
    } by {
      pen.keep_leading(earlier, pens, chosen(@stretches[..at], other), stretch.picked(other), room)
    }
  }

  prove every other: List<Size> {
    if @leaves_open(picks, open, other) { room.is_enough_for(chosen(@stretches, other)) }
  } by {
    pen.has_room(chosen(@stretches, other), room)
  }

  true
}

fn Draft.steps(self, picks: [Size]) -> List<Step> {
  claim result == chosen(@stretches, picks)

  var all = List<Step>()
  all.reserve(@stretches.size)
  for stretch in @stretches {
    match stretch {
      :fixed(step) => all.push(step)
      :blank(blank, values) => all.extend(values[picks[blank]])
    }
  }

  all
}
