// Wraps text one step at a time, and keeps only what matters to the text that follows. That lets
// many choices of values be wrapped at once, since only the pens that got farthest need to go on.
part proofs/pen

import ./steps { Room, Step }
import ./wrap { Line, Word }

type Offset = Int where 0 <= it <= 1 << 57

// The whole words so far take `lines` lines, and the next would `start` there on the last of them.
// `word` is the width of that word so far.
pub data Pen { lines: Size, start: Offset, word: Size }

// It starts past the edge, so that the first word begins a line.
pub fn Pen.new(room: Room) -> Pen { Pen { lines: 0, start: room.width + 1, word: 0 } }

// Returns none if it runs out of room. Unlike wrap.stet it can't look ahead, so it keeps room for
// every soft hyphen. Text may therefore fit though the pen runs out, but never the other way round.
pub fn Pen.after(self, step: Step, room: Room) -> Pen? {
  match step {
    :ink(width) => if @word + width <= room.width {
      Pen { ..self, word: @word + width }
    } else {
      none
    }
    :stop(stop) => {
      is_moved = @start + @word + stop.hyphen > room.width
      (lines, start) = if is_moved { (@lines + 1, 0) } else { (Int(@lines), Int(@start)) }
      if lines > room.lines or @word + stop.hyphen > room.width { return none }

      next = if stop.ends_line { room.width + 1 } else { start + @word + stop.gap }
      Pen { lines, start: next, word: 0 }
    }
  }
}

// Whatever has room after the other pen has room after this one.
pub fn Pen.is_behind(self, other: Pen) -> Bool {
  is_earlier =
    @lines < other.lines or (@lines == other.lines and @start + @word <= other.start + other.word)
  is_earlier and @word <= other.word
}

// Where the pen is after these steps.
pub spec fn Pen.moved(self, steps: [Step], room: Room) -> Pen? {
  last = steps.last() else return self
  (try @moved(steps[..steps.size - 1], room)).after(last, room)
}

// The pen hasn't run out of room, and is behind one of these.
pub spec fn lead(pens: [Pen], pen: Pen?) -> Bool {
  pen is some(found) and any each in pens { found.is_behind(each) }
}

pub spec fn still_lead(later: [Pen], pens: [Pen], steps: [Step], room: Room) -> Bool {
  every pen in pens { lead(later, pen.moved(steps, room)) }
}

// Returns false if a pen runs out of room.
pub fn move_all(edit pens: List<Pen>, step: Step, room: Room) -> Bool {
  claim if result { still_lead(pens, old pens, [step], room) }

  for at in 0..pens.size { pens[at] = pens[at].after(step, room) else return false }

  true
}

// Moves each pen over each value, and keeps those that aren't behind another. Returns none if any
// runs out of room.
pub fn farthest(pens: [Pen], values: [List<Step>], room: Room) -> List<Pen>? {
  claim if result is some(kept) {
    every value in values { still_lead(kept, pens, value, room) }
  }

  var kept = List<Pen>()
  for at, value in values {
    // The pens that are kept lead wherever the values so far could have taken any of them.
    invariant every done in values[..at] { still_lead(kept, pens, done, room) }

    spec earlier = kept
    for pen in pens {
      invariant every each: Pen? {
        if lead(earlier, each) { lead(kept, each) }
      }

      keep(edit kept, try pen.after_all(value, room))
    }
  }

  kept
}

fn Pen.after_all(self, steps: [Step], room: Room) -> Pen? {
  claim result is none or result == @moved(steps, room)

  var pen = self
  for step in steps { pen = try pen.after(step, room) }

  pen
}

fn keep(edit pens: List<Pen>, pen: Pen) {
  claim lead(pens, pen)
  claim every each: Pen? {
    if lead(old pens, each) { lead(pens, each) }
  }

  if pens.any(other => pen.is_behind(other)) { return }
  pens.retain(other => not other.is_behind(pen))
  pens.push(pen)
}
