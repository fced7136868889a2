// Lemmas that lead from a pen that has room to a wrapping that fits.
part of pen

proof fn stays_behind(pen: Pen, narrow: [Step], other: Pen, wide: [Step], room: Room) {
  require pen.is_behind(other), steps.is_narrower(narrow, wide)
  claim if other.moved(wide, room) is some(far) {
    pen.moved(narrow, room) is some(near) and near.is_behind(far)
  }

  if wide.size > 0 {
    at = wide.size - 1
    stays_behind(pen, narrow[..at], other, wide[..at], room)
  }
}

proof fn moves_in_two(pen: Pen, first: [Step], second: [Step], room: Room) {
  claim if pen.moved(first, room) is some(between) {
    pen.moved(first + second, room) == between.moved(second, room)
  }

  if second.size > 0 { moves_in_two(pen, first, second[..second.size - 1], room) }
}

// A pen that was left out, for being behind another, stays behind those that go on.
pub proof fn keep_leading(pens: [Pen], later: [Pen], first: [Step], second: [Step], room: Room) {
  require lead(pens, Pen(room).moved(first, room)), still_lead(later, pens, second, room)
  claim lead(later, Pen(room).moved(first + second, room))

  moves_in_two(Pen(room), first, second, room)
  if Pen(room).moved(first, room) is some(pen)
      and pens.first_where(each => pen.is_behind(each)) is some(leader) {
    stays_behind(pen, second, leader, second, room)
  }
}

// The lines that a pen puts the first `count` words on.
spec fn lines_of(words: List<Word>, count: Int, room: Room) -> [Line] {
  if not (0 < count <= words.size) { return [] }
  lines = lines_of(words, count - 1, room)
  if lines.last() is some(line) and wrap.fits_on_line(words, line.start, count, room.width) {
    lines[..lines.size - 1] + [Line { ..line, end: count }]
  } else {
    lines + [Line { start: count - 1, end: count, width: 0 }]
  }
}

// The lines hold the first `count` words in the room, and the pen is at their end.
spec fn Pen.is_after(self, words: [Word], count: Int, lines: [Line], room: Room) -> Bool {
  lines.size == @lines
    and lines.size <= min(room.lines, count)
    and (every line in lines { wrap.fits_on_line(words, line.start, line.end, room.width) })
    and (every at in 0..lines.size { lines[at].start == wrap.reached(lines, at) })
    and wrap.reached(lines, lines.size) == count
    and @start
      == if lines.last() is some(line)
          and 0 < count <= words.size
          and not words[count - 1].ends_line {
            wrap.advance(words, line.start, count)
          } else {
            room.width + 1
          }
}

proof fn draws_lines(taken: [Step], words: List<Word>, count: Int, rest: Int, room: Room) {
  require 0 <= count <= words.size, steps.make(taken, words[..count], rest)
  claim if Pen(room).moved(taken, room) is some(pen) {
    pen.word == rest and pen.is_after(words, count, lines_of(words, count, room), room)
  }

  last = taken.last() else return
  earlier = taken[..taken.size - 1]
  match last {
    :ink(width) => draws_lines(earlier, words, count, rest - width, room)
    :stop(_) => draws_lines(earlier, words, count - 1, words[count - 1].width, room)
  }
}

// If a pen has room for the steps, they can be wrapped.
pub proof fn has_room(wide: [Step], room: Room) {
  require Pen(room).moved(wide, room) is not none
  claim room.is_enough_for(wide)

  prove every narrow: List<Step> {
    every words: List<Word> {
      if steps.is_narrower(narrow, wide) and steps.make(narrow, words, 0) { room.holds(words) }
    }
  } by {
    if steps.is_narrower(narrow, wide) and steps.make(narrow, words, 0) {
      stays_behind(Pen(room), narrow, Pen(room), wide, room)
      draws_lines(narrow, words, words.size, 0, room)
    }
  }
}
