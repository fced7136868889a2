// A break that's near enough to a blank for its values to have a say.
import ./breaks { Ending, Glyph, Outline, Separator, reach }

// One of a message's glyphs, with the name of the blank that it stands in for, if it does.
pub data Cell { glyph: Glyph, blank: Text? = none }

// The break comes before `cells[at]`, and the line is measured with this `ending`.
pub type Seam { cells: List<Cell>, at: Int, ending: Ending }

pub Seam is Equal

// Keeps just the cells that the break depends on.
pub fn Seam.new(cells: [Cell], at: Int, ending: Ending) -> Seam {
  start = max(at - reach, 0)
  Seam { cells: cells[start..min(at + reach, cells.size)], at: at - start, ending }
}

// The nearest is the one to fill first, since a long value puts the next out of reach.
pub fn Seam.nearest_blank(self) -> Text? {
  for distance in 0..reach {
    if @cells.get(@at - 1 - distance)?.blank is some(name) { return name }
    if @cells.get(@at + distance)?.blank is some(name) { return name }
  }

  none
}

// Types a value in, wherever the seam has that blank. If the break comes just before the blank, it
// can be moved `into` the value, by that many glyphs.
pub fn Seam.filled(self, blank: Str, value: Outline, into: Int = 0) -> Seam {
  var cells = List<Cell>(), at = @at, trailing = Separator.nothing
  for index, cell in @cells {
    if index == @at { at = cells.size + into }
    glyph = cell.glyph.after(trailing)
    if cell.blank == blank {
      cells.push(Cell { glyph: value.glyphs[0].after(glyph.separator) })
      for later in value.glyphs[1..] { cells.push(Cell { glyph: later }) }
      trailing = value.trailing
    } else {
      cells.push(Cell { ..cell, glyph })
      trailing = :nothing
    }
  }

  Seam(cells, at, @ending)
}

// Once its blanks are filled, says whether the break is allowed, and needs no unmeasured hyphen.
pub fn Seam.may_break(self) -> Bool {
  typed = breaks.ending_before(@cells.map(cell => cell.glyph), @at) else return false
  typed is :may_break or typed == @ending
}
