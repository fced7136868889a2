// What each fault means, in terms of the text that's drawn and the fonts' own widths.
part of fit

pub spec fn lists(problems: [Problem], fault: Fault) -> Bool {
  any problem in problems { problem.fault == fault }
}

// `font` is none if the chosen font has no file.
pub spec fn is_at_fault(wording: Wording, box: TextBox, font: FontStack?, fault: Fault) -> Bool {
  opaque
  match fault {
    :no_text => wording is :no_text
    :undefined_blank(name) => wording is :undefined_blanks(names) and names.has(name)
    :no_font => wording is :found(template) and template.lacks_font(font)
    :missing_letter(letter) => wording is :found(template)
      and font is some(face)
      and not template.lacks_font(font)
      and template.may_draw(letter)
      and not face.has(letter)
    :overflow => wording is :found(template)
      and font is some(face)
      and not template.lacks_font(font)
      and not template.always_fits(face, box)
  }
}

// The chosen font has no file, or a letter would have to come from one that has none.
pub spec fn Template.lacks_font(self, font: FontStack?) -> Bool {
  face = font else return true
  face.absent is not none and any letter: Char { @may_draw(letter) and not face.has(letter) }
}

pub spec fn Template.always_fits(self, font: FontStack, box: TextBox) -> Bool {
  every values: List<Text> {
    if @allows(values) { @fits(values, font, box) }
  }
}

// `values` has an allowed value for each blank.
pub spec fn Template.allows(self, values: [Text]) -> Bool {
  values.size == @blanks.size and every at, blank in @blanks { blank.allows(values[at]) }
}

// With these values, there's a way to wrap the message inside the box.
pub spec fn Template.fits(self, values: [Text], font: FontStack, box: TextBox) -> Bool {
  every words: List<wrap.Word> {
    if @measures(values, font, words) { can_wrap(words, @line_height(font), box) }
  }
}

// All the lines have one height, whatever the values.
pub spec fn Template.line_height(self, font: FontStack) -> Int { font.line_height(@letters()) }

spec fn can_wrap(words: [wrap.Word], line_height: Int, box: TextBox) -> Bool {
  any lines: List<Line> {
    wrap.fits_as(words, lines, box.width, lines.size) and lines.size * line_height <= box.height
  }
}

// `words` has the size of each of the message's words.
spec fn Template.measures(self, values: [Text], font: FontStack, words: [wrap.Word]) -> Bool {
  words.size == @settled().words.size
    and every at, word in @settled().words { @is_size_of(word, values, font, words[at]) }
}

spec fn Template.is_size_of(
  self,
  word: message.Word,
  values: [Text],
  font: FontStack,
  size: wrap.Word,
) -> Bool {
  size.width == font.width(@spelled(word.parts, values))
    and size.gap == font.width(chars_of(word.gap))
    and size.hyphen == (if word.ending is :soft_hyphen { font.letter_width('-') } else { 0 })
    and size.ends_line == (word.ending is :must_break)
}

pub spec fn Template.spelled(self, parts: [Part], values: [Text]) -> [Char] {
  last = parts.last() else return []
  @spelled(parts[..parts.size - 1], values) + match last {
    :letters(text) => chars_of(text)
    :blank(name) => if @message.blanks.find(name) is some(at) and at < values.size {
      chars_of(values[at])
    } else {
      []
    }
  }
}

// The job's metrics are what these fonts say about the letters that may be drawn.
pub spec fn Job.is_set_in(self, font: FontStack?) -> Bool {
  metrics = @metrics else return font is none
  font is some(face)
    and metrics.is_from(face)
    and (metrics.absent is not none) == (@wording is :found(template) and template.lacks_font(font))
    and metrics.line_height == face.line_height(@wording.letters())
    and every letter: Char {
      metrics.lists(letter) == (@wording is :found(template) and template.may_draw(letter))
    }
}

// The fonts have every letter that's drawn with these values.
pub spec fn Template.is_legible(self, values: [Text], font: FontStack) -> Bool {
  every word in @message.words {
    (every letter in @spelled(word.parts, values) + chars_of(word.gap) { font.has(letter) })
      and if word.ending is :soft_hyphen { font.has('-') }
  }
}
