// What each fault means, in terms of the text that's drawn and the fonts' own widths.
part of fit

pub spec fn mentions(problems: [Problem], fault: Fault) -> Bool {
  any problem in problems { problem.fault == fault }
}

// `font` is none if the chosen font has no file.
pub spec fn is_at_fault(wording: Wording, box: TextBox, font: FontStack?, fault: Fault) -> Bool {
  opaque
  match fault {
    :no_text => wording is :no_text
    :undefined_blank(name) => wording is :undefined_blanks(names) and names.has(name)
    :no_font => wording is :found(template) and template.lacks_font(font)
    :missing_letter(letter) => wording is :found(template)
      and font is some(face)
      and not template.lacks_font(font)
      and template.may_draw(letter)
      and not face.has(letter)
    :overflow => wording is :found(template)
      and font is some(face)
      and not template.lacks_font(font)
      and not template.always_fits(face, box)
  }
}

// The chosen font has no file, or a letter would have to come from one that has none.
pub spec fn Template.lacks_font(self, font: FontStack?) -> Bool {
  face = font else return true
  face.absent is not none and any letter: Char { @may_draw(letter) and not face.has(letter) }
}

pub spec fn Template.always_fits(self, font: FontStack, box: TextBox) -> Bool {
  every values: List<Value> {
    if @allows(values) { @fits(values, font, box) }
  }
}

// `values` has an allowed value for each blank.
pub spec fn Template.allows(self, values: [Value]) -> Bool {
  values.size == @blanks.size and every at, blank in @blanks { blank.allows(values[at]) }
}

// With these values, there's a way to wrap the message inside the box.
pub spec fn Template.fits(self, values: [Value], font: FontStack, box: TextBox) -> Bool {
  every sizes: List<Step> {
    if are_sizes_of(typed_in(@passages(), values), font, sizes) {
      every words: List<wrap.Word> {
        if steps.make(sizes, words, 0) { can_wrap(words, @line_height(font), box) }
      }
    }
  }
}

// All the lines have one height, whatever the values.
pub spec fn Template.line_height(self, font: FontStack) -> Int { font.line_height(@letters()) }

spec fn can_wrap(words: [wrap.Word], line_height: Int, box: TextBox) -> Bool {
  any lines: List<Line> {
    wrap.fits_as(words, lines, box.width, lines.size) and lines.size * line_height <= box.height
  }
}

// The passages have each part and the end of each of these words, in order, and then `parts`.
spec fn Template.lays_out(self, passages: [Passage], words: [message.Word], parts: [Part]) -> Bool {
  last = passages.last() else return words.size == 0 and parts.size == 0
  earlier = passages[..passages.size - 1]
  if parts.last() is some(part) {
    return @stands_for(last, part) and @lays_out(earlier, words, parts[..parts.size - 1])
  }

  words.last() is some(word)
    and last == :fixed(:stop(word.gap, word.ending))
    and @lays_out(earlier, words[..words.size - 1], word.parts)
}

spec fn Template.stands_for(self, passage: Passage, part: Part) -> Bool {
  match part {
    :letters(letters) => passage == :fixed(:letters(letters))
    :blank(name, _) => passage is :blank(at, _) and @message.blanks.find(name) == at
  }
}

// The message with these values in its blanks.
spec fn typed_in(passages: [Passage], values: [Value]) -> [Token] {
  last = passages.last() else return []
  typed_in(passages[..passages.size - 1], values) + last.filled(values)
}

spec fn Passage.filled(self, values: [Value]) -> [Token] {
  match self {
    :fixed(token) => [token]
    :blank(at, phrases) => if values.get(at) is some(value) { split(value, phrases) } else { [] }
  }
}

spec fn split(value: Value, phrases: [List<Token>]) -> [Token] {
  at = value.phrase else return [:letters(value.text)]
  if at < phrases.size { phrases[at] } else { [] }
}

spec fn are_sizes_of(tokens: [Token], font: FontStack, sizes: [Step]) -> Bool {
  sizes.size == tokens.size and every at, token in tokens { is_size_of(token, font, sizes[at]) }
}

spec fn is_size_of(token: Token, font: FontStack, size: Step) -> Bool {
  match token {
    :letters(letters) => size is :ink(width) and width == font.width(chars_of(letters))
    :stop(gap, ending) => size is :stop(stop)
      and stop.gap == font.width(chars_of(gap))
      and stop.hyphen == (if ending is :soft_hyphen { font.letter_width('-') } else { 0 })
      and stop.ends_line == (ending is :must_break)
  }
}

pub spec fn Template.spelled(self, parts: [Part], values: [Value]) -> [Char] {
  last = parts.last() else return []
  @spelled(parts[..parts.size - 1], values) + match last {
    :letters(text) => chars_of(text)
    :blank(name, _) => if @message.blanks.find(name) is some(at) and at < values.size {
      chars_of(values[at].text)
    } else {
      []
    }
  }
}

// The job's metrics are what these fonts say about the letters that may be drawn.
pub spec fn Job.is_set_in(self, font: FontStack?) -> Bool {
  metrics = @metrics else return font is none
  font is some(face)
    and metrics.is_from(face)
    and (metrics.absent is not none) == (@wording is :found(template) and template.lacks_font(font))
    and metrics.line_height == face.line_height(@wording.letters())
    and every letter: Char {
      metrics.lists(letter) == (@wording is :found(template) and template.may_draw(letter))
    }
}

// The fonts have every letter that's drawn with these values.
pub spec fn Template.is_legible(self, values: [Value], font: FontStack) -> Bool {
  every word in @message.words {
    (every letter in @spelled(word.parts, values) + chars_of(word.gap) { font.has(letter) })
      and if word.ending is :soft_hyphen { font.has('-') }
  }
}
