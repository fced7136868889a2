// Lemmas that lead from the widest values to all the others.
part of fit

spec fn Template.are_widest(self, values: [Text], font: FontStack) -> Bool {
  @allows(values) and every at, blank in @blanks { blank.is_widest(values[at], font) }
}

proof fn spelled_no_wider(
  template: Template,
  parts: [Part],
  widest: [Text],
  values: [Text],
  font: FontStack,
) {
  require template.are_widest(widest, font), template.allows(values)
  claim font.width(template.spelled(parts, values)) <= font.width(template.spelled(parts, widest))

  if parts.size > 0 {
    spelled_no_wider(template, parts[..parts.size - 1], widest, values, font)
  }
}

proof fn others_fit(
  template: Template,
  widest: [Text],
  wide: [wrap.Word],
  values: [Text],
  narrow: [wrap.Word],
  lines: List<Line>,
  font: FontStack,
  box: TextBox,
) {
  require template.are_widest(widest, font), template.measures(widest, font, wide)
  require template.allows(values), template.measures(values, font, narrow)
  require wrap.fits_as(wide, lines, box.width, box.height / template.line_height(font))
  claim can_wrap(narrow, template.line_height(font), box)

  prove every at in 0..wide.size { narrow[at].width <= wide[at].width } by {
    spelled_no_wider(template, template.settled().words[at].parts, widest, values, font)
  }

  wrap.narrower_words_fit(wide, narrow, lines, box.width, box.height / template.line_height(font))
}

proof fn all_fit(
  template: Template,
  widest: [Text],
  wide: [wrap.Word],
  lines: List<Line>,
  font: FontStack,
  box: TextBox,
) {
  require template.are_widest(widest, font), template.measures(widest, font, wide)
  require wrap.fits_as(wide, lines, box.width, box.height / template.line_height(font))
  claim template.always_fits(font, box)

  prove every values: List<Text> {
    if template.allows(values) { template.fits(values, font, box) }
  } by {
    prove every narrow: List<wrap.Word> {
      if template.measures(values, font, narrow) {
        can_wrap(narrow, template.line_height(font), box)
      }
    } by {
      others_fit(template, widest, wide, values, narrow, lines, font, box)
    }
  }
}

pub proof fn may_draw_its_words(
  template: Template,
  word: message.Word,
  count: Int,
  values: [Text],
) {
  require template.allows(values), template.message.words.has(word), 0 <= count <= word.parts.size
  claim every letter in template.spelled(word.parts[..count], values) { template.may_draw(letter) }

  if count > 0 { may_draw_its_words(template, word, count - 1, values) }
}

pub proof fn faultless(wording: Wording, box: TextBox, font: FontStack?, values: List<Text>) {
  require every fault: Fault { not is_at_fault(wording, box, font, fault) }
  require if wording is :undefined_blanks(names) { names.size > 0 }
  claim wording is :found(template)
    and font is some(face)
    and if template.allows(values) {
      template.is_legible(values, face) and template.fits(values, face, box)
    }

  prove not is_at_fault(wording, box, font, :no_text)
  prove not is_at_fault(wording, box, font, :no_font)
  prove not is_at_fault(wording, box, font, :overflow)

  if wording is :undefined_blanks(names) {
    prove not is_at_fault(wording, box, font, :undefined_blank(names[0]))
  }

  if wording is :found(template) and font is some(face) and template.allows(values) {
    prove every letter: Char {
      if template.may_draw(letter) { face.has(letter) }
    } by {
      prove not is_at_fault(wording, box, font, :missing_letter(letter))
    }

    prove every word in template.message.words {
      every letter in template.spelled(word.parts, values) { template.may_draw(letter) }
    } by {
      may_draw_its_words(template, word, word.parts.size, values)
    }
  }
}
