// Lemmas that lead from the widest values to all the others.
part of fit

spec fn Template.are_widest(self, values: [Text], font: Font) -> Bool {
  @allows(values) and every at, blank in @blanks { blank.is_widest(values[at], font) }
}

proof fn spelled_no_wider(
  template: Template,
  parts: [Part],
  widest: [Text],
  values: [Text],
  font: Font,
) {
  require template.are_widest(widest, font), template.allows(values)
  claim font.width(template.spelled(parts, values)) <= font.width(template.spelled(parts, widest))

  if parts.size > 0 {
    spelled_no_wider(template, parts[..parts.size - 1], widest, values, font)
  }
}

proof fn others_fit(
  template: Template,
  widest: [Text],
  wide: [wrap.Word],
  values: [Text],
  narrow: [wrap.Word],
  lines: List<Line>,
  font: Font,
  box: TextBox,
) {
  require template.are_widest(widest, font), template.measures(widest, font, wide)
  require template.allows(values), template.measures(values, font, narrow)
  require wrap.fits_as(wide, lines, box.width, box.height / font.line_height)
  claim can_wrap(narrow, font, box)

  prove every at in 0..wide.size { narrow[at].width <= wide[at].width } by {
    spelled_no_wider(template, template.message.words[at].parts, widest, values, font)
  }

  wrap.narrower_words_fit(wide, narrow, lines, box.width, box.height / font.line_height)
  prove wrap.fits_as(narrow, lines, box.width, lines.size)
}

proof fn all_fit(
  template: Template,
  widest: [Text],
  wide: [wrap.Word],
  lines: List<Line>,
  font: Font,
  box: TextBox,
) {
  require template.are_widest(widest, font), template.measures(widest, font, wide)
  require wrap.fits_as(wide, lines, box.width, box.height / font.line_height)
  claim template.always_fits(font, box)

  prove every values: List<Text> {
    if template.allows(values) { template.fits(values, font, box) }
  } by {
    prove every narrow: List<wrap.Word> {
      if template.measures(values, font, narrow) { can_wrap(narrow, font, box) }
    } by {
      others_fit(template, widest, wide, values, narrow, lines, font, box)
    }
  }
}

proof fn one_overflows(
  template: Template,
  values: List<Text>,
  words: List<wrap.Word>,
  font: Font,
  box: TextBox,
) {
  require template.allows(values), template.measures(values, font, words)
  require every lines: List<Line> {
    not wrap.fits_as(words, lines, box.width, box.height / font.line_height)
  }

  claim not template.always_fits(font, box)

  prove every lines: List<Line> {
    if lines.size * font.line_height <= box.height {
      not wrap.fits_as(words, lines, box.width, lines.size)
    }
  } by {
    prove lines.size <= box.height / font.line_height
    prove not wrap.fits_as(words, lines, box.width, box.height / font.line_height)
  }

  prove not can_wrap(words, font, box)
  prove not template.fits(values, font, box)
}
