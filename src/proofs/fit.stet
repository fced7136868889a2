// Lemmas that lead from the widest values to all the others.
part of fit

pub proof fn may_draw_its_words(
  template: Template,
  word: message.Word,
  count: Int,
  values: [Value],
) {
  require template.allows(values), template.message.words.has(word), 0 <= count <= word.parts.size
  claim every letter in template.spelled(word.parts[..count], values) { template.may_draw(letter) }

  if count > 0 { may_draw_its_words(template, word, count - 1, values) }
}

pub proof fn faultless(wording: Wording, box: TextBox, font: FontStack?, values: List<Value>) {
  require every fault: Fault { not is_at_fault(wording, box, font, fault) }
  require if wording is :undefined_blanks(names) { names.size > 0 }
  claim wording is :found(template)
    and font is some(face)
    and if template.allows(values) {
      template.is_legible(values, face) and template.fits(values, face, box)
    }

  prove not is_at_fault(wording, box, font, :no_text)
  prove not is_at_fault(wording, box, font, :no_font)
  prove not is_at_fault(wording, box, font, :overflow)

  if wording is :undefined_blanks(names) {
    prove not is_at_fault(wording, box, font, :undefined_blank(names[0]))
  }

  if wording is :found(template) and font is some(face) and template.allows(values) {
    prove every letter: Char {
      if template.may_draw(letter) { face.has(letter) }
    } by {
      prove not is_at_fault(wording, box, font, :missing_letter(letter))
    }

    prove every word in template.message.words {
      every letter in template.spelled(word.parts, values) { template.may_draw(letter) }
    } by {
      may_draw_its_words(template, word, word.parts.size, values)
    }
  }
}
