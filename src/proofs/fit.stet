// Lemmas that lead from the values that are tried to all the others.
part of fit

spec fn Passage.is_measured_as(
  self,
  contenders: [List<Value>],
  font: FontStack,
  stretch: Stretch,
) -> Bool {
  match self {
    :fixed(token) => stretch is :fixed(step) and is_size_of(token, font, step)
    :blank(at, phrases) => stretch is :blank(same, sizes)
      and same == at
      and at < contenders.size
      and sizes.size == contenders[at].size
      and every pick, value in contenders[at] {
        are_sizes_of(split(value, phrases), font, sizes[pick])
      }
  }
}

spec fn is_draft_of(
  passages: [Passage],
  contenders: [List<Value>],
  font: FontStack,
  draft: Draft,
) -> Bool {
  draft.counts.size == contenders.size
    and (every at, values in contenders { draft.counts[at] == values.size })
    and draft.stretches.size == passages.size
    and every at, passage in passages {
      passage.is_measured_as(contenders, font, draft.stretches[at])
    }
}

// The first `count` passages, with the values that are picked, take the steps that are chosen.
proof fn takes_chosen_steps(
  passages: [Passage],
  count: Int,
  contenders: [List<Value>],
  draft: Draft,
  picks: [Size],
  values: [Value],
  font: FontStack,
) {
  require is_draft_of(passages, contenders, font, draft), draft.allows(picks)
  require 0 <= count <= passages.size, values.size == picks.size
  require every at, value in values { value == contenders[at][picks[at]] }
  claim are_sizes_of(
    typed_in(passages[..count], values),
    font,
    search.chosen(draft.stretches[..count], picks),
  )

  if count > 0 {
    takes_chosen_steps(passages, count - 1, contenders, draft, picks, values, font)
  }
}

spec fn is_no_wider(token: Token, other: Token, font: FontStack) -> Bool {
  token == other
    or (token is :letters(letters)
      and other is :letters(more)
      and font.width(chars_of(letters)) <= font.width(chars_of(more)))
}

spec fn are_no_wider(tokens: [Token], others: [Token], font: FontStack) -> Bool {
  tokens.size == others.size and every at, token in tokens { is_no_wider(token, others[at], font) }
}

proof fn typed_no_wider(passages: [Passage], values: [Value], wider: [Value], font: FontStack) {
  require values.size == wider.size, every at, value in values { wider[at].covers(value, font) }
  claim are_no_wider(typed_in(passages, values), typed_in(passages, wider), font)

  if passages.last() is some(last) {
    typed_no_wider(passages[..passages.size - 1], values, wider, font)
  }
}

proof fn holds_if_it_wraps(words: [wrap.Word], room: Room, line_height: Int, box: TextBox) {
  require line_height > 0, room.width == box.width, room.lines == box.height / line_height
  claim room.holds(words) == can_wrap(words, line_height, box)
}

// For each of the first `count` blanks, the position of a contender that covers its value.
spec fn covering_picks(
  contenders: List<List<Value>>,
  values: [Value],
  count: Int,
  font: FontStack,
) -> [Size] {
  if not (0 < count <= min(contenders.size, values.size)) { return [] }
  pick = contenders[count - 1].find_where(each => each.covers(values[count - 1], font)) else 0
  if not (0 <= pick < 1 << 56) { return [] }
  covering_picks(contenders, values, count - 1, font) + [Size(pick)]
}

spec fn are_covering(
  picks: [Size],
  contenders: [List<Value>],
  values: [Value],
  font: FontStack,
) -> Bool {
  every at, pick in picks {
    at < min(contenders.size, values.size)
      and pick < contenders[at].size
      and contenders[at][pick].covers(values[at], font)
  }
}

spec fn has_covers(contenders: [List<Value>], values: [Value], font: FontStack) -> Bool {
  opaque
  values.size == contenders.size and every at, value in values {
    any each in contenders[at] { each.covers(value, font) }
  }
}

proof fn picks_cover(contenders: List<List<Value>>, values: [Value], count: Int, font: FontStack) {
  require 0 <= count <= values.size, has_covers(contenders, values, font)
  claim covering_picks(contenders, values, count, font).size == count
  claim are_covering(covering_picks(contenders, values, count, font), contenders, values, font)

  if count > 0 { picks_cover(contenders, values, count - 1, font) }
}

proof fn covered_values_fit(
  template: Template,
  passages: List<Passage>,
  contenders: [List<Value>],
  draft: Draft,
  picks: List<Size>,
  values: [Value],
  room: Room,
  font: FontStack,
  box: TextBox,
) {
  require identical(template.passages(), passages)
  require is_draft_of(passages, contenders, font, draft), template.has_room(room, font, box)
  require picks.size == values.size,
    values.size == contenders.size,
    are_covering(picks, contenders, values, font)
  require every other: List<Size> {
    if draft.allows(other) { room.is_enough_for(search.chosen(draft.stretches, other)) }
  }

  claim template.fits(values, font, box)

  prove draft.allows(picks)

  wider = range_list(0, picks.size).map(at => contenders[at][picks[at]])
  wide = search.chosen(draft.stretches, picks)
  takes_chosen_steps(passages, passages.size, contenders, draft, picks, wider, font)
  typed_no_wider(passages, values, wider, font)
  prove room.is_enough_for(wide)
  prove every sizes: List<Step> {
    every words: List<wrap.Word> {
      if are_sizes_of(typed_in(passages, values), font, sizes) and steps.make(sizes, words, 0) {
        can_wrap(words, template.line_height(font), box)
      }
    }
  } by {
    if are_sizes_of(typed_in(passages, values), font, sizes) and steps.make(sizes, words, 0) {
      prove steps.is_narrower(sizes, wide)
      prove room.holds(words)
      holds_if_it_wraps(words, room, template.line_height(font), box)
    }
  }
}

spec fn Template.has_room(self, room: Room, font: FontStack, box: TextBox) -> Bool {
  room.width == box.width and room.lines == box.height / @line_height(font)
}

proof fn all_fit(
  template: Template,
  passages: List<Passage>,
  contenders: List<List<Value>>,
  draft: Draft,
  room: Room,
  font: FontStack,
  box: TextBox,
) {
  require identical(template.passages(), passages)
  require is_draft_of(passages, contenders, font, draft), template.has_room(room, font, box)
  require contenders.size == template.blanks.size
  require every at, blank in template.blanks { blank.is_covered_by(contenders[at], font) }
  require every other: List<Size> {
    if draft.allows(other) { room.is_enough_for(search.chosen(draft.stretches, other)) }
  }

  claim template.always_fits(font, box)

  prove every values: List<Value> {
    if template.allows(values) { template.fits(values, font, box) }
  } by {
    picks_cover(contenders, values, values.size, font)
    picks = covering_picks(contenders, values, values.size, font)
    covered_values_fit(template, passages, contenders, draft, picks, values, room, font, box)
  }
}

proof fn picks_overflow(
  template: Template,
  passages: List<Passage>,
  contenders: [List<Value>],
  draft: Draft,
  picks: [Size],
  values: [Value],
  room: Room,
  font: FontStack,
  box: TextBox,
) {
  require identical(template.passages(), passages)
  require is_draft_of(passages, contenders, font, draft), template.has_room(room, font, box)
  require draft.allows(picks), room.is_too_small_for(search.chosen(draft.stretches, picks))
  require values.size == picks.size,
    every at, value in values { value == contenders[at][picks[at]] }
  claim not template.fits(values, font, box)

  takes_chosen_steps(passages, passages.size, contenders, draft, picks, values, font)
}

pub proof fn may_draw_its_words(
  template: Template,
  word: message.Word,
  count: Int,
  values: [Value],
) {
  require template.allows(values), template.message.words.has(word), 0 <= count <= word.parts.size
  claim every letter in template.spelled(word.parts[..count], values) { template.may_draw(letter) }

  if count > 0 { may_draw_its_words(template, word, count - 1, values) }
}

pub proof fn faultless(wording: Wording, box: TextBox, font: FontStack?, values: List<Value>) {
  require every fault: Fault { not is_at_fault(wording, box, font, fault) }
  require if wording is :undefined_blanks(names) { names.size > 0 }
  claim wording is :found(template)
    and font is some(face)
    and if template.allows(values) {
      template.is_legible(values, face) and template.fits(values, face, box)
    }

  prove not is_at_fault(wording, box, font, :no_text)
  prove not is_at_fault(wording, box, font, :no_font)
  prove not is_at_fault(wording, box, font, :overflow)

  if wording is :undefined_blanks(names) {
    prove not is_at_fault(wording, box, font, :undefined_blank(names[0]))
  }

  if wording is :found(template) and font is some(face) and template.allows(values) {
    prove every letter: Char {
      if template.may_draw(letter) { face.has(letter) }
    } by {
      prove not is_at_fault(wording, box, font, :missing_letter(letter))
    }

    prove every word in template.message.words {
      every letter in template.spelled(word.parts, values) { template.may_draw(letter) }
    } by {
      may_draw_its_words(template, word, word.parts.size, values)
    }
  }
}
