// Which font a message has to be set in, and which font each letter has to come from. As with
// borrowed messages, comparing the watcher with the complete recheck couldn't show a mistake here.
part of recheck

// The font that's asked for in this box by the language that's this many fallbacks away.
spec fn request_at(project: Project, each: Combination, box: TextBox, hops: Int) -> Text? {
  name = try fallbacks.name_at(project.languages, each.language, hops)
  file = try project.languages.get(name)
  layout = try project.layouts.get(each.spot.layout)
  if layout.uses.get(each.spot.slot.box) is some(uses) and uses.has(name) { return uses[name] }
  file.replacements.get(box.font)
}

spec fn is_chosen(project: Project, each: Combination, box: TextBox, font: Text) -> Bool {
  (font == box.font and every hops: Int { request_at(project, each, box, hops) is none })
    or any hops: Int {
      request_at(project, each, box, hops) == font
        and every nearer in 0..hops { request_at(project, each, box, nearer) is none }
    }
}

// Every combination is judged in the font that its nearest language asks for, or else in the box's.
pub proof fn chooses_by_the_nearest(project: Project, each: Combination) {
  claim if job_of(project, each) is some(job) {
    project.box(each.spot) == job.box and is_chosen(project, each, job.box, job.font)
  }

  box = project.box(each.spot) else return
  chain = project.chain(each.language)
  prove every hops, name in chain {
    request_at(project, each, box, hops) == font_asked_for(project, name, each.spot, box)
  }
}

spec fn font_at(project: Project, font: Str, hops: Int) -> Frozen<Font>? {
  project.fonts.get(try fallbacks.name_at(project.fonts, font, hops))
}

spec fn width_at(project: Project, font: Str, hops: Int, letter: Char) -> u32? {
  (try font_at(project, font, hops)).widths.get(letter)
}

// A letter has its width and its line height from the nearest font that has it. It's only said to
// be lacking if no number of fallbacks leads to it.
pub proof fn measures_in_the_nearest(project: Project, font: Text, letter: Char) {
  claim (stack_for(project, font) is not none) == project.fonts.has(font)
  claim if stack_for(project, font) is some(stack) {
    identical(project.fonts.get(font), some(stack.fonts[0].font)) and match stack.source(letter) {
      some(hops) => identical(font_at(project, font, hops), some(stack.fonts[hops].font))
        and stack.has(letter)
        and stack.width_of(letter) == width_at(project, font, hops, letter)
        and every nearer in 0..hops { width_at(project, font, nearer, letter) is none }
      none => not stack.has(letter)
        and every hops: Int { width_at(project, font, hops, letter) is none }
    }
  }
}

// A fallback is said to be absent just if the chain leads to it, and it has no file.
pub proof fn finds_the_absent_font(project: Project, font: Text, name: Text, hops: Int) {
  claim if stack_for(project, font) is some(stack) and stack.absent == name {
    fallbacks.name_at(project.fonts, font, stack.fonts.size) == name and not project.fonts.has(name)
  }

  claim if stack_for(project, font) is some(stack)
      and fallbacks.name_at(project.fonts, font, hops) == name
      and not project.fonts.has(name) {
    stack.absent == name
  }

  chain = font_chain(project, font)
  if hops > 0
      and fallbacks.name_at(project.fonts, font, hops - 1) is some(last)
      and chain.find(last) is some(at) {
    prove fallbacks.name_at(project.fonts, font, at + 1)
      == fallbacks.name_at(project.fonts, font, hops)
  }
}

// The harm to rule out: work on other fonts, or a `fallback` line, breaks or hides the problems of
// text that never needed them. The two projects may differ in all else about their fonts.
pub proof fn own_letters_need_no_fallback(first: Project, second: Project, each: Combination) {
  require identical(first.languages, second.languages), identical(first.layouts, second.layouts)
  claim if job_of(first, each) is some(job)
      and first.fonts.get(job.font) is some(own)
      and second.fonts.get(job.font) is some(same)
      and own.line_height == same.line_height
      and every letter in job.wording.letters() {
        own.widths.has(letter) and own.widths.get(letter) == same.widths.get(letter)
      } {
    problems_of(first, each) == problems_of(second, each)
  }

  job = job_of(first, each) else return
  same_choice(first, second, first.chain(each.language), each.spot, job.box)
  if stack_for(first, job.font) is some(stack) and stack_for(second, job.font) is some(other) {
    font.own_letters(stack, other, job.wording.letters())
  }
}
