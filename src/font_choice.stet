// Chooses the font for a language in a box, and finds the fonts that it may borrow letters from.
import ./fallbacks
import ./fit { Wording }
import ./font { FontStack, Metrics, NamedFont }
import ./layout { TextBox }
import ./project { Project, Spot }

// `chain` is the language and its fallbacks.
pub fn chosen_font(project: Project, chain: [Text], spot: Spot, box: TextBox) -> Text {
  requested_font(project, chain, spot, box) else box.font
}

// The nearest language in the chain that has a say decides. Returns none if none has.
pub fn requested_font(project: Project, chain: [Text], spot: Spot, box: TextBox) -> Text? {
  for language in chain {
    if font_asked_for(project, language, spot, box) is some(font) { return font }
  }

  none
}

// The box's `use` for a language wins over that language's `replace`.
pub fn font_asked_for(project: Project, language: Str, spot: Spot, box: TextBox) -> read Text? {
  project.layouts.get(spot.layout)?.uses.get(spot.slot.box)?.get(language)
    else project.languages.get(language)?.replacements.get(box.font)
}

// Returns a font and those that it borrows from, nearest first.
pub fn font_chain(project: Project, font: Str) -> List<Text> {
  fallbacks.chain(project.fonts, font)
}

// Returns none if the font has no file.
pub fn stack_for(project: Project, font: Str) -> FontStack? {
  fonts = font_chain(project, font).map(name => NamedFont { name, font: project.fonts[name] })
  next = (try fonts.last()).font.fallback
  FontStack {
    absent: if next is some(name) and not project.fonts.has(name) { next } else { none },
    fonts,
  }
}

pub fn metrics_for(project: Project, font: Str, wording: Wording) -> Metrics? {
  (try stack_for(project, font)).metrics(wording.letters())
}

// The choice of a font depends on no language outside the chain.
pub proof fn same_choice(before: Project, after: Project, chain: [Text], spot: Spot, box: TextBox) {
  require identical(before.layouts.get(spot.layout), after.layouts.get(spot.layout))
  require every name in chain {
    identical(before.languages.get(name), after.languages.get(name))
  }

  claim chosen_font(before, chain, spot, box) == chosen_font(after, chain, spot, box)
}
