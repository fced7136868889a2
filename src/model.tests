// A slow, plain model of the spec, for a small world. It calls none of the program's code, and
// leaves each message's text to text_model.
import ./text_model { Glyph, ModelFont, Piece, Values }

pub type LanguageName = en | de | at
pub type FontName = sans | bold | gothic
pub type LayoutName = cluster | hud
pub type BoxName = top | side
pub type MessageName = oil | speed

// A file that has an empty message doesn't parse.
pub type Phrase = List<Piece> where it.size <= 7 and it.any(each => each.is_ink())

pub type BoxSize = Int where 0 <= it <= 16

pub data ModelLanguage {
  fallback: LanguageName? = none,
  replacements: Map<FontName, FontName> = Map(),
  oil: Phrase? = none,
  speed: Phrase? = none,
  n: Values? = none,
  m: Values? = none,
}

pub data FontFile { own: ModelFont, fallback: FontName? = none }

pub data ModelBox {
  width: BoxSize,
  height: BoxSize,
  font: FontName,
  shows_speed: Bool,
  uses: Map<LanguageName, FontName> = Map(),
}

pub data ModelLayout { boxes: Map<BoxName, ModelBox> }

pub data Model {
  languages: Map<LanguageName, ModelLanguage> = Map(),
  fonts: Map<FontName, FontFile> = Map(),
  layouts: Map<LayoutName, ModelLayout> = Map(),
}

pub fn ModelLanguage.lines(self) -> Text {
  var lines: List<Text> = ["# a language"]
  if @fallback is some(name) { lines.push("fallback {name}") }
  for font, other in @replacements { lines.push("replace {font} with {other}") }
  if @n is some(values) { lines.push("\{n} = {values.written}") }
  if @m is some(values) { lines.push("\{m} = {values.written}") }
  if @oil is some(phrase) { lines.push("oil = {text_model.written(phrase)}") }
  if @speed is some(phrase) { lines.push("speed = {text_model.written(phrase)}") }
  lines.join("; ")
}

pub fn FontFile.lines(self) -> Text {
  if @fallback is some(name) { "{@own.lines()}; fallback {name}" } else { @own.lines() }
}

pub fn ModelLayout.lines(self) -> Text {
  @boxes
    .map((name, box) => {
      shown = if box.shows_speed { "oil speed" } else { "oil" }
      uses = box.uses.map((language, font) => "; use {font} for {language}").join("")
      "box {name} {box.width}x{box.height} {box.font}; show {shown}{uses}"
    })
    .join("; ")
}

// An `unusable` language counts as there, but its lines aren't read.
pub fn Model.warnings(self, unusable: LanguageName?) -> Set<Text> {
  var lines = Set<Text>()
  for absent in LanguageName.all.filter(name => not @languages.has(name) and name != unusable) {
    for name, language in @languages {
      if name != unusable and language.fallback == absent {
        lines.add("{name}.messages: no language {absent}")
      }
    }

    for name, layout in @layouts {
      if layout.boxes.any((_, box) => box.uses.has(absent)) {
        lines.add("{name}.layout: no language {absent}")
      }
    }
  }

  for absent in FontName.all.filter(name => not @fonts.has(name)) {
    for name, language in @languages {
      if name != unusable and language.replacements.has(absent) {
        lines.add("{name}.messages: no font {absent}")
      }
    }
  }

  lines
}

// `place` is like "de cluster/top oil", and `fault` is like "overflow".
pub data ModelProblem { place: Text, fault: Text }

// `checked` has the kinds of fault, such as "missing_letter", that could be fully looked for.
// `fonts` has those that its problems name, and `absent` the files that it looked for in vain.
data Verdict {
  faults: List<Text>,
  checked: List<Text>,
  fonts: List<FontName> = [],
  absent: List<Text> = [],
}

pub data Survey { verdicts: Map<Text, Verdict> }

pub fn Survey.problems(self) -> Set<ModelProblem> {
  var found = Set<ModelProblem>()
  for place, verdict in @verdicts {
    for fault in verdict.faults { found.add(ModelProblem { place, fault }) }
  }

  found
}

// A problem that's gone is only fixed if somebody looked for it.
pub fn Survey.looked_for(self, problem: ModelProblem) -> Bool {
  @verdicts.get(problem.place) is some(verdict) and verdict.checked.has(problem.fault.cut('(').0)
}

// The fonts that a problem's line may name, nearest first.
pub fn Survey.fonts(self, problem: ModelProblem) -> List<FontName> {
  @verdicts[problem.place].fonts
}

pub fn Survey.leads_to(self, place: Text, files: [Text]) -> Bool {
  @verdicts.get(place) is some(verdict) and verdict.absent.any(name => files.has(name))
}

pub fn Model.survey(self) -> Survey {
  var verdicts = Map<Text, Verdict>()
  for language, _ in @languages {
    for layout_name, layout in @layouts {
      for name, box in layout.boxes {
        for message in MessageName.all {
          if message is :speed and not box.shows_speed { continue }
          verdict = @verdict(language, message, box)
          verdicts["{language} {layout_name}/{name} {message}"] = Verdict {
            ..verdict,
            absent: @absent_files(language, box, verdict),
          }
        }
      }
    }
  }

  Survey { verdicts }
}

// Fallbacks are followed until the text and the font are both settled.
fn Model.absent_files(self, language: LanguageName, box: ModelBox, verdict: Verdict) -> List<Text> {
  var absent = List<Text>(), name = language, has_font = false
  if verdict.faults == ["no_font"] { absent.push("{verdict.fonts[0]}.font") }
  for _ in LanguageName.all {
    file = @languages.get(name) else return absent + ["{name}.messages"]
    has_font = has_font or box.uses.has(name) or file.replacements.has(box.font)
    if has_font and verdict.checked.has("no_font") { break }
    name = file.fallback else break
  }

  absent
}

// A language's own file, filled in from its fallbacks.
fn Model.resolved(self, language: LanguageName) -> ModelLanguage {
  var found = ModelLanguage { fallback: language }
  for _ in LanguageName.all {
    file = @languages.get(found.fallback else break) else break
    found = ModelLanguage {
      fallback: file.fallback,
      oil: found.oil else file.oil,
      speed: found.speed else file.speed,
      n: found.n else file.n,
      m: found.m else file.m,
    }
  }

  found
}

// Goes from the farthest language to the nearest, and lets each overrule those before it.
fn Model.chosen_font(self, language: LanguageName, box: ModelBox, hops: Int = 0) -> FontName {
  file = @languages.get(language) else return box.font
  var font = box.font
  if file.fallback is some(next) and hops < LanguageName.all.size {
    font = @chosen_font(next, box, hops + 1)
  }

  box.uses.get(language) else file.replacements.get(box.font) else font
}

fn Model.verdict(self, language: LanguageName, message: MessageName, box: ModelBox) -> Verdict {
  file = @resolved(language)
  var checked: List<Text> = ["no_text"], faults = List<Text>()
  phrase = (if message is :oil { file.oil } else { file.speed })
    else return Verdict { faults: ["no_text"], checked }

  checked.push("undefined_blank")
  if phrase.has(:n) and file.n is none { faults.push(`undefined_blank("n")`) }
  if phrase.has(:m) and file.m is none { faults.push(`undefined_blank("m")`) }
  if not faults.is_empty() { return Verdict { faults, checked } }

  checked.push("no_font")
  chosen = @chosen_font(language, box)
  (n, m) = (file.n else Values.digit, file.m else Values.digit)

  // Each font in turn gives what it can of the letters that are still lacking.
  var font = ModelFont { height: 1, widths: Map.of(Glyph.all, glyph => (glyph, none)) }
  var lacking = text_model.needs(phrase, n, m, font, 0).missing
  var fonts: List<FontName> = [chosen], name = chosen
  for _ in 0..=FontName.all.size {
    lender = @fonts.get(name) else return Verdict { faults: ["no_font"], checked, fonts: [name] }
    if name == chosen { font.height = max(font.height, lender.own.height) }
    for glyph in Glyph.all {
      width = lender.own.width(glyph.letter) else continue
      if not lacking.swap_remove(glyph.letter) { continue }
      font.widths[glyph] = width
      font.height = max(font.height, lender.own.height)
      fonts.push_unique(name)
    }

    if lacking.is_empty() { break }
    name = lender.fallback else break
  }

  checked.push("missing_letter")
  needs = text_model.needs(phrase, n, m, font, box.height / font.height)
  faults = needs.missing.map(letter => "missing_letter('{letter}')")
  if faults.is_empty() { checked.push("overflow") }
  if needs.width is not some(width) or width > box.width { faults.push("overflow") }
  Verdict { faults, checked, fonts }
}
