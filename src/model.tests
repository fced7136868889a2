// A slow, plain model of the spec, for a small world. It calls none of the program's code. It tries
// every value of a blank, and every way to wrap a message.
pub type LanguageName = en | de | at
pub type FontName = sans | bold
pub type MessageName = oil | speed

// N stands for the blank, and ~ for a soft hyphen.
pub table Phrase | text: Str {
  short          | "ab"
  two_words      | "ab ba"
  compound       | "aa~bb~a"
  with_blank     | "a Nb"
  blank_twice    | "N N"
  forced         | "a\nbb a"
}

pub table Values | written: Str | all_values: Str {
  digit          | "0..1"       | "0,1"
  past_ten       | "7..12"      | "7,8,9,10,11,12"
  words          | "aaa | bb"   | "aaa,bb"
}

pub type Width = Int where 1 <= it <= 5
pub type BoxSize = Int where 0 <= it <= 16

pub data ModelLanguage { fallback: LanguageName?, oil: Phrase?, speed: Phrase?, values: Values? }
pub data ModelFont { height: Width, a: Width, b: Width?, one: Width, eight: Width? }
pub data ModelBox { width: BoxSize, height: BoxSize, font: FontName, shows_speed: Bool }

pub data Model {
  languages: Map<LanguageName, ModelLanguage> = Map(),
  fonts: Map<FontName, ModelFont> = Map(),
  box: ModelBox? = none,
}

pub fn ModelLanguage.lines(self) -> Text {
  var lines: List<Text> = ["# a language"]
  if @fallback is some(name) { lines.push("fallback {name}") }
  if @values is some(values) { lines.push("\{n} = {values.written}") }
  if @oil is some(phrase) { lines.push("oil = {phrase.written()}") }
  if @speed is some(phrase) { lines.push("speed = {phrase.written()}") }
  lines.join("; ")
}

fn Phrase.written(self) -> Text {
  @text.replace("N", `{n}`).replace("~", `\-`).replace("\n", `\n`)
}

pub fn ModelFont.lines(self) -> Text {
  var lines = "line-height {@height}"
  for letter in "ab -0123456789".chars {
    if @width(letter) is some(width) { lines.add("; U+{Int(letter).hex(4)} {width}") }
  }

  lines
}

fn ModelFont.width(self, letter: Char) -> Width? {
  match letter {
    'a' => @a
    'b' => @b
    '1' => @one
    '8' => @eight
    else => 2
  }
}

pub fn ModelBox.lines(self) -> Text {
  "box top {@width}x{@height} {@font}; show oil {if @shows_speed { "speed" } else { "" }}"
}

// Each problem is a line such as "de oil overflow".
pub fn Model.problems(self) -> Set<Text> {
  var found = Set<Text>()
  box = @box else return found
  for language, _ in @languages {
    for message in MessageName.all {
      if message is :speed and not box.shows_speed { continue }
      for fault in @faults(language, message, box) { found.add("{language} {message} {fault}") }
    }
  }

  found
}

fn Model.faults(self, language: LanguageName, message: MessageName, box: ModelBox) -> List<Text> {
  var phrase: Phrase? = none, values: Values? = none, next: LanguageName? = language
  for _ in LanguageName.all {
    file = @languages.get(next else break) else break
    phrase = phrase else (if message is :oil { file.oil } else { file.speed })
    values = values else file.values
    next = file.fallback
  }

  text = (phrase else return ["no_text"]).text
  if text.contains("N") and values is none { return [`undefined_blank("n")`] }
  font = @fonts.get(box.font) else return ["no_font"]

  var faults = List<Text>()
  for value in (values else Values.digit).all_values.split(',') {
    filled = text.replace("N", value)
    for letter in filled.chars {
      if font.width(letter) is none { faults.push("missing_letter('{letter}')") }
    }

    if not can_fit("", filled, font, box, 1) { faults.push("overflow") }
  }

  faults
}

// `line` is what's on line number `row` so far, and `rest` is still to be placed.
fn can_fit(line: Str, rest: Str, font: ModelFont, box: ModelBox, row: Int) -> Bool {
  if rest.is_empty() {
    width = line.char_list().sum(letter => font.width(letter) else 0)
    return width <= box.width and row * font.height <= box.height
  }

  (next, later) = (rest[..1], rest[1..])
  if next is " " | "~" | "\n" {
    ended = if next == "~" { "{line}-" } else { Text(line) }
    if can_fit(ended, "", font, box, row) and can_fit("", later, font, box, row + 1) { return true }
  }

  next != "\n"
    and can_fit(if next == "~" { Text(line) } else { line + next }, later, font, box, row)
}
