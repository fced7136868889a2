import unicode
import ./language { Language }
import ./samples { file, stack_of }
import ./text_model { ModelFont, Piece, Values }
import ./wording { wording_in }

fn sans() -> FontStack {
  stack_of(["line-height 10; space 3; - 4; A..z 10; 0..8 10; 1 4; 8 11"])
}

// Judges the message `m`.
fn problems_in(defined: Language, face: FontStack, width: Int, height: Int) -> List<Problem> {
  wording = wording_in([Frozen.of(defined)], "m")
  box = TextBox { width: u32(width), height: u32(height), font: "sans" }
  judge(Job { wording, box, font: box.font, metrics: face.metrics(wording.letters()) })
}

// Judges a text in `sans`, with these values for its blank `n`, and gives each problem's details.
fn details(text: Str, width: Int, height: Int, values: Str = "0..8") -> List<Text> {
  defined = language.parse(file("m = {text}; \{n} = {values}"))
  problems_in(defined, sans(), width, height).map(each => each.details)
}

test "one pixel decides, across and down" {
  expect details("Oil low", 63, 10) == [] and details("Oil low", 30, 20) == []
  expect details("Oil low", 62, 19) == [`overflow, 30x20 px in 62x19: "Oil" / "low"`]
  expect details("Oil low", 29, 20) == [`overflow, 30x20 px in 29x20: "Oil" / "low"`]
}

test "a soft hyphen is drawn where it's used" {
  expect details(`Oil\-can`, 60, 10) == [] and details(`Oil\-can`, 34, 20) == []
  expect details(`Oil\-can`, 33, 20) == [`overflow, 34x20 px in 33x20: "Oil-" / "can"`]
}

test "a blank takes its widest value, which is only broken at a space" {
  expect details(`{n}km`, 45, 10, "100..108") == []
  expect details(`{n}km`, 44, 10, "100..108") == [`overflow, 45x10 px in 44x10: "108km"`]
  expect details(`{n}`, 42, 90, `ab-cd | abcd`) == [`overflow, 44x10 px in 42x90: "ab-cd"`]
  expect details(`{n}`, 42, 19, "abcd | ab cd") == [`overflow, 20x20 px in 42x19: "ab" / "cd"`]
}

test "a narrower value is shown if it overflows and the widest doesn't" {
  expect details(`{n}`, 40, 90, "ab cd | abcd") == []
  expect details(`{n}`, 39, 90, "ab cd | abcd") == [`overflow, 40x10 px in 39x90: "abcd"`]
  expect details(`{n}`, 53, 20, "ab cd ef gh | a bcde f") == []
  expect details(`{n}`, 52, 20, "ab cd ef gh | a bcde f")
    == [`overflow, 40x30 px in 52x20: "a" / "bcde" / "f"`]
}

test "a letter that any value needs is missing, even if the widest doesn't need it" {
  expect details(`{n}`, 99, 10, "7..10") == ["missing letter 9 (U+0039) in sans"]
  expect details(`{n}`, 99, 10, "long | ü") == ["missing letter ü (U+00FC) in sans"]
}

test "with letters missing, an overflow is reported only if it's certain" {
  missing = "missing letter Ö (U+00D6) in sans"
  expect details("ÖlÖl", 20, 10) == [missing]
  expect details("ÖlÖl", 19, 10) == [missing, `overflow, 20x10 px in 19x10: "ÖlÖl"`]
}

test "each blank has its own value and its own letters" {
  defined = language.parse(file(`m = {a}-{b}{a}; {a} = 0..1; {b} = 7..9`))
  expect problems_in(defined, sans(), 34, 10).map(each => each.details)
    == ["missing letter 9 (U+0039) in sans", `overflow, 35x10 px in 34x10: "0-80"`]
}

test "a value gets the verdict that it would if it were typed into the message" {
  face = stack_of(["line-height 10; space..U+9FFF 10"])
  (text, value) = each(
    (`20 {n}`, "°C"),
    (`{n} 20`, "("),
    (`a-{n}`, "bc"),
    (`{n}{n}{n}`, "左"),
    (`{n}« a`, "("),
    (`a »{n}`, "!"),
    (`{n}左`, "ab\u{2060}"),
  )
  (with_blank, typed) =
    (file("m = {text}; \{n} = {value}"), file("m = {text.replace(`{n}`, value)}"))
  expect problems_in(language.parse(with_blank), face, 20, 20)
    == problems_in(language.parse(typed), face, 20, 20)
}

test "a blank that's on both sides of a break has the same value on each" {
  face = stack_of(["line-height 10; space..U+9FFF 10"])
  expect problems_in(language.parse(file(`m = {n}{n}; {n} = 左a | b左`)), face, 20, 20) == []
  expect problems_in(language.parse(file(`m = {n}-{n}; {n} = ab | וב`)), face, 30, 20) == []
}

test "every space between two words takes room" {
  expect details("a  b", 26, 10) == [] and details("a  b", 25, 10).size == 1
}

test "a lender makes every line taller, even if just one value or a soft hyphen needs it" {
  fonts = stack_of(["line-height 10; a..z 10", "line-height 14; 警 20; - 5"])
  defined = language.parse(file(each(`m = {v}; {v} = abc | 警`, `m = a\-bc`)))
  expect problems_in(defined, fonts, 30, 14) == []
  expect problems_in(defined, fonts, 30, 13).map(each => each.details)
    == [`overflow, 30x14 px in 30x13 (sans+f1): "abc"`]
}

// The message has to pass in the narrowest box that the model finds, and overflow in a narrower
// one.
fn compare_with_model(
  pieces: [Piece],
  n: Values,
  m: Values,
  model_font: ModelFont,
  face: FontStack,
  lines: Int,
) {
  text = text_model.written(pieces)
  if text.is_blank() { return }

  defined = language.parse(file("m = {text}; \{n} = {n.written}; \{m} = {m.written}"))
  needs = text_model.needs(pieces, n, m, model_font, lines)
  height = (lines + 1) * model_font.height - 1
  for width in if needs.width is some(least) { [least, max(least - 1, 0)] } else { [999, 0] } {
    var expected = Set.of(needs.missing.map(letter => Fault.missing_letter(letter)))
    if width < (needs.width else 1000) { expected.add(:overflow) }
    faults = problems_in(defined, face, width, height).map(each => each.fault)
    expect (text, width, Set.of(faults), faults.size) == (text, width, expected, expected.size)
  }
}

type Pieces = List<Piece> where it.size <= 10
type LineCount = Int where 0 <= it <= 4

test "a verdict agrees to the pixel with trying every value and every wrapping" (
  pieces: Pieces,
  n: Values,
  m: Values,
  model_font: ModelFont,
  lines: LineCount,
) {
  compare_with_model(pieces, n, m, model_font, stack_of([model_font.lines()]), lines)
}

test "the verdict on each run of three pieces agrees with the model" {
  set_time_limit(120s)
  model_font = ModelFont { height: 2 }
  face = stack_of([model_font.lines()])
  (first, lines) = (each(Piece.all), each(1, 3))
  for second in Piece.all {
    for third in Piece.all {
      compare_with_model([first, second, third], :words, :digit, model_font, face, lines)
    }
  }
}

test "the verdict on each piece between two blanks agrees with the model, whatever their values" {
  set_time_limit(120s)
  model_font = ModelFont { height: 2 }
  face = stack_of([model_font.lines()])
  n = each(Values.all)
  for piece in Piece.all {
    compare_with_model([:n, piece, :n], n, n, model_font, face, 3)
    for m in Values.all {
      compare_with_model([:n, piece, :m], n, m, model_font, face, 3)
    }
  }
}

test "the spaces before a message don't decide whether its quote opens" {
  model_font = ModelFont { height: 1 }
  face = stack_of([model_font.lines()])
  compare_with_model(
    [:space, :soft_hyphen, :quote, :space, :kana],
    :digit,
    :digit,
    model_font,
    face,
    2,
  )
}

// Every letter is one pixel square.
const pixel_font = "line-height 1; space..U+5FF 1; U+3000..U+30FF 1; 燃 1"

// The narrowest box that the message passes in has to hold it with each choice of values typed in.
fn compare_with_typed(text: Str, n: [Text], m: [Text], face: FontStack, height: Int) {
  with_blanks = language.parse(file("m = {text}; \{n} = {n.join("|")}; \{m} = {m.join("|")}"))
  var width = 1
  while not problems_in(with_blanks, face, width, height).is_empty() {
    if width > text.size * (n + m).join("").size { return }  // It has too many forced breaks.
    width += 1
  }

  for n_value in n {
    for m_value in m {
      typed = text.replace(`{n}`, n_value).replace(`{m}`, m_value)
      problems = problems_in(language.parse(file("m = {typed}")), face, width, height)
      expect (text, n_value, m_value, problems) == (text, n_value, m_value, [])
    }
  }
}

// One character of each kind that the breaks tell apart.
const seen_kinds = "aב8燃-«»(!。+%\u{a0}\u{3000}".char_list()
const all_kinds = seen_kinds + " \u{200b}\u{ad}\u{2060}\u{200f}".char_list()

type Kind = Int where 0 <= it < all_kinds.size
type Kinds = List<Kind> where it.size <= 2

data Sample { before: Kinds, seen: Int where 0 <= it < seen_kinds.size, after: Kinds }

// The spaces around a value aren't part of it.
fn Sample.written(self) -> Text {
  text = (@before + [@seen] + @after).map(kind => "{all_kinds[kind]}").join("")
  (start, rest) = unicode.split_prefix_where(text, letter => not seen_kinds.has(letter))
  (middle, end) = unicode.split_suffix_where(rest, letter => not seen_kinds.has(letter))
  start.replace(" ", "") + middle + end.replace(" ", "")
}

type ValueList = List<Sample> where 1 <= it.size <= 3

test "what passes also fits with any values typed in" (
  pieces: Pieces,
  n: ValueList,
  m: ValueList,
  lines: LineCount,
) {
  text = "{text_model.written(pieces)}a"
  compare_with_typed(
    text,
    n.map(value => value.written()),
    m.map(value => value.written()),
    stack_of([pixel_font]),
    lines + 1,
  )
}

// The space, the hyphen and the ideographs come from a taller font.
fn with_tall_lender() -> FontStack {
  stack_of([
    "line-height 2; !..+ 1; 0..U+5FF 1",
    "line-height 3; space..- 1; U+3000..U+30FF 1; 燃 1",
  ])
}

test "what passes fits with any values typed in, if a taller font lends some letters" (
  pieces: Pieces,
  n: ValueList,
  m: ValueList,
  lines: LineCount,
) {
  // A value's soft hyphen isn't typed in, for the reason that the next test shows.
  compare_with_typed(
    "{text_model.written(pieces)}a",
    n.map(value => value.written().replace("\u{ad}", "")),
    m.map(value => value.written().replace("\u{ad}", "")),
    with_tall_lender(),
    2 * (lines + 1),
  )
}

// The car drops a soft hyphen from a value.
test "a soft hyphen needs no lender in a value, where it allows no break, but does in a message" {
  defined = language.parse(file("m = \{n}; \{n} = a\u{ad}b"))
  expect problems_in(defined, with_tall_lender(), 2, 2) == []
  expect problems_in(language.parse(file("m = a\u{ad}b")), with_tall_lender(), 2, 2)
      .map(each => each.fault)
    == [Fault.overflow]
}

test "what passes fits when typed in, with any character between two blanks, or beside them" {
  set_time_limit(120s)
  text = each(`{n}X{m}`, `{n}{m}X`, `X{n}{m}`, `{n}X {m}`, `{n} X{m}`, `{n}{m} X`, `X {n}{m}`)
  face = stack_of([pixel_font])
  for letter in all_kinds {
    for n in seen_kinds {
      for m in seen_kinds {
        compare_with_typed(`a\n` + text.replace("X", "{letter}"), ["{n}"], ["{m}"], face, 9)
      }
    }
  }
}

// Each place where a line may end, by the number of glyphs before it, with the spaces that are
// there. Also returns the places that are inside a value of `n`. Each blank shows one of its
// values.
fn stops_in(text: Str, n: Str, m: [Text]) -> (List<(Int, Text)>, Set<Int>) {
  defined = language.parse(file("m = {text}; \{n} = {n}; \{m} = {m.join("|")}"))
  :found(template) = wording_in([Frozen.of(defined)], "m") else panic("it's all defined")
  metrics = stack_of(["line-height 1"]).metrics(template.letters())
  values = template.blanks.map(blank => blank.contenders(metrics)[0])
  var stops = List<(Int, Text)>(), inside = Set<Int>(), glyphs = 0
  for passage in template.passages() {
    start = glyphs
    for token in passage.tokens(values) {
      match token {
        :letters(letters) => glyphs += letters.replace(" ", "").char_count()
        :stop(gap, _) => stops.push((glyphs, gap))
      }
    }

    if passage is :blank(at, _) and template.message.blanks[at] == "n" {
      for place in start + 1..glyphs { inside.add(place) }
    }
  }

  (stops, inside)
}

// The value has to break just where it does at an ordinary space when it's typed into the message.
fn compare_spaces_with_typed(text: Str, n: Str, m: [Text]) {
  (stops, inside) = stops_in(text, n, m)
  (typed, _) = stops_in(text.replace(`{n}`, n), n, m)
  expect (text, n, m, stops.filter(stop => inside.has(stop.0)))
    == (text, n, m, typed.filter(stop => inside.has(stop.0) and not stop.1.is_empty()))
}

type Samples = List<Sample> where 2 <= it.size <= 3
type Phrases = List<Samples> where 1 <= it.size <= 2

fn phrase_of(words: [Sample]) -> Text { words.map(word => word.written()).join(" ") }

test "a space in a value allows a break just when it would if it were typed in" (
  before: Pieces,
  after: Pieces,
  n: Samples,
  m: ValueList,
) {
  text = "{text_model.written(before)}\{n}{text_model.written(after)}"
  compare_spaces_with_typed(text, phrase_of(n), m.map(value => value.written()))
}

test "a value's space breaks as if typed in, with any character beside it and beside the blank" {
  set_time_limit(120s)
  text = each(`{n}`, `{n}{n}`, `aX{n}`, `{n}Xa`, `{m}{n}{m}`, `(X{n}X!`)
  for outer in if text.has('X') or text.has('m') { copy all_kinds } else { ['a'] } {
    for left in seen_kinds {
      for right in seen_kinds {
        compare_spaces_with_typed(text.replace("X", "{outer}"), "{left} {right}", [
          "a",
          "{outer}燃{outer}",
        ])
      }
    }
  }
}

test "a value's space breaks as if typed in, with an invisible character beside a quote" {
  unseen = each("\u{200b}", "\u{ad}", "\u{2060}", "\u{200f}")
  text = each(`{n}`, `a{n}a`, `({n}!`)
  for value in ["X« a »X", "aX« a »Xa", "(X« a »X!", "«X a X»"] {
    compare_spaces_with_typed(text, value.replace("X", unseen), ["a"])
  }
}

test "a space in a value needs all the values of a blank beside it to allow the break" {
  expect stops_in(`{m}{n}`, "« y", ["x"]).0 == [(2, " "), (3, "")]
  expect stops_in(`{m}{n}`, "« y", ["x", "("]).0 == [(3, "")]
}

test "phrases that pass also fit when they're typed in" (
  pieces: Pieces,
  n: Phrases,
  m: Phrases,
  lines: LineCount,
) {
  set_time_limit(120s)
  text = "{text_model.written(pieces)}\{n}"
  compare_with_typed(text, n.map(phrase_of), m.map(phrase_of), stack_of([pixel_font]), lines + 1)
}

// Puts a mark in place of the ^, which is in the text or in its blank's value.
fn compare_with_unmarked(text: Str, n: Str, mark: Str) {
  place = text.replace(`{n}`, n).cut('^').0.replace(" ", "").char_count()
  stops = [mark, ""].map(it => {
    stops_in(text.replace("^", it), n.replace("^", it), ["a"]).0.filter(stop => stop.0 != place)
  })

  expect (text, n, stops[0]) == (text, n, stops[1])
}

test "a joiner or a soft hyphen changes no break but the one where it stands" {
  set_time_limit(120s)
  mark = each("\u{2060}", "\u{ad}")
  (text, n) = each(
    ("aX^Y Z", "a"),
    ("aX^YZ", "a"),
    ("^XY Z", "a"),
    ("^X YZ", "a"),
    ("X Y^Za", "a"),
    ("XY^Za", "a"),
    (`a{n}`, "X^Y Z"),
    (`{n}a`, "X Y^Z"),
    (`aX{n} Z`, "^ Y"),
    (`a{n}Y Z`, "X ^"),
    (`a{n}YZ`, "X ^"),
    (`X {n}Za`, "Y ^"),
  )
  for x in seen_kinds {
    for y in seen_kinds {
      for z in seen_kinds {
        filled = [text, n].map(it => {
          it.replace("X", "{x}").replace("Y", "{y}").replace("Z", "{z}")
        })

        compare_with_unmarked(filled[0], filled[1], mark)
      }
    }
  }
}
