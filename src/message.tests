import extra/ucd/breaks as standard
import ./blank
import ./fit { Template }
import ./source { SyntaxError }

fn parsed(text: Str) -> Message { parse(SourceLine { number: 1, text }, text) }

// Shows a break as |, one that needs a hyphen as ~ and a forced one as $. Each blank is a digit.
fn shown(text: Str) -> Text {
  message = parsed(text)
  digit = Frozen.of(blank.parse(SourceLine { number: 1, text }, "0..9"))
  template = Template { message: Frozen.of(message), blanks: message.blanks.map(_ => digit) }
  var out = ""
  for word in template.settled().words {
    for part in word.parts {
      out.add(match part {
        :letters(letters) => copy letters
        :blank(name) => "<{name}>"
      })
    }

    out.add(word.gap)
    out.add(match word.ending {
      :may_break => "|"
      :soft_hyphen => "~"
      :must_break => "$"
    })
  }

  out
}

test shown {
  `Stop ! ( now ) {n} %`   => "Stop ! |( now ) |<n> %$"
  `A-4 -{n} „x“ y`         => "A-4 |-<n> |„x“ |y$"
  `a\- b\n c\n`            => "a |b$ c$"
  `「チェック」、油`       => "「チェッ|ク」、|油$"
  `연료 부족`              => "연료 |부족$"
  `Fuel  low`              => "Fuel  |low$"
  `Max {speed} km/h`       => "Max |<speed> |km/h$"
  `{speed}\_km/h, {a}{b}%` => "<speed>\u{a0}km/h, |<a><b>%$"
  `Reifen\-druck`          => "Reifen~druck$"
  `Stop! \n\nNow`          => "Stop!$$Now$"
  `self-test`              => "self-|test$"
  `燃料が{n}。`            => "燃|料|が|<n>。$"
  `น้ำมัน\/ต่ำ`               => "น้ำมัน|ต่ำ$"
  `\{a\} \\`               => `{a} |\$`
}

test "an invisible character doesn't let a line break at punctuation, or at a joiner" {
  expect shown("燃\u{200e}。") == "燃。$" and shown("「\u{200e}燃") == "「燃$"
  expect shown("a \u{200f}!") == "a !$" and shown(`(\/a`) == "(a$"
  joiner = each('\u{200d}', '\u{2060}', '\u{feff}')
  expect shown("燃{joiner}料") == "燃料$" and shown("a{joiner} b") == "a |b$"
}

test "a mark, a quote or a word's opening hyphen isn't left at the edge of a line" {
  expect shown("ｶﾞ") == "ｶﾞ$" and shown("燃｡") == "燃｡$" and shown("कम ।") == "कम ।$"
  expect shown(`"燃"`) == `"燃"$` and shown("Mode « Sport »") == "Mode |« Sport »$"
  expect shown("Motoröl und -filter") == "Motoröl |und |-filter$"
}

// The text has no escapes, blanks or invisible characters.
fn expect_standard_breaks(text: Str) {
  allowed = standard.line_segments(text).map(segment => Int(segment.offset))
  var at = 0
  for word in shown(text).split('|') {
    expect (text, at, allowed.has(at)) == (text, at, true)
    at += word.size
  }
}

fn is_plain(letter: Char) -> Bool {
  unicode.is_printable(letter)
    and not unicode.is_default_ignorable(letter)
    and letter is not '{' | '}' | '\\' | '|'
}

test "no character has a break beside it that Unicode forbids" {
  set_time_limit(120s)
  (before, after) = each(("燃", "燃"), ("a ", " a"), ("a-", "-a"))
  for code in u32(0)..0x10000 {
    if Char.of(code) is some(letter) and is_plain(letter) {
      expect_standard_breaks("{before}{letter}{after}")
    }
  }
}

const assorted = "a א1燃ｶﾞ-–—«»„“\"(「)。｡!%$/\u{a0}\u{301}ก ".char_list()

test "nor has any run of characters" (picks: List<u8>) {
  text = picks.map(pick => "{assorted[Int(pick) % assorted.size]}").join("")
  if not text.is_blank() { expect_standard_breaks(text.trim()) }
}

test "a space that only invisible characters follow takes no room at the end of a line" {
  expect shown("ab \u{200f}") == "ab$" and shown("a \u{200f} b") == "a  |b$"
  expect shown(each(`ab \/cd`, `ab \-cd`)) == "ab |cd$"
}

test "a message lists what it needs of a font and of its language" {
  message = parsed("a\\-b {`{x}`} \u{200f}a{`{x}`}\\nc")
  expect message.letters == ['a', '-', 'b', ' ', 'c'] and message.blanks == ["x"]
}

test "text that's wrong is refused" {
  expect parsed(each(`{a`, `a}`, `{}`, `{a b}`, `a\`, `\q`, `\é`, "a\tb")) fails SyntaxError { .. }
}
