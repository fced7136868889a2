import ./blank
import ./fit { Template }
import ./source { SyntaxError }

fn parsed(text: Str) -> Message { parse(SourceLine { number: 1, text }, text) }

// Shows a break as |, one that needs a hyphen as ~ and a forced one as $. Each blank is a digit.
fn shown(text: Str) -> Text {
  message = parsed(text)
  digit = Frozen.of(blank.parse(SourceLine { number: 1, text }, "0..9"))
  template = Template { message: Frozen.of(message), blanks: message.blanks.map(_ => digit) }
  var out = ""
  for word in template.settled().words {
    for part in word.parts {
      out.add(match part {
        :letters(letters) => copy letters
        :blank(name, _) => "<{name}>"
      })
    }

    out.add(word.gap)
    out.add(match word.ending {
      :may_break => "|"
      :soft_hyphen => "~"
      :must_break => "$"
    })
  }

  out
}

test shown {
  `Stop ! ( now ) {n} %`   => "Stop ! |( now ) |<n> %$"
  `A-4 -{n} „x“ y`         => "A-4 |-<n> |„x“ |y$"
  `a\- b\n c\n`            => "a |b$ c$"
  `「チェック」、油`       => "「チェッ|ク」、|油$"
  `ABS警告128`             => "ABS|警|告|128$"
  `연료 부족`              => "연료 |부족$"
  `Fuel  low`              => "Fuel  |low$"
  `Max {speed} km/h`       => "Max |<speed> |km/h$"
  `{speed}\_km/h, {a}{b}%` => "<speed>\u{a0}km/h, |<a><b>%$"
  `Reifen\-druck`          => "Reifen~druck$"
  `Stop! \n\nNow`          => "Stop!$$Now$"
  `self-test`              => "self-|test$"
  `燃料が{n}。`            => "燃|料|が|<n>。$"
  `น้ำมัน\/ต่ำ`               => "น้ำมัน|ต่ำ$"
  `\{a\} \\`               => `{a} |\$`
}

test "an invisible character doesn't let a line break at punctuation, or at a joiner" {
  expect shown("燃\u{200e}。") == "燃。$" and shown("「\u{200e}燃") == "「燃$"
  expect shown("a \u{200f}!") == "a !$" and shown(`(\/a`) == "(a$"
  joiner = each('\u{200d}', '\u{2060}', '\u{feff}')
  expect shown("燃{joiner}料") == "燃料$" and shown("a{joiner} b") == "a |b$"
}

test "a mark, a quote or a word's opening hyphen isn't left at the edge of a line" {
  expect shown("ｶﾞ") == "ｶﾞ$" and shown("燃｡") == "燃｡$" and shown("कम ।") == "कम ।$"
  expect shown(`"燃"`) == `"燃"$` and shown("Mode « Sport »") == "Mode |« Sport »$"
  expect shown("Motoröl und -filter") == "Motoröl |und |-filter$" and shown("ה-ABS") == "ה-ABS$"
  expect shown("im »Sport« Modus") == "im |»Sport« |Modus$"
}

// The visible characters that have this Unicode property, and need no escape.
fn all_with(property: Str) -> List<Char> {
  var letters = List<Char>()
  for range in (unicode.property_ranges(property) else panic("a property's name")).chunks(2) {
    for code in range[0]..=range[1] { letters.push(Char.of(u32(code)) else continue) }
  }

  letters.filter(letter => not unicode.is_default_ignorable(letter) and letter is not '{' | '}')
}

test "no line begins with a mark or closing punctuation, in any script" {
  before = each("燃", "a ", "a-")
  for letter in all_with(each("Terminal_Punctuation", "Close_Punctuation", "Mark")) {
    expect shown("{before}{letter}") == "{before}{letter}$"
  }
}

test "no line ends with opening punctuation, in any script" {
  after = each("燃", " a")
  for letter in all_with(each("Open_Punctuation", "Initial_Punctuation")) {
    expect shown("{letter}{after}") == "{letter}{after}$"
  }
}

test "every quote stays with what it quotes, and every currency sign with its amount" {
  for letter in all_with(each("Initial_Punctuation", "Final_Punctuation", "Currency_Symbol")) {
    expect shown("{letter}千{letter}") == "{letter}千{letter}$"
  }

  for letter in all_with("Final_Punctuation") { expect shown("a {letter} b") == "a {letter} |b$" }
}

// Unicode calls a few ornamental quotes, an ellipsis and two exclamation marks symbols too.
fn all_signs() -> List<Char> {
  all_with("Symbol").filter(letter => letter is not '❛'..='❠' | '⋯' | '❢' | '❣')
    + "%‰٪％#&*ʻ".char_list()
}

test "in deciding whether a quote opens or closes, every sign is part of the word" {
  for sign in all_signs() {
    expect shown("„a{sign}“ b").ends_with("“ |b$") and shown("a ”{sign}b”").starts_with("a |”")
  }
}

// `text` has an X in place of the sign.
fn expect_same_breaks(text: Str, sign: Char, other: Char) {
  expect shown(text.replace("X", "{sign}"))
    == shown(text.replace("X", "{other}")).replace("{other}", "{sign}")
}

const unit_signs = "%°℃℉‰٪％".char_list()

test "the signs of units all break as % does, whatever is around them" {
  neighbors = "aב8燃-«»(!。+\u{a0}\u{3000}".char_list()
  (sign, gap) = (each(unit_signs), each("", " ", `\/`, `\-`, "\u{2060}"))
  for before in neighbors {
    for after in neighbors {
      expect_same_breaks("a{before}{gap}X{after} b", sign, '%')
      expect_same_breaks("a {before}X{gap}{after}b", sign, '%')
    }
  }
}

// Unicode calls two Japanese sound marks symbols, and they belong to the kana before them.
test "a soft hyphen allows a break before any other sign, as it does before a letter" {
  before = each("a", "8", "燃", "a-", "a+", "(", "«", "a\u{2060}")
  for sign in all_signs() {
    if unit_signs.has(sign) or sign is '゛' | '゜' { continue }
    expect_same_breaks("{before}\\-X", sign, 'z')
  }
}

test "a hyphen begins a word only at the start of a line, or after a space that isn't wide or thin" {
  for start in ["", `a\n`, `a\/`, "a ", `a\_`, "a\u{2007}", "a\u{202f}"] {
    expect shown("{start}-b").ends_with("-b$")
  }

  for letter in all_with(each("Symbol", "Punctuation", "Number", "Modifier_Letter", "Zs")) {
    if letter is '\\' | ' ' | '\u{a0}' | '\u{2007}' | '\u{202f}' { continue }
    expect shown("a{letter}-b").ends_with("-|b$") == (unicode.script(letter) is not :hebrew)
  }
}

test "after a space, a line may begin with % just where it may with a letter, but for digits" {
  for digit in all_with("Decimal_Number") {
    for gap in [" ", "  ", "\u{200f} ", `\/`] { expect not shown("{digit}{gap}%").has('|') }
  }

  for letter in all_with(each("Cased_Letter", "Mark", "Symbol", "Punctuation", "Other_Number")) {
    if letter == '\\' { continue }
    expect shown("a{letter} %1").ends_with("|%1$") == shown("a{letter} b").ends_with("|b$")
  }

  expect shown("燃%") == "燃%$" and shown(`a\-%`) == "a%$" and shown(`a\_%`) == "a\u{a0}%$"
}

test "a half-width character is kept from the start of a line if its usual form is" {
  for code in u32(0xff61)..=0xff9f {
    text = "燃{Char.of(code) else continue}"
    expect shown(text).has('|') == shown(unicode.nfkc(text)).has('|')
  }
}

test "a space that only invisible characters follow takes no room at the end of a line" {
  expect shown("ab \u{200f}") == "ab$" and shown("a \u{200f} b") == "a  |b$"
  expect shown(each(`ab \/cd`, `ab \-cd`)) == "ab |cd$"
}

test "a message lists what it needs of a font and of its language" {
  message = parsed("a\\-b {`{x}`} \u{200f}a{`{x}`}\\nc")
  expect message.letters == ['a', '-', 'b', ' ', 'c'] and message.blanks == ["x"]
}

test "text that's wrong is refused" {
  expect parsed(each(`{a`, `a}`, `{}`, `{a b}`, `a\`, `\q`, `\é`, "a\tb")) fails SyntaxError { .. }
}
