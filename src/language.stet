// A translator's file of messages, and of the values that their blanks allow:
//
//     fallback en
//     replace sans with narrow
//     {range} = 0..999
//     low_fuel = Noch {range} km
//     [end]
import ./blank { Blank }
import ./fallbacks { Borrower }
import ./message { Message }
import ./source { SourceLine, SyntaxError }

pub data Language {
  fallback: Text? = none,
  replacements: Map<Text, Text> = Map(),  // the font to use, by the box's font
  messages: Map<Text, Frozen<Message>> = Map(),
  blanks: Map<Text, Frozen<Blank>> = Map(),
}

pub Language is Borrower {
  fn next_name(self) -> Text? { @fallback }
}

pub fn parse(contents: [u8]) -> Language {
  var language = Language {}
  for line in source.lines(contents) {
    (key, rest) = line.text.cut('=')
    if rest is some(value) {
      language.define(line, key.trim(), value.trim())
      continue
    }

    match key.words().list() {
      ["fallback", name] => {
        if language.fallback is not none { fail line.error("the fallback is given twice") }
        language.fallback = line.name(name)
      }
      ["replace", font, "with", other] => {
        if language.replacements.put(line.name(font), line.name(other)) is not none {
          fail line.error("the font {font} is replaced twice")
        }
      }
      ["replace", ..] => fail line.error("expected `replace FONT with FONT`")
      else => fail line.error("expected `NAME = TEXT` or `fallback LANGUAGE`")
    }
  }

  language
}

fn Language.define(edit self, line: SourceLine, key: Str, value: Str) {
  if value.is_empty() { fail empty_error(line, key) }

  is_repeat = if key.strip_prefix("\{") is some(opened) and opened.strip_suffix("}") is some(name) {
    @blanks.put(line.name(name), Frozen.of(blank.parse(line, value))) is not none
  } else {
    @messages.put(line.name(key), Frozen.of(message.parse(line, value))) is not none
  }

  if is_repeat { fail line.error("{key} is given twice") }
}

// Refuses a message that shows nothing, since a blank warning would always fit.
pub fn vet(contents: [u8]) {
  for line in source.lines(contents) {
    (key, some(value)) = line.text.cut('=') else continue
    if not key.starts_with("\{") and message.shows_nothing(value) {
      fail empty_error(line, key.trim())
    }
  }
}

fn empty_error(line: SourceLine, key: Str) -> SyntaxError {
  line.error("{key} is empty; leave it out to use the fallback's")
}
