import unicode

test "a file has a fallback, blanks and messages" {
  german = parse("fallback en\n\{range} = 0..999\nlow_fuel = a = \{range} # km\n[end]\n")
  expect german.fallback == "en"
  expect german.blanks.keys() == ["range"] and german.messages.keys() == ["low_fuel"]
  expect german.messages["low_fuel"].words.size == 5
}

test "a line that's wrong is refused" {
  line = each("a = again", `{b} = 2`, "fallback fr", "words alone", "c =", "c d = x", `{c = 1`)
  expect parse("fallback en\na = x\n\{b} = 1\n{line}\n[end]\n") fails SyntaxError {
    line_number: 4,
    ..,
  }
}

test "a file may replace each font once" {
  lines = "replace sans with gothic\nreplace bold with gothic\nreplace = Replace it with care\n"
  japanese = parse("{lines}[end]\n")
  expect japanese.replacements == Map.of_pairs([("sans", "gothic"), ("bold", "gothic")])
  expect japanese.messages.keys() == ["replace"]
  expect parse("{lines}replace sans with {each("gothic", "sans")}\n[end]\n") fails SyntaxError {
    line_number: 4,
    reason: "the font sans is replaced twice",
  }
}

test "a replacement that's wrong is refused" {
  rest = each("", "a", "a with", "a by b", "a with b c", "a/b with c", "a with b/c")
  expect parse("replace {rest}\n[end]\n") fails SyntaxError { line_number: 1, .. }
}

fn vetted(line: Str) -> Text? {
  vet("{line}\n[end]\n") catch e { return e.reason }
  none
}

const empty_reason = "m is empty; leave it out to use the fallback's"

test "a message of any space, line break or invisible character is empty" {
  property = each("White_Space", "Default_Ignorable_Code_Point")
  for range in (unicode.property_ranges(property) else panic("a property's name")).chunks(2) {
    for code in range[0]..=range[1] {
      expect vetted("m = {Char.of(u32(code)) else continue}") == empty_reason
    }
  }

  expect vetted("m = {each(`\n`, `\-`, `\/`, `\_`, `\_ \n\- \/`)}") == empty_reason
}

test "a message with anything to show isn't empty, and nor is a blank's value" {
  shown = each("n", "-", `{a}`, `\\`, `\\n`, `\{`, "\u{301}")
  expect vetted(`m = \_` + shown + `\n`) is none
  expect vetted("\{a} = \u{a0}") is none
}
