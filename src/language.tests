import ./source { SyntaxError }

test "a file has a fallback, blanks and messages" {
  german = parse("fallback en\n\{range} = 0..999\nlow_fuel = a = \{range} # km\n[end]\n")
  expect german.fallback == "en"
  expect german.blanks.keys() == ["range"] and german.messages.keys() == ["low_fuel"]
  expect german.messages["low_fuel"].words.size == 5
}

test "a line that's wrong is refused" {
  line = each("a = again", `{b} = 2`, "fallback fr", "words alone", "c =", "c d = x", `{c = 1`)
  expect parse("fallback en\na = x\n\{b} = 1\n{line}\n[end]\n") fails SyntaxError {
    line_number: 4,
    ..,
  }
}
