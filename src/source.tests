test "comments, blank lines, CR LF and a byte-order mark are passed over" {
  expect lines("\u{feff}# note\r\n\r\n  a b \r\n[end]\r\n# more\n")
    == [SourceLine { number: 3, text: "a b" }]
}

test "a file that's cut short anywhere is refused" {
  whole = "größe = 1\nend = 2\n[end]"
  expect lines(whole).size == 2
  expect lines(whole.bytes[..each(0..whole.size)]) fails SyntaxError { .. }
}

test "an error has its line's number" {
  expect lines("a\n[end]\nb\n") fails SyntaxError { line_number: 3, .. }
  expect lines([u8('\n'), 0xff]) fails SyntaxError { line_number: 2, reason: "not UTF-8" }
}
