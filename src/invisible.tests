test "trimming keeps the invisible characters at the edges, and every space in the middle" {
  expect trim_spaces(" \u{200f} \ta \u{200f} b \u{2060}\r") == "\u{200f}a \u{200f} b\u{2060}"
  expect trim_spaces(" \u{a0}a\u{3000} ") == "\u{a0}a\u{3000}"
}

test "what's drawn of a trimmed text has no spaces around it, and lacks nothing else" {
  edge = each("", " ", "\t", "\n", "\u{b}", "\u{c}", "\r", "\u{a0}", "\u{200f}", " \u{2060} ")
  text = "{edge}{each("", "a", "a b")}{edge}"
  expect strip(trim_spaces(text)) == strip(text).trim()
}
