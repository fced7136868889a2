import ./samples { stack_of }

test "letters, codes and ranges, where a later line wins" {
  font = parse("line-height 24\nspace 6\na..c 10\nb 4\nU+0023 9\n. 3\nß 12\n[end]\n")
  expect font.line_height == 24
  expect font.widths
    == Map.of_pairs([(' ', 6), ('a', 10), ('b', 4), ('c', 10), ('#', 9), ('.', 3), ('ß', 12)])
}

test "a line that's wrong is refused" {
  line = each("a", "a 1.5", "a -1", "a 4294967296", "ab 1", "z..a 1", "U+D800 1", "line-height 9")
  expect parse("line-height 24\n{line}\n[end]\n") fails SyntaxError { line_number: 2, .. }
}

test "a font may have one fallback" {
  expect parse("fallback 12\nline-height 9\n[end]\n").fallback == "12"
  expect parse("fallback a\nline-height 9\nfallback {each("a", "b")}\n[end]\n") fails SyntaxError {
    line_number: 3,
    reason: "the fallback is given twice",
  }

  expect parse("line-height 9\nfallback {each("", "a b", "a/b")}\n[end]\n") fails SyntaxError {
    line_number: 2,
    ..,
  }
}

test "a font needs a line height" {
  expect parse(each("a 1\n[end]\n", "line-height 0\n[end]\n")) fails SyntaxError { .. }
}

test "a comment that reads as a width is refused, even after the end" {
  line = each("# 20", "#..& 20", "# 2027", "  #\t0 \r", "#..U+7E 9")
  expect vet(each("a 1\n{line}\n[end]\n", "[end]\n{line}")) fails SyntaxError { line_number: 2, .. }
}

test "a comment is refused just if it would be a width with another sign in place of its #" {
  rest = each("", "#", "20", "..", "..&", "..!", "..space", "..U+7E", " Sans")
    + each("", " 20", " 20 px", " -1", " 1.5", " 4294967296")
  is_comment = {
    vet("#{rest}\n[end]\n")
    true
  } catch _ {
    false
  }

  is_valid = {
    _ = parse("line-height 9\n${rest}\n[end]\n")
    true
  } catch _ {
    false
  }

  expect is_comment != is_valid
}

test letter_name {
  'ß'      => "ß (U+00DF)"
  ' '      => "space (U+0020)"
  '\u{a0}' => "U+00A0"
}

test "a missing letter is listed, and takes no room" {
  metrics = stack_of(["line-height 24; a 10"]).metrics(['a', 'ß'])
  expect metrics.missing() == ['ß'] and metrics.width("aßa") == 20
}

test "a letter comes from the nearest font that has it, and only lenders make the lines taller" {
  fonts = stack_of([
    "line-height 10; a 1",
    "line-height 14; a..b 20",
    "line-height 99; a..b 300",
    "line-height 6; a..c 4000",
  ])
  (text, width, line_height, lenders) =
    each(("a", 1, 10, ""), ("ab", 21, 14, "f1"), ("c", 4000, 10, "f3"), ("cdba", 4021, 14, "f1 f3"))
  metrics = fonts.metrics(text.char_list())
  expect metrics.width(text) == width and metrics.line_height == line_height
  expect metrics.lenders.join(" ") == lenders
}
