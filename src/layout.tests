import ./source { SyntaxError }

test "a box has the messages that are listed below it" {
  layout = parse("box a 20x10 sans\n show m n\n show o\nbox b 5x6 bold\n show m\n[end]\n")
  expect layout.slots.map((slot, box) => "{slot.box} {slot.message} {box.width} {box.font}")
    == ["a m 20 sans", "a n 20 sans", "a o 20 sans", "b m 5 bold"]
}

test "a line that's wrong is refused" {
  line = each("box a 1x1 f", "box b 1 f", "box b 1x f", "box b 1.5x2 f", "box b 1x1", "show", "m")
  expect parse("box a 1x1 f\n{line}\n[end]\n") fails SyntaxError { line_number: 2, .. }
  expect parse("show m\n[end]\n") fails SyntaxError { line_number: 1, .. }
}

test "each box has its own `use` lines, before or after its messages" {
  layout =
    parse("box a 1x1 f\nuse g for de fi\nshow m\nuse h for ja\nbox b 1x1 f\nuse h for de\n[end]\n")
  expect layout.uses["a"] == Map.of_pairs([("de", "g"), ("fi", "g"), ("ja", "h")])
  expect layout.uses["b"] == Map.of_pairs([("de", "h")])
}

test "a box names a language once" {
  lines =
    each("show m\nuse g for de de", "use g for de\nuse g for de", "use g for de\nuse h for fi de")
  expect parse("box a 1x1 f\n{lines}\n[end]\n") fails SyntaxError {
    line_number: 3,
    reason: "this box names the language de twice",
  }
}

test "a `use` that's wrong is refused, and so is one before any box" {
  rest = each("", "g", "g for", "g in de", "for de", "g/h for de", "g for de,fi")
  expect parse("box a 1x1 f\nuse {rest}\n[end]\n") fails SyntaxError { line_number: 2, .. }
  expect parse("use g for de\nbox a 1x1 f\n[end]\n") fails SyntaxError { line_number: 1, .. }
}
