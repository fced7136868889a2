import ./source { SyntaxError }

test "a box has the messages that are listed below it" {
  layout = parse("box a 20x10 sans\n show m n\n show o\nbox b 5x6 bold\n show m\n[end]\n")
  expect layout.slots.map((slot, box) => "{slot.box} {slot.message} {box.width} {box.font}")
    == ["a m 20 sans", "a n 20 sans", "a o 20 sans", "b m 5 bold"]
}

test "a line that's wrong is refused" {
  line = each("box a 1x1 f", "box b 1 f", "box b 1x f", "box b 1.5x2 f", "box b 1x1", "show", "m")
  expect parse("box a 1x1 f\n{line}\n[end]\n") fails SyntaxError { line_number: 2, .. }
  expect parse("show m\n[end]\n") fails SyntaxError { line_number: 1, .. }
}
