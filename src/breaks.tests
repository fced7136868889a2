test "no special character is in two rows" {
  expect specials.size == Special.all.sum(row => row.letters.char_count())
}
