test "only the three kinds of file count" {
  expect FileId.of("de-AT.messages") == FileId { kind: :language, name: "de-AT" }
  expect FileId.of(each("de.messages~", ".#de.messages", ".font", "notes.txt")) is none
}
