// The text that people read.
import printf
import ./project { Combination }

// As in "de cluster/warning low_fuel: no font sans".
pub fn problem_line(at: Combination, details: Str) -> Text {
  "{at.language} {at.spot.layout}/{at.spot.slot.box} {at.spot.slot.message}: {details}"
}

// File names and messages come from other people, so they mustn't be able to steer a terminal.
pub fn page(lines: [Text]) -> Text {
  var text = ""
  for line in lines { text.add("{printf.replace_control_chars(line)}\n") }
  text
}
