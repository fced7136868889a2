// A layout designer's file of boxes, each with its size, its font and the messages that it shows:
//
//     box warning 220x60 sans
//       show low_fuel door_open
//     [end]
import ./source { SourceLine }

pub data TextBox { width: u32, height: u32, font: Text }

// One message in one box.
pub data Slot { box: Text, message: Text }
pub data Layout { slots: Map<Slot, TextBox> }

pub fn parse(contents: [u8]) -> Layout {
  var slots = Map<Slot, TextBox>(), names = Set<Text>(), latest: (Text, TextBox)? = none
  for line in source.lines(contents) {
    words = line.text.words().list()
    match words {
      ["box", name, size, font] => {
        if not names.add(line.name(name)) { fail line.error("the box {name} is given twice") }
        latest = (name, parse_box(line, size, font))
      }
      ["show", _, ..] => {
        (name, box) = latest else fail line.error("`show` has to come after a `box`")
        for message in words[1..] { slots[Slot { box: name, message: line.name(message) }] = box }
      }
      else => fail line.error("expected `box NAME WIDTHxHEIGHT FONT` or `show MESSAGE...`")
    }
  }

  Layout { slots }
}

fn parse_box(line: SourceLine, size: Str, font: Str) -> TextBox {
  (width, some(height)) = size.cut('x') else fail line.error("`{size}` isn't a size like 220x60")
  TextBox { width: line.pixels(width), height: line.pixels(height), font: line.name(font) }
}
