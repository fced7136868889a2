// A layout designer's file of boxes, each with its size, its font and the messages that it shows:
//
//     box warning 220x60 sans
//       show low_fuel door_open
//       use narrow for de fi
//     [end]
import ./source { SourceLine }

pub data TextBox { width: u32, height: u32, font: Text }

// One message in one box.
pub data Slot { box: Text, message: Text }

// `uses` has the fonts that the `use` lines give, by box and then by language.
pub data Layout { slots: Map<Slot, TextBox>, uses: Map<Text, Map<Text, Text>> }

pub fn parse(contents: [u8]) -> Layout {
  var slots = Map<Slot, TextBox>(), names = Set<Text>(), latest: (Text, TextBox)? = none
  var uses = Map<Text, Map<Text, Text>>()
  for line in source.lines(contents) {
    words = line.text.words().list()
    match words {
      ["box", name, size, font] => {
        if not names.add(line.name(name)) { fail line.error("the box {name} is given twice") }
        latest = (name, parse_box(line, size, font))
      }
      ["show", _, ..] => {
        (name, box) = latest else fail line.error("`show` has to come after a `box`")
        for message in words[1..] { slots[Slot { box: name, message: line.name(message) }] = box }
      }
      ["use", ..] => {
        (name, _) = latest else fail line.error("`use` has to come after a `box`")
        add_use(edit uses.get_or_insert(name, Map()), line, words)
      }
      else => fail line.error("expected `box NAME WIDTHxHEIGHT FONT` or `show MESSAGE...`")
    }
  }

  Layout { slots, uses }
}

fn add_use(edit fonts: Map<Text, Text>, line: SourceLine, words: [Str]) {
  [_, font, "for", _, ..] = words else fail line.error("expected `use FONT for LANGUAGE...`")
  for language in words[3..] {
    if fonts.put(line.name(language), line.name(font)) is not none {
      fail line.error("this box names the language {language} twice")
    }
  }
}

fn parse_box(line: SourceLine, size: Str, font: Str) -> TextBox {
  (width, some(height)) = size.cut('x') else fail line.error("`{size}` isn't a size like 220x60")
  TextBox { width: line.pixels(width), height: line.pixels(height), font: line.name(font) }
}

// Says whether a box or a `use` names this font.
pub fn Layout.names_font(self, name: Text) -> Bool {
  @slots.any((_, box) => box.font == name) or @uses.any((_, fonts) => fonts.values().has(name))
}
