// Helpers that the tests of several modules share.
import ./files { Edit, FileId }
import ./font { FontStack, NamedFont }
import ./project { Project }

pub fn file_id(file_name: Str) -> FileId { FileId.of(file_name) else panic("a test's file name") }

// A file's contents, from its lines with semicolons between them.
pub fn file(lines: Str) -> Text { "{lines.replace("; ", "\n")}\n[end]\n" }

pub fn saving(file_name: Str, lines: Str) -> Edit { Edit.parse(file_id(file_name), file(lines)) }

// Fonts that are named f0, f1 and so on, from the lines of each.
pub fn stack_of(fonts: [Str]) -> FontStack {
  FontStack {
    fonts: List.filled_by(fonts.size, at => NamedFont {
      name: "f{at}",
      font: Frozen.of(font.parse(file(fonts[at]))),
    }),
  }
}

pub fn project_of(files: [(Str, Str)]) -> Project {
  var made = Project {}
  for (file_name, lines) in files { made.apply(saving(file_name, lines)) }
  made
}

// Every letter is 10 pixels wide, so the box holds one line of five.
pub const sans = "line-height 10; space..~ 10"
pub const cluster = "box top 50x10 sans; show oil speed"
