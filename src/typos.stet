// Lines that are allowed, but do nothing, and so may let text pass in the wrong font.
import ./files { FileId }
import ./project { Project }

// Returns a warning for each file and name. `files` are all that are there, even if they can't be
// used.
pub fn warnings(project: Project, files: [FileId]) -> Set<Text> {
  present = Set.of(files)
  var lines = Set<Text>()
  for name, language in project.languages {
    file = FileId { kind: :language, name }.file_name()
    if language.fallback is some(other)
        and not present.has(FileId { kind: :language, name: other }) {
      lines.add("{file}: no language {other}")
    }

    for font, _ in language.replacements {
      if not present.has(FileId { kind: :font, name: font }) { lines.add("{file}: no font {font}") }
    }

    if language.messages.has("fallback") {
      lines.add("{file}: not a fallback, but a message named `fallback`")
    }
  }

  for name, layout in project.layouts {
    for _, fonts in layout.uses {
      for language, _ in fonts {
        if not present.has(FileId { kind: :language, name: language }) {
          lines.add("{FileId { kind: :layout, name }.file_name()}: no language {language}")
        }
      }
    }
  }

  lines
}
