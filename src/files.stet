// The three kinds of file: their names, and what a save of one does to the project.
import ./font { Font }
import ./language { Language }
import ./layout { Layout }

pub table FileKind | extension: Str {
  language         | ".messages"
  font             | ".font"
  layout           | ".layout"
}

// de.messages has the kind `language` and the name "de".
pub data FileId { kind: FileKind, name: Text }

// Returns none for any other file, such as an editor's backup or its hidden lock.
pub fn FileId.of(file_name: Str) -> FileId? {
  if file_name.starts_with(".") { return none }
  for kind in FileKind.all {
    if file_name.strip_suffix(kind.extension) is some(name) { return FileId { kind, name } }
  }

  none
}

pub fn FileId.file_name(self) -> Text { "{@name}{@kind.extension}" }

// What a save does to one file. The contents are none if it was deleted.
pub type Edit =
  | language(Text, Frozen<Language>?)
  | font(Text, Frozen<Font>?)
  | layout(Text, Frozen<Layout>?)

pub spec fn Edit.file(self) -> FileId {
  match self {
    :language(name, _) => FileId { kind: :language, name }
    :font(name, _) => FileId { kind: :font, name }
    :layout(name, _) => FileId { kind: :layout, name }
  }
}

pub fn Edit.parse(file: FileId, contents: [u8]) -> Edit {
  claim if succeeds { result.file() == file }

  match file.kind {
    :language => language.vet(contents)
    :font => font.vet(contents)
    :layout => {}
  }

  Edit.restore(file, contents)
}

// Parses a version from the history. It isn't vetted, since it may be older than those rules.
pub fn Edit.restore(file: FileId, contents: [u8]) -> Edit {
  claim if succeeds { result.file() == file }

  match file.kind {
    :language => :language(file.name, Frozen.of(language.parse(contents)))
    :font => :font(file.name, Frozen.of(font.parse(contents)))
    :layout => :layout(file.name, Frozen.of(layout.parse(contents)))
  }
}

pub fn Edit.deletion(file: FileId) -> Edit {
  match file.kind {
    :language => :language(file.name, none)
    :font => :font(file.name, none)
    :layout => :layout(file.name, none)
  }
}
