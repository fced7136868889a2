// The languages, fonts and layouts of one folder, and the combinations that they make.
import ./blank { Blank }
import ./fit { Job, Problem, Template, Wording }
import ./font { Font, Metrics }
import ./language { Language }
import ./layout { Layout, Slot, TextBox }
import ./message { Message }

pub table FileKind | extension: Str {
  language         | ".messages"
  font             | ".font"
  layout           | ".layout"
}

// de.messages has the kind `language` and the name "de".
pub data FileId { kind: FileKind, name: Text }

// Returns none for any other file, such as an editor's backup or its hidden lock.
pub fn FileId.of(file_name: Str) -> FileId? {
  if file_name.starts_with(".") { return none }
  for kind in FileKind.all {
    if file_name.strip_suffix(kind.extension) is some(name) { return FileId { kind, name } }
  }

  none
}

pub fn FileId.file_name(self) -> Text { "{@name}{@kind.extension}" }

// What a save does to one file. The contents are none if it was deleted.
pub type Edit =
  | language(Text, Frozen<Language>?)
  | font(Text, Frozen<Font>?)
  | layout(Text, Frozen<Layout>?)

pub fn Edit.parse(file: FileId, contents: [u8]) -> Edit {
  match file.kind {
    :language => :language(file.name, Frozen.of(language.parse(contents)))
    :font => :font(file.name, Frozen.of(font.parse(contents)))
    :layout => :layout(file.name, Frozen.of(layout.parse(contents)))
  }
}

// One box of one layout, with one of its messages.
pub data Spot { layout: Text, slot: Slot }
pub data Combination { language: Text, spot: Spot }

// The files are shared, so a copy is cheap.
pub data Project {
  languages: Map<Text, Frozen<Language>> = Map(),
  fonts: Map<Text, Frozen<Font>> = Map(),
  layouts: Map<Text, Frozen<Layout>> = Map(),
}

pub fn Project.apply(edit self, change: Edit) {
  match change {
    :language(name, contents) => set_file(edit @languages, name, contents)
    :font(name, contents) => set_file(edit @fonts, name, contents)
    :layout(name, contents) => set_file(edit @layouts, name, contents)
  }
}

fn set_file<T: Owned + Copy>(edit files: Map<Text, T>, name: Str, contents: T?) {
  if contents is some(parsed) { files[name] = parsed } else { files.swap_remove(name) }
}

pub fn Project.spots(self) -> Set<Spot> {
  var spots = Set<Spot>()
  for name, layout in @layouts {
    for slot, _ in layout.slots { spots.add(Spot { layout: name, slot }) }
  }

  spots
}

pub fn Project.combination_count(self) -> Int {
  @languages.size * @layouts.values().sum(layout => layout.slots.size)
}

pub fn Project.box(self, spot: Spot) -> read TextBox? {
  (try @layouts.get(spot.layout)).slots.get(spot.slot)
}

// Returns a language and those that it borrows from, nearest first. The chain ends at a fallback
// that has no file, or that leads round in a circle.
pub fn Project.chain(self, language: Str) -> List<Text> {
  var chain = List<Text>(), name = Text(language)
  while not chain.has(name) and @languages.get(name) is some(found) {
    chain.push(name)
    name = found.fallback else break
  }

  chain
}

fn Project.find_message(self, chain: [Text], id: Str) -> Frozen<Message>? {
  for name in chain {
    if @languages.get(name) is some(language) and language.messages.get(id) is some(message) {
      return message
    }
  }

  none
}

fn Project.find_blank(self, chain: [Text], id: Str) -> Frozen<Blank>? {
  for name in chain {
    if @languages.get(name) is some(language) and language.blanks.get(id) is some(blank) {
      return blank
    }
  }

  none
}

// A borrowed message still uses the borrower's own blanks, so en-US can have its speeds in mph.
pub fn Project.wording(self, chain: [Text], id: Str) -> Wording {
  message = @find_message(chain, id) else return :no_text
  var blanks = List<Frozen<Blank>>(), undefined = List<Text>()
  for name in message.blanks {
    if @find_blank(chain, name) is some(blank) { blanks.push(blank) } else { undefined.push(name) }
  }

  if undefined.is_empty() {
    :found(Template { message, blanks })
  } else {
    :undefined_blanks(undefined)
  }
}

pub fn Project.metrics(self, font: Str, wording: Wording) -> Metrics? {
  (try @fonts.get(font)).metrics(wording.letters())
}

// Returns none if the project has no such combination.
pub fn Project.job(self, combination: Combination) -> Job? {
  if not @languages.has(combination.language) { return none }
  box = try @box(combination.spot)
  wording = @wording(@chain(combination.language), combination.spot.slot.message)
  Job { box, metrics: @metrics(box.font, wording), wording }
}

pub fn Project.problems_of(self, combination: Combination) -> List<Problem> {
  fit.judge(@job(combination) else return [])
}

// The complete recheck. It leaves out the combinations that have no problems.
pub fn Project.check_all(self) -> Map<Combination, List<Problem>> {
  var found = Map<Combination, List<Problem>>()
  spots = @spots()
  for language, _ in @languages {
    for spot in spots {
      combination = Combination { language, spot }
      problems = @problems_of(combination)
      if not problems.is_empty() { found[combination] = problems }
    }
  }

  found
}
