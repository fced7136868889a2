// The languages, fonts and layouts of one folder, and the combinations that they make.
import ./fallbacks
import ./files { Edit, FileId }
import ./font { Font }
import ./language { Language }
import ./layout { Layout, Slot, TextBox }

// One box of one layout, with one of its messages.
pub data Spot { layout: Text, slot: Slot }
pub data Combination { language: Text, spot: Spot }

// The files are shared, so a copy is cheap.
pub data Project {
  languages: Map<Text, Frozen<Language>> = Map(),
  fonts: Map<Text, Frozen<Font>> = Map(),
  layouts: Map<Text, Frozen<Layout>> = Map(),
}

// The two projects differ in no file but the one that the change names.
pub spec fn differ_only_by(before: Project, after: Project, change: Edit) -> Bool {
  match change {
    :language(name, _) => identical(before.fonts, after.fonts)
      and identical(before.layouts, after.layouts)
      and every other: Text {
        other == name or identical(before.languages.get(other), after.languages.get(other))
      }
    :font(name, _) => identical(before.languages, after.languages)
      and identical(before.layouts, after.layouts)
      and every other: Text {
        other == name or identical(before.fonts.get(other), after.fonts.get(other))
      }
    :layout(name, _) => identical(before.languages, after.languages)
      and identical(before.fonts, after.fonts)
      and every other: Text {
        other == name or identical(before.layouts.get(other), after.layouts.get(other))
      }
  }
}

pub spec fn includes(project: Project, change: Edit) -> Bool {
  match change {
    :language(name, contents) => identical(project.languages.get(name), contents)
    :font(name, contents) => identical(project.fonts.get(name), contents)
    :layout(name, contents) => identical(project.layouts.get(name), contents)
  }
}

// What the project has for a file, as the edit that would put it there.
pub spec fn Project.version(self, file: FileId) -> Edit {
  match file.kind {
    :language => :language(file.name, @languages.get(file.name))
    :font => :font(file.name, @fonts.get(file.name))
    :layout => :layout(file.name, @layouts.get(file.name))
  }
}

pub fn Project.apply(edit self, change: Edit) {
  claim includes(self, change) and differ_only_by(old self, self, change)
  claim every file: FileId {
    identical(@version(file), if file == change.file() { change } else { (old self).version(file) })
  }

  match change {
    :language(name, contents) => set_file(edit @languages, name, contents)
    :font(name, contents) => set_file(edit @fonts, name, contents)
    :layout(name, contents) => set_file(edit @layouts, name, contents)
  }
}

fn set_file<T: Owned + Copy>(edit files: Map<Text, T>, name: Str, contents: T?) {
  if contents is some(parsed) { files[name] = parsed } else { files.swap_remove(name) }
}

pub fn Project.spots(self) -> Set<Spot> {
  claim every spot: Spot { result.has(spot) or @box(spot) is none }

  var spots = Set<Spot>()
  for name, layout in @layouts {
    invariant every spot: Spot {
      spots.has(spot) or _rest.has(spot.layout) or @box(spot) is none
    }

    add_spots(edit spots, name, layout.value)
  }

  spots
}

fn add_spots(edit spots: Set<Spot>, name: Text, layout: Layout) {
  claim every spot: Spot {
    if (old spots).has(spot) or (spot.layout == name and layout.slots.has(spot.slot)) {
      spots.has(spot)
    }
  }

  for slot, _ in layout.slots {
    invariant every spot: Spot {
      if (old spots).has(spot)
          or (spot.layout == name and layout.slots.has(spot.slot) and not _rest.has(spot.slot)) {
        spots.has(spot)
      }
    }

    spots.add(Spot { layout: name, slot })
  }
}

pub fn Project.combination_count(self) -> Int {
  @languages.size * @layouts.values().sum(layout => layout.slots.size)
}

pub fn Project.box(self, spot: Spot) -> read TextBox? {
  (try @layouts.get(spot.layout)).slots.get(spot.slot)
}

// Returns a language and those that it borrows from, nearest first.
pub fn Project.chain(self, language: Str) -> List<Text> { fallbacks.chain(@languages, language) }

// The files of the languages in a chain.
pub fn Project.lineage(self, chain: [Text]) -> List<Frozen<Language>> {
  chain.filter_map(name => @languages.get(name))
}

pub fn Project.has(self, combination: Combination) -> Bool {
  @languages.has(combination.language) and @box(combination.spot) is not none
}

pub fn Project.combinations(self) -> Set<Combination> {
  claim every each: Combination { result.has(each) or not @has(each) }

  var all = Set<Combination>()
  spots = @spots()
  for language, _ in @languages {
    invariant every each: Combination {
      all.has(each) or _rest.has(each.language) or not @has(each)
    }

    spec earlier = all
    for spot in spots {
      invariant every each: Combination {
        if earlier.has(each)
            or (each.language == language and spots.has(each.spot) and not _rest.has(each.spot)) {
          all.has(each)
        }
      }

      all.add(Combination { language, spot })
    }
  }

  all
}
