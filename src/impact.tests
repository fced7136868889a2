import ./samples { project_of, sans, saving }

// Austrian German borrows from German, which borrows from English.
fn car() -> Project {
  project_of([
    ("sans.font", sans),
    ("bold.font", sans),
    ("cluster.layout", "box top 50x10 sans; show oil speed"),
    ("hud.layout", "box top 50x10 bold; show speed"),
    ("en.messages", `oil = Oil; speed = {n}km; {n} = 0..2`),
    ("de.messages", "fallback en; oil = Oel"),
    ("at.messages", `fallback de; {n} = 7..9`),
  ])
}

fn affected_by(change: Edit, before: Project = car()) -> Text {
  var after = copy before
  after.apply(change)
  names = affected(before, after, change)
    .map(each => "{each.language}/{each.spot.layout}/{each.spot.slot.message}")
  names.sorted().join(" ")
}

fn saved(file_name: Str, lines: Str) -> Text { affected_by(saving(file_name, lines)) }

test "an edited message affects the languages that borrow it, however distantly" {
  expect saved("en.messages", `oil = Oil; speed = {n} km; {n} = 0..2`)
    == "at/cluster/speed at/hud/speed de/cluster/speed de/hud/speed en/cluster/speed en/hud/speed"
  expect saved("de.messages", "fallback en; oil = Oel!") == "at/cluster/oil de/cluster/oil"
}

test "a language with its own message or blank isn't affected" {
  expect saved("en.messages", `oil = Oil!; speed = {n}km; {n} = 0..2`) == "en/cluster/oil"
  expect saved("en.messages", `oil = Oil; speed = {n}km; {n} = 0..3`)
    == "de/cluster/speed de/hud/speed en/cluster/speed en/hud/speed"
}

test "a changed or deleted fallback affects what was borrowed through it" {
  expect saved("at.messages", `fallback en; {n} = 7..9`) == "at/cluster/oil"
  expect affected_by(:language("de", none))
    == "at/cluster/oil at/cluster/speed at/hud/speed de/cluster/oil de/cluster/speed de/hud/speed"
}

test "a letter's width affects the messages that use that letter in that font" {
  expect saved("sans.font", "{sans}; e 11") == "at/cluster/oil de/cluster/oil"
  expect saved("bold.font", "{sans}; 8 11") == "at/hud/speed"
  expect saved("bold.font", "{sans}; e 11") == ""
}

test "a layout affects the boxes that changed" {
  expect saved("hud.layout", "box top 50x10 bold; show speed oil")
    == "at/hud/oil de/hud/oil en/hud/oil"
  expect saved("hud.layout", "box top 49x10 bold; show speed")
    == "at/hud/speed de/hud/speed en/hud/speed"
  expect saved("hud.layout", "# a note; box top 50x10 bold; show speed") == ""
}

test "a replacement affects the boxes with that font, in the languages that inherit it" {
  expect saved("de.messages", "fallback en; oil = Oel; replace bold with sans")
    == "at/hud/speed de/hud/speed"
  expect saved("de.messages", "fallback en; oil = Oel; replace bold with bold") == ""
}

test "a `use` affects its box, in the languages that it names and those that borrow from them" {
  hud = "box top 50x10 bold; show speed"
  expect saved("hud.layout", "{hud}; use sans for de") == "at/hud/speed de/hud/speed"
  expect saved("hud.layout", "{hud}; use sans for en; use bold for de") == "en/hud/speed"
  expect saved("hud.layout", "{hud}; use sans for fi") == ""
}

test "a font affects just the messages that borrow from it, however far along the chain it is" {
  var before = car()
  before.apply(saving("bold.font", "line-height 10; space..7 10; a..z 10; fallback near"))
  before.apply(saving("near.font", "line-height 10; fallback far"))
  expect affected_by(saving("far.font", sans), before) == "at/hud/speed"

  before.apply(saving("far.font", sans))
  expect affected_by(saving("far.font", "{sans}; 8 11"), before) == "at/hud/speed"
  expect affected_by(saving("far.font", "{sans}; 7 11; fallback gone"), before) == ""
  expect affected_by(saving("near.font", "line-height 99; fallback far"), before) == ""
  expect affected_by(:font(each("near", "far"), none), before) == "at/hud/speed"
}
