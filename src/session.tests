import codec
import ./fit { Fault }
import ./folder { Reading }
import ./ledger { Action, News }
import ./model {
  FontFile, FontName, LanguageName, LayoutName, Model, ModelBox, ModelLanguage, ModelLayout,
  ModelProblem, Survey,
}
import ./project { Combination }
import ./recheck { check_all }
import ./samples { cluster, file, file_id, sans }
import ./text_model { ModelFont }

fn sighting(file_name: Str, reading: Reading, second: Int = 0) -> Sighting {
  Sighting { file: file_id(file_name), reading, time: Moment.from_seconds(second) }
}

fn written(lines: Str) -> Reading { :contents(file(lines).into_bytes()) }

fn started(sightings: [Sighting]) -> Session {
  var intake = Intake(1m)
  intake.observe(sightings, 0s)
  (Session.start(intake, Moment.epoch()) else panic("a test's files are usable")).0
}

// A file's whole contents, or none for its deletion.
type Change =
  | language(LanguageName, ModelLanguage?)
  | font(FontName, FontFile?)
  | layout(LayoutName, ModelLayout?)

// What may happen to a file on its way to being saved.
type Mishap = vanishes | is_cut_short(u16) | is_unreadable | watcher_restarts

// A save, and what befalls its file first.
data TestSave { mishaps: List<Mishap> where it.size <= 2, change: Change }

// Saves that one scan reads together.
type SaveGroup = List<TestSave> where 1 <= it.size <= 3
type SaveGroups = List<SaveGroup> where it.size <= 12

fn set<K: Key + Copy, V: Owned + Copy>(edit files: Map<K, V>, name: K, contents: V?) {
  from name

  if contents is some(it) { files[name] = it } else { files.swap_remove(name) }
}

fn Change.make(self, edit world: Model) {
  match self {
    :language(name, contents) => set(edit world.languages, name, contents)
    :font(name, contents) => set(edit world.fonts, name, contents)
    :layout(name, contents) => set(edit world.layouts, name, contents)
  }
}

// Returns the file's name and its lines.
fn Change.file(self) -> (Text, Text?) {
  match self {
    :language(name, contents) => ("{name}.messages", contents?.lines())
    :font(name, contents) => ("{name}.font", contents?.lines())
    :layout(name, contents) => ("{name}.layout", contents?.lines())
  }
}

fn label(at: Combination, fault: Fault) -> ModelProblem {
  place = "{at.language} {at.spot.layout}/{at.spot.slot.box} {at.spot.slot.message}"
  ModelProblem { place, fault: "{fault}" }
}

// Every run starts with these, so that most saves have text to break or to fix.
fn opening() -> List<SaveGroup> {
  top = ModelBox { width: 9, height: 8, font: :sans, shows_speed: true }
  side = ModelBox { width: 6, height: 12, font: :bold, shows_speed: true }
  plain = ModelFont {
    height: 4,
    widths: Map.of_pairs([(:one, 1), (:eight, 4), (:han, none), (:hyphen, none)]),
  }

  heavy = ModelFont { height: 4, widths: Map.of_pairs([(:eight, none), (:han, none)]) }
  tall = ModelFont { height: 5, widths: Map.of_pairs([(:a, 1), (:han, 2), (:eight, none)]) }
  changes: List<Change> = [
    :font(:sans, FontFile { own: plain, fallback: :bold }),
    :font(:bold, FontFile { own: heavy, fallback: :gothic }),
    :font(:gothic, FontFile { own: tall }),
    :layout(:cluster, ModelLayout { boxes: Map.of_pairs([(:top, top), (:side, side)]) }),
    :layout(:hud, ModelLayout { boxes: Map.of_pairs([(:top, side)]) }),
    :language(:en, ModelLanguage {
      oil: [:a, :a, :soft_hyphen, :b, :b, :soft_hyphen, :a],
      speed: [:m, :space, :n, :b],
      n: :past_ten,
      m: :digit,
    }),
    :language(:de, ModelLanguage { fallback: :en, oil: [:han, :kana, :wide_stop, :new_line, :a] }),
    :language(:at, ModelLanguage { fallback: :de, n: :words }),
  ]
  changes.map(change => [TestSave { mishaps: [], change }])
}

// None of a save's mishaps may be news.
fn suffer(edit session: Session, save: TestSave, uptime: Duration) {
  (name, lines) = save.change.file()
  for mishap in save.mishaps {
    whole = file(lines else "").trim_end().bytes
    reading: Reading = match mishap {
      :vanishes => :missing
      :is_cut_short(size) => :contents(whole[..Int(size) % whole.size])
      :is_unreadable => :unreadable("denied")
      :watcher_restarts => {
        (resumed, news) = Session.resume(session.snapshot(), Moment.epoch(), 1m)
        expect news == []
        session = resumed
        continue
      }
    }

    expect session.observe([sighting(name, reading)], uptime) == Outcome {}
  }
}

// A save is known by its file, and by the second in which it was made.
type Blame = (Action, Int)

fn blame_of(save: Save) -> Blame { (save.action, save.time.seconds()) }

test "the list, its origins and the news agree with a model, whatever befalls the saves" (
  groups: SaveGroups,
) {
  set_time_limit(120s)
  var session = started([])
  var world = Model {}, origins = Map<ModelProblem, Blame>(), second = 0
  for hour, group in opening() + groups {
    for save in group { suffer(edit session, save, 1h * hour) }

    // The model takes the saves one at a time, and blames the last that tipped each problem.
    var survey = world.survey()
    var sightings = List<Sighting>()
    var tipped_by = Map<ModelProblem, Blame>()
    before = survey.problems()
    for save in group {
      (name, lines) = save.change.file()
      if sightings.any(seen => seen.file == file_id(name)) { continue }  // A scan reads it once.

      second += 1
      seen = sighting(name, if lines is some(text) { written(text) } else { :missing }, second)
      if lines is none { expect session.observe([seen], 1h * hour) == Outcome {} }
      sightings.insert(0, seen)

      earlier = survey.problems()
      save.change.make(edit world)
      survey = world.survey()
      action: Action = if lines is none { :deleted(name) } else { :saved(name) }
      later = survey.problems()
      for problem in earlier.difference(later).union(later.difference(earlier)) {
        tipped_by[problem] = (action, second)
      }
    }

    after = survey.problems()
    var expected = Map<ModelProblem, (News, Blame)>()
    for problem in after.difference(before) {
      expected[problem] = (:broken, tipped_by[problem])
      origins[problem] = tipped_by[problem]
    }

    for problem in before.difference(after) {
      news: News = if survey.looked_for(problem) { :fixed } else { :dropped }
      expected[problem] = (news, tipped_by[problem])
      origins.swap_remove(problem)
    }

    events = session.observe(sightings, 1h * hour + 1m).events
    told = Map.of(events, event => {
      (label(event.combination, event.problem.fault), (event.news, blame_of(event.save)))
    })

    expect told == expected and events.size == expected.size
    expect session.observe(sightings, 1h * hour + 2m) == Outcome {}

    // A deleted file that's sighted again was back for a moment, so it has a new grace period.
    expect session.observe(sightings, 1h * hour + 3m) == Outcome {}
    expect session.versions.holds.is_empty()

    named =
      session.ledger.origins.map((id, save) => (label(id.combination, id.fault), blame_of(save)))
    expect Map.of_pairs(named) == origins
    expect session.ledger.findings.problems == check_all(session.ledger.findings.project)
    expect_fonts_named(session, survey)
  }
}

fn expect_fonts_named(session: Session, survey: Survey) {
  findings = session.ledger.findings
  for at, problems in findings.problems {
    box = findings.project.box(at.spot) else panic("a problem has a box")
    for problem in problems {
      fonts = survey.fonts(label(at, problem.fault)).map(font => "{font}")
      note = if fonts == [box.font] { "" } else { " ({fonts.join("+")})" }
      match problem.fault {
        :no_font => expect problem.details == "no font {fonts[0]}"
        :missing_letter(_) => expect problem.details.ends_with(") in {fonts[0]}")
        :overflow => expect problem.details.contains(" in {box.width}x{box.height}{note}: ")
        :no_text | :undefined_blank(_) => {}
      }
    }
  }
}

// Saves or deletes a file at this hour, and returns the news.
fn carry_out(edit session: Session, change: Change, hour: Int) -> List<Event> {
  (name, lines) = change.file()
  seen = sighting(name, if lines is some(text) { written(text) } else { :missing }, hour)
  events = session.observe([seen], 1h * hour).events

  // Like the scanner, look for a missing file only while it's expected.
  if not session.versions.files().has(seen.file) { return events }
  events + session.observe([seen], 1h * hour + 1m).events
}

fn saves_named(session: Session) -> Map<ModelProblem, Save> {
  Map.of_pairs(session.ledger.origins.map((id, save) => (label(id.combination, id.fault), save)))
}

// A save that's made while the new files are half written, or else briefly gone.
data Meanwhile { change: Change, are_away: Bool, watcher_restarts: Bool }

// Each is finished or removed in the end, as its change says.
type NewFiles = List<Change> where 1 <= it.size <= 2
type Meanwhiles = List<Meanwhile> where it.size <= 6

test "whatever leads to a new file keeps its problems until that's whole, and nothing else waits" (
  drawn: NewFiles,
  steps: Meanwhiles,
) {
  set_time_limit(120s)
  var unfinished = Map.of(drawn, change => (change.file().0, change))
  var session = started([]), world = Model {}
  for change in opening().map(group => group[0].change) {
    if unfinished.has(change.file().0) { continue }
    change.make(edit world)
    _ = carry_out(edit session, change, 0)
  }

  others = steps.filter(step => not unfinished.has(step.change.file().0))
  endings =
    unfinished.map((_, change) => Meanwhile { change, are_away: false, watcher_restarts: true })
  for hour, step in others + endings {
    for name, _ in unfinished {
      expect session.observe([sighting(name, :contents([]))], 1h * hour) == Outcome {}
      if step.are_away {
        expect session.observe([sighting(name, :missing)], 1h * hour) == Outcome {}
      }
    }

    if step.watcher_restarts {
      suffer(edit session, TestSave { mishaps: [:watcher_restarts], change: step.change }, 0s)
    }

    before = saves_named(session)
    unfinished.swap_remove(step.change.file().0)
    step.change.make(edit world)
    events = carry_out(edit session, step.change, hour)
    after = saves_named(session)

    survey = world.survey()
    kept = before.keys().filter(problem => survey.leads_to(problem.place, unfinished.keys()))
    found = survey.problems().filter(each => not survey.leads_to(each.place, unfinished.keys()))
    expect Set.of(after.keys()) == found.union(Set.of(kept))
    expect before.all((problem, save) => (after.get(problem) else save) == save)
    expect events.size
      == before.count((problem, _) => not after.has(problem))
        + after.count((problem, _) => not before.has(problem))

    // Whatever is told will still be true when the new files are whole.
    var finished = copy world
    for _, change in unfinished { change.make(edit finished) }
    in_the_end = finished.survey()
    for event in events {
      problem = label(event.combination, event.problem.fault)
      expect in_the_end.problems().has(problem) == (event.news is :broken)
      expect after.get(problem) == if event.news is :broken { some(event.save) } else { none }
      if event.news is not :broken {
        expect (event.news is :fixed) == in_the_end.looked_for(problem)
      }
    }
  }
}

test "files that are read together are taken in the order that they were saved" {
  first = [
    sighting("sans.font", written(sans)),
    sighting("cluster.layout", written(cluster)),
    sighting("en.messages", written("oil = Oil; speed = Slow")),
  ]
  var session = started(first)

  // Neither save would cause an overflow by itself, so the later one is to blame.
  (font_time, blamed) = each((1, "en.messages"), (3, "sans.font"))
  outcome = session.observe(
    [
      sighting("en.messages", written("oil = Oils; speed = Slow"), 2),
      sighting("sans.font", written("{sans}; O 25"), font_time),
    ],
    0s,
  )
  expect outcome.events.map(event => event.save.action) == [Action.saved(blamed)]
}

test "a snapshot that's damaged is refused" {
  expect Session.resume("nonsense", Moment.epoch(), 1m) fails DamagedSnapshot {}
}

// The oil warning overflows.
fn small_session() -> Session {
  files = [
    sighting("sans.font", written(sans)),
    sighting("cluster.layout", written(cluster)),
    sighting("en.messages", written("oil = Oil low; speed = Slow")),
  ]
  started(files)
}

test "a snapshot in which a box's size has been changed is refused" {
  damaged = small_session().snapshot().replace("50x10", "90x10")
  expect Session.resume(damaged, Moment.epoch(), 1m) fails DamagedSnapshot {}
}

test "a snapshot is refused whichever byte is changed" (flipped_bits: u8) {
  if flipped_bits == 0 { return }

  whole = small_session().snapshot()
  for at in 0..whole.size {
    var damaged = copy whole
    damaged[at] ^= flipped_bits
    expect Session.resume(damaged, Moment.epoch(), 1m) fails DamagedSnapshot {}
  }
}

test "a snapshot from before there were checksums is still read" {
  session = small_session()
  earlier = Snapshot {
    files: session.versions.accepted,
    origins: session.ledger.origins,
    save_count: 7,
  }

  (resumed, news) = Session.resume(bytes.encode(earlier), Moment.epoch(), 1m)
  expect news == [] and resumed.snapshot() == earlier.encode()
}

test "a history from before any news was put off is still read" {
  written_then = [
    "g9Q2q1N3fgFignhMGlDANz6ClIF41UJlboLkNz62gvQOFixDdG9wQ29pbEFhg3Zr2Mab6gEeZWR6hHdkBsF3fUtl",
    "bi5tZXNzYWdlc2aC3zBQO0FhwD62WCJib3ggdG9wIDUweDEwIHNhbnMKc2hvdyBvaWwKW2VuZF0Kgt8wUDtCZW7A",
    "lIFUb2lsID0gT2lsIGxvdwpbZW5kXQqC3zBQO0RzYW5zwN41WCFsaW5lLWhlaWdodCAxMApzcGFjZS4ufiAxMApb",
    "ZW5kXQqFaPKi",
  ]
  history = codec.from_base64(written_then.join("")) else panic("it's base64")
  (resumed, news) = Session.resume(history, Moment.epoch(), 1m)
  expect news == [] and resumed.versions.accepted.size == 3
  expect resumed.ledger.origins.values().map(save => save.action) == [Action.saved("en.messages")]
}

// English was shortened by save 1, which also gave it a fallback that was half written.
test "a history that an earlier version wrote during a wait is still read, with its news" {
  written_then = [
    "hdQ2q1N3fn28adcBYoJ4TBpQwDc+gpSBeNVCZW6C5Dc+toL0DhYsQWJDb2lsQWGDdmvYxpvqAB7ASW4jeGQGwKAW",
    "ZoLfMFA7QWHAPrZYIGJveCBiIDQweDEwIHNhbnMKc2hvdyBvaWwKW2VuZF0Kgt8wUDtCZW7AlIFYHWZhbGxiYWNr",
    "IG5ldwpvaWwgPSBPaWwKW2VuZF0Kgt8wUDtEc2Fuc8DeNVghbGluZS1oZWlnaHQgMTAKc3BhY2UuLn4gMTAKW2Vu",
    "ZF0KYYLfMFA7Q25ld8CUgYLYWV/XYoKUgXjVQmVuguQ3PraC9A4WLEFiQ29pbEFhoQJ4TMKqwDc+WCpvdmVyZmxv",
    "dywgMzB4MjAgcHggaW4gNDB4MTA6ICJPaWwiIC8gImxvdyJignhMGlDANz6ClIF41UJlboLkNz62gvQOFixBYkNv",
    "aWxBYYN2a9jGm+oBHlochSN4ZAbBd31LZW4ubWVzc2FnZXNkkC3s",
  ]
  history = codec.from_base64(written_then.join("")) else panic("it's base64")
  (resumed, news) = Session.resume(history, Moment.epoch(), 1m)
  var session = resumed
  expect news == [] and session.ledger.origins.size == 1 and session.snapshot() == history

  events = session.observe([sighting("new.messages", written("oil = Oel"))], 0s).events
  expect events.map(event => (event.news, event.problem.details, event.save.number))
    == [(News.fixed, Text(`overflow, 30x20 px in 40x10: "Oil" / "low"`), 1)]
}

test "a history's version that's now refused stays in use until it's mended, with its saves" {
  (name, refused, mended) = each(
    ("en.messages", `oil = Oil low; speed = \/`, "oil = Oil; speed = Slow"),
    ("sans.font", "line-height 10; space..~ 10; # 20", "line-height 10; space..~ 5; U+0023 20"),
  )
  current = small_session()
  save = Save { number: 7, action: :saved(name), time: Moment.epoch() }
  var earlier = Snapshot {
    files: current.versions.accepted,
    origins: Map.of(current.ledger.origins.keys(), id => (id, save)),
    save_count: 7,
  }

  earlier.files[file_id(name)] = file(refused).into_bytes()
  (resumed, news) = Session.resume(earlier.encode(), Moment.epoch(), 1m)
  var session = resumed
  expect news == [] and session.observe([sighting(name, written(refused))], 24h) == Outcome {}
  expect session.versions.holds.keys() == [file_id(name)] and session.snapshot() == earlier.encode()

  events = session.observe([sighting(name, written(mended))], 25h).events
  expect events.map(event => (event.news, event.save.number)) == [(News.fixed, 8)]
  expect session.versions.holds.is_empty()
}
