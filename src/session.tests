import ./fit { Fault }
import ./folder { Reading }
import ./model { FontName, LanguageName, Model, ModelBox, ModelFont, ModelLanguage }
import ./project { Combination }
import ./samples { cluster, file, file_id, sans }

fn sighting(file_name: Str, reading: Reading, second: Int = 0) -> Sighting {
  Sighting { file: file_id(file_name), reading, time: Moment.from_seconds(second) }
}

fn written(lines: Str) -> Reading { :contents(file(lines).into_bytes()) }

// A file's whole contents, or none for its deletion.
type Change =
  | language(LanguageName, ModelLanguage?)
  | font(FontName, ModelFont?)
  | layout(ModelBox?)

// What may happen to a file on its way to being saved.
type Mishap = vanishes | is_cut_short(u8) | is_unreadable | watcher_restarts

data Step { mishaps: List<Mishap> where it.size <= 2, change: Change }
type Steps = List<Step> where it.size <= 12

// Makes the change in the model, and returns the file's name and its lines.
fn make(edit world: Model, change: Change) -> (Text, Text?) {
  match change {
    :language(name, contents) => {
      if contents is some(it) {
        world.languages[name] = it
      } else {
        world.languages.swap_remove(name)
      }

      ("{name}.messages", contents?.lines())
    }
    :font(name, contents) => {
      if contents is some(it) { world.fonts[name] = it } else { world.fonts.swap_remove(name) }
      ("{name}.font", contents?.lines())
    }
    :layout(contents) => {
      world.box = contents
      ("cluster.layout", contents?.lines())
    }
  }
}

fn label(at: Combination, fault: Fault) -> Text { "{at.language} {at.spot.slot.message} {fault}" }

// Every run starts with these, so that most steps have text to break or to fix.
fn opening() -> List<Step> {
  font = ModelFont { height: 4, a: 3, b: 3, one: 1, eight: 4 }
  changes: List<Change> = [
    :font(:sans, font),
    :font(:bold, font),
    :layout(ModelBox { width: 9, height: 8, font: :sans, shows_speed: true }),
    :language(:en, ModelLanguage {
      fallback: none,
      oil: :compound,
      speed: :with_blank,
      values: :past_ten,
    }),
    :language(:de, ModelLanguage { fallback: :en, oil: :two_words, speed: none, values: none }),
    :language(:at, ModelLanguage { fallback: :de, oil: none, speed: none, values: :words }),
  ]
  changes.map(change => Step { mishaps: [], change })
}

test "the list, its origins and the news agree with a model, whatever befalls the saves" (
  steps: Steps,
) {
  var session = Session.start([], Moment.epoch(), 1m).0
  var world = Model {}, introduced_at = Map<Text, Int>()
  for second, step in opening() + steps {
    uptime = 1h * second
    before = world.problems()
    (name, lines) = make(edit world, step.change)
    for mishap in step.mishaps {
      whole = file(lines else "").trim_end().bytes
      reading: Reading = match mishap {
        :vanishes => :missing
        :is_cut_short(size) => :contents(whole[..Int(size) % whole.size])
        :is_unreadable => :unreadable("denied")
        :watcher_restarts => {
          (resumed, news) = Session.resume(session.snapshot(), Moment.epoch(), 1m)
          expect news == []
          session = resumed
          continue
        }
      }

      expect session.observe([sighting(name, reading)], uptime) == Outcome {}
    }

    seen = sighting(name, if lines is some(text) { written(text) } else { :missing }, second)
    events = session.observe([seen], uptime).events + session.observe([seen], uptime + 1m).events

    after = world.problems()
    told =
      events.map(event => (label(event.combination, event.problem.fault), event.news is :broken))
    expected = after.difference(before).map(each => (copy each, true))
      + before.difference(after).map(each => (copy each, false))
    expect told.sorted() == expected.sorted()

    introduced_at.retain((problem, _) => after.has(problem))
    for problem in after.difference(before) { introduced_at[problem] = second }
    origins = session.ledger.origins.map(
      (id, save) => (label(id.combination, id.fault), save.time.seconds())
    )
    expect Map.of_pairs(origins) == introduced_at
    expect session.ledger.findings.problems == session.ledger.findings.project.check_all()
  }
}

test "files that are read together are taken in the order that they were saved" {
  first = [
    sighting("sans.font", written(sans)),
    sighting("cluster.layout", written(cluster)),
    sighting("en.messages", written("oil = Oil; speed = Slow")),
  ]
  var session = Session.start(first, Moment.epoch(), 1m).0

  // Neither save would cause an overflow by itself, so the later one is to blame.
  (font_time, blamed) = each((1, "en.messages"), (3, "sans.font"))
  outcome = session.observe(
    [
      sighting("en.messages", written("oil = Oils; speed = Slow"), 2),
      sighting("sans.font", written("{sans}; O 25"), font_time),
    ],
    0s,
  )
  expect outcome.events.map(event => event.save.action) == [ledger.Action.saved(blamed)]
}

test "a snapshot that's damaged is refused" {
  expect Session.resume("nonsense", Moment.epoch(), 1m) fails DamagedSnapshot {}
}
