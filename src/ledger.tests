import ./samples { cluster, file_id, project_of, sans, saving }

// The oil warning overflows from the start.
fn opened() -> Ledger {
  car = project_of([
    ("sans.font", sans),
    ("cluster.layout", cluster),
    ("en.messages", "oil = Oil low; speed = Slow"),
  ])
  Ledger.open(car, History {}, Moment.epoch()).0
}

// Saves these files as one batch, and returns the news.
fn Ledger.batch(edit self, files: [(Str, Str)]) -> List<Text> {
  updates = files.map(((name, lines)) => Update {
    change: saving(name, lines),
    action: :saved(name),
    time: Moment.epoch(),
  })

  @record(updates).events.map(event => {
    "{event.news} {event.combination.spot.slot.message} {event.problem.fault} #{event.save.number}"
  })
}

fn Ledger.blame(self) -> List<Text> {
  @origins.map((id, save) => "{id.combination.spot.slot.message} #{save.number}").sorted()
}

test "a problem is news when it comes and when it goes, and keeps its origin in between" {
  var ledger = opened()
  expect ledger.batch([("en.messages", "oil = Oil low; speed = Slower")])
    == ["broken speed overflow #1"]
  expect ledger.batch([("en.messages", "oil = Oil is low; speed = Slowest")]) == []
  expect ledger.blame() == ["oil #0", "speed #1"]

  expect ledger.batch([("en.messages", "oil = Oil; speed = Slowest")]) == ["fixed oil overflow #3"]
  expect ledger.batch([("sans.font", "{sans}; O 31")]) == ["broken oil overflow #4"]
  expect ledger.blame() == ["oil #4", "speed #1"]
}

test "only a batch's net effect is news, and it names the save that tipped each problem" {
  var ledger = opened()
  expect ledger.batch([
    ("cluster.layout", "box top 90x10 sans; show oil speed door"),
    ("sans.font", "{sans}; S 70"),
    ("en.messages", "oil = Oil is very low; speed = Slow; door = Door"),
  ]) == ["broken speed overflow #2"]
  expect ledger.blame() == ["oil #0", "speed #2"]
}

test "a problem that comes, goes and comes again in one batch names the last of those saves" {
  var ledger = opened()
  expect ledger.batch([
    ("en.messages", "oil = Oil low; speed = Slower"),
    ("cluster.layout", "box top 60x10 sans; show oil speed"),
    ("sans.font", "{sans}; S 11"),
  ]) == ["broken speed overflow #3"]
  expect ledger.blame() == ["oil #0", "speed #3"]
}

test "an overflow isn't called fixed because a letter went missing, or its box did" {
  var ledger = opened()
  expect ledger.batch([("sans.font", "line-height 10; space..k 10; m..~ 10")]) == [
    "dropped oil overflow #1",
    "broken oil missing_letter('l') #1",
    "broken speed missing_letter('l') #1",
  ]

  ledger = opened()
  expect ledger.batch([("cluster.layout", "box top 50x10 sans; show speed")])
    == ["dropped oil overflow #1"]
  expect ledger.blame() == []
}

test "a missing letter isn't called fixed because its font was deleted" {
  var ledger = opened()
  _ = ledger.batch([("en.messages", "oil = Öl; speed = Slow")])
  deletion = Update { change: :font("sans", none), action: :deleted("sans"), time: Moment.epoch() }
  gone = ledger.record([deletion]).events.filter(event => event.news is not :broken)
  expect gone.map(event => "{event.news} {event.problem.fault}") == ["dropped missing_letter('Ö')"]
}

test "a problem that only an earlier version of the program found doesn't go unannounced" {
  earlier = opened()
  var mended = copy earlier.findings.project
  mended.apply(saving("en.messages", "oil = Oil; speed = Slow"))
  (ledger, events) = Ledger.open(mended, History { origins: earlier.origins }, Moment.epoch())
  expect events.map(event => "{event.news} {event.problem.details}") == ["fixed overflow"]
  expect ledger.blame() == []
}

test "a waiting problem that only an earlier version found is announced when the wait ends" {
  earlier = opened()
  var moved = copy earlier.findings.project
  moved.apply(saving("en.messages", "fallback new; oil = Oil; speed = Slow"))
  history = History {
    origins: earlier.origins,
    new_files: Set.of([file_id("new.messages")]),
    backlog: Backlog { listed: earlier.findings.problems },
  }

  (resumed, events) = Ledger.open(moved, history, Moment.epoch())
  var ledger = resumed
  expect events == [] and ledger.blame() == ["oil #0"]
  expect ledger.batch([("new.messages", "oil = Oil; speed = Slow")]) == ["fixed oil overflow #0"]
}

test "a problem that's still there in another font isn't news, and keeps its save" {
  var ledger = opened()
  expect ledger.batch([("gothic.font", sans), ("en.messages", "oil = Oil low; speed = Süd")])
    == ["broken speed missing_letter('ü') #2"]
  expect ledger.batch([("cluster.layout", "{cluster}; use gothic for en")]) == []
  expect ledger.blame() == ["oil #0", "speed #2"]

  _ = ledger.batch([("cluster.layout", "{cluster}; use gone for en")])
  expect ledger.batch([("cluster.layout", "{cluster}; use lost for en")]) == []
  expect ledger.blame() == ["oil #4", "speed #4"]
}

test "a font that no box names is blamed for what it brings" {
  var ledger = opened()
  _ = ledger.batch([("en.messages", "oil = Oil low; speed = Süd")])
  expect ledger.batch([("sans.font", "{sans}; fallback near")])
    == ["dropped speed missing_letter('ü') #2", "broken speed no_font #2"]
  expect ledger.batch([("near.font", "line-height 10; fallback far")]) == []
  expect ledger.batch([("far.font", "line-height 10; ü 10")]) == ["fixed speed no_font #4"]
  expect ledger.batch([("far.font", "line-height 11; ü 10")]) == ["broken speed overflow #5"]
}
