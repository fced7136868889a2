import ./samples { cluster, project_of, sans }

fn problems(languages: [(Str, Str)]) -> List<Text> {
  found = check_all(project_of(languages + [("sans.font", sans), ("cluster.layout", cluster)]))
  found.map((at, list) => "{at.language} {at.spot.slot.message}: {list[0].details}").sorted()
}

test "a message comes from the nearest language that has it" {
  expect problems([
    ("en.messages", "oil = Oil low; speed = Slowly"),
    ("de.messages", "fallback en; oil = Oel"),
    ("de-AT.messages", "fallback de"),
  ]).map(line => Text(line.cut(':').0)) == ["de speed", "de-AT speed", "en oil", "en speed"]
}

test "a borrowed message uses the borrower's blanks" {
  expect problems([
    ("en.messages", `oil = Oil; speed = {n}mph; {n} = 0..99`),
    ("de.messages", `fallback en; {n} = 0..160`),
  ]) == [`de speed: overflow, 60x10 px in 50x10: "160mph"`]
}

test "fallbacks may be missing or go round in a circle" {
  expect problems([
    ("a.messages", "fallback b; oil = Oil"),
    ("b.messages", "fallback a; speed = Slow"),
    ("c.messages", `fallback gone; oil = {n}`),
  ]) == ["c oil: no values for the blank \{n}", "c speed: no text, here or in a fallback"]
}

test "a box whose font has no file has a problem for each message" {
  found =
    check_all(project_of([("en.messages", "oil = a; speed = b"), ("cluster.layout", cluster)]))
  expect found.values().map(list => list[0].details) == ["no font sans", "no font sans"]
}

test "a `use` wins over the same language's `replace`, and does nothing for one with no file" {
  found = check_all(project_of([
    ("cluster.layout", "box top 50x10 sans; show oil; use narrow for de gone"),
    ("de.messages", "replace sans with wide; oil = Oel"),
    ("nl.messages", "fallback gone; oil = Olie"),
  ]))
  expect found.map((at, list) => "{at.language}: {list[0].details}")
    == ["de: no font narrow", "nl: no font sans"]
}
