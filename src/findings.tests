import ./samples { cluster, project_of, sans, saving }

test "a save rechecks what it affects, and says what that had before" {
  var findings = Findings.new(project_of([
    ("sans.font", sans),
    ("cluster.layout", cluster),
    ("en.messages", "oil = Oil low; speed = Slow"),
    ("de.messages", "fallback en; speed = Langsam"),
  ]))
  expect findings.problems.size == 3

  rechecked = findings.apply(saving("en.messages", "oil = Oil; speed = Slow"))
  expect rechecked.map(((at, earlier)) => "{at.language} {earlier[0].fault}")
    == ["en overflow", "de overflow"]
  expect findings.problems == check_all(findings.project) and findings.problems.size == 1
}
