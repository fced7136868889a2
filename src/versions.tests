import ./ledger { Action }
import ./samples { file, file_id }

// Shows the German file as it was read at this time, with a minute's grace.
fn Versions.show(edit self, reading: Reading, uptime: Duration) -> Action? {
  seen = Sighting { file: file_id("de.messages"), reading, time: Moment.epoch() }
  @review(seen, uptime, 1m)?.action
}

fn good() -> Reading { :contents(file("oil = Oel").into_bytes()) }

fn with_german() -> Versions {
  var versions = Versions {}
  expect versions.show(good(), 0s) == Action.saved("de.messages")
  versions
}

test "a file that can't be used is held for as long as it takes, and may come back unchanged" {
  var versions = with_german()
  bad: Reading = each(:contents([]), :contents(copy "oil = Oel\n".bytes), :unreadable("denied"))
  expect versions.show(bad, 1s) is none and versions.show(bad, 24h) is none
  expect versions.holds.size == 1

  expect versions.show(good(), 25h) is none
  expect versions == with_german()
}

test "a missing file counts as deleted after the grace period" {
  var versions = with_german()
  expect versions.show(:missing, 10m) is none and versions.show(:missing, 11m - 1ms) is none
  expect versions.show(:missing, 11m) == Action.deleted("de.messages")
  expect versions == Versions {}
}

test "the grace period starts again if the file is seen, even broken" {
  var versions = with_german()
  _ = versions.show(:missing, 0s)
  _ = versions.show(each(good(), :contents([])), 30s)
  expect versions.show(:missing, 50s) is none and versions.show(:missing, 100s) is none
}

test "a file that was never good is forgotten after the grace period, and that's no save" {
  var versions = Versions {}
  _ = versions.show(:contents([]), 0s)
  expect versions.show(:missing, 1s) is none and versions.show(:missing, 1m) is none
  expect versions.holds.size == 1 and versions.holds_that_matter(Project {}).is_empty()
  expect versions.show(:missing, 61s) is none and versions == Versions {}
}
