// The files that a watcher with no history has read, while it waits for all of them to be usable.
import ./project { FileId, Project }
import ./versions { Hold, Sighting, Versions }

pub type Intake {
  pub readonly versions: Versions = Versions {},
  pub readonly project: Project = Project {},
  pub readonly grace: Duration,
  // when each went, if it did so before it was ever usable
  vanished: Map<FileId, Duration> = Map(),
}
  claim every file: FileId {
    identical(@versions.version(file), some(@project.version(file)))
  }

pub fn Intake.new(grace: Duration) -> Intake { Intake { grace } }

pub fn Intake.observe(edit self, sightings: [Sighting], uptime: Duration) {
  claim every file: FileId { holds_follow(@versions, old @versions, sightings, file) }

  for at, seen in sightings {
    invariant every file: FileId {
      holds_follow(@versions, old @versions, sightings[..at], file)
    }

    @see(seen, uptime)
  }

  grace = @grace
  @vanished.retain((_, since) => uptime - since < grace)
}

// A file that was last seen to be unusable is held, and one that was last seen in good shape isn't.
spec fn holds_follow(
  versions: Versions,
  earlier: Versions,
  sightings: [Sighting],
  file: FileId,
) -> Bool {
  seen =
    last_sighting(sightings, file) else return versions.holds.has(file) == earlier.holds.has(file)
  if seen.reading is not :missing { versions.holds.has(file) == seen.is_bad() }
}

spec fn last_sighting(sightings: [Sighting], file: FileId) -> Sighting? {
  last = try sightings.last()
  if last.file == file { last } else { last_sighting(sightings[..sightings.size - 1], file) }
}

fn Intake.see(edit self, seen: Sighting, uptime: Duration) {
  if seen.reading is :missing and not @versions.accepted.has(seen.file) {
    @vanished[seen.file] = uptime
  } else {
    @vanished.swap_remove(seen.file)
  }

  if @versions.review(seen, uptime, @grace) is some(update) { @project.apply(update.change) }
}

// The files that the first check is waiting for.
pub fn Intake.awaited(self) -> Map<FileId, Hold> {
  claim every file: FileId {
    result.has(file)
      == (@versions.holds.has(file) or (@vanished.has(file) and @project.refers_to(file)))
  }

  // An editor may move a bad font or fallback aside as it saves the mended one.
  var holds = copy @versions.holds
  for file, since in @vanished {
    if @project.refers_to(file) { holds[file] = :missing(since) }
  }

  holds
}
