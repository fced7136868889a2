// The files that a watcher with no history has read, while it waits for all of them to be usable.
import ./files { FileId }
import ./project { Project }
import ./typos
import ./versions { Hold, Sighting, Versions }

pub type Intake {
  pub readonly versions: Versions = Versions {},
  pub readonly project: Project = Project {},
  pub readonly grace: Duration,
}
  claim every file: FileId {
    identical(@versions.version(file), some(@project.version(file)))
  }

pub fn Intake.new(grace: Duration) -> Intake { Intake { grace } }

pub fn Intake.observe(edit self, sightings: [Sighting], uptime: Duration) {
  claim every file: FileId { holds_follow(@versions, old @versions, sightings, file) }

  for at, seen in sightings {
    invariant every file: FileId {
      holds_follow(@versions, old @versions, sightings[..at], file)
    }

    if @versions.review(seen, uptime, @grace) is some(update) { @project.apply(update.change) }
  }
}

// A file that was last seen to be unusable is held, and one that was last seen in good shape isn't.
spec fn holds_follow(
  versions: Versions,
  earlier: Versions,
  sightings: [Sighting],
  file: FileId,
) -> Bool {
  seen =
    last_sighting(sightings, file) else return versions.holds.get(file) == earlier.holds.get(file)
  if seen.reading is not :missing {
    if seen.is_bad() { versions.is_unusable(file) } else { not versions.holds.has(file) }
  }
}

spec fn last_sighting(sightings: [Sighting], file: FileId) -> Sighting? {
  last = try sightings.last()
  if last.file == file { last } else { last_sighting(sightings[..sightings.size - 1], file) }
}

// The files that the first check is waiting for.
pub fn Intake.holds_that_matter(self) -> Map<FileId, Hold> { @versions.holds_that_matter(@project) }

pub fn Intake.warnings(self) -> Set<Text> { typos.warnings(@project, @versions.files()) }
