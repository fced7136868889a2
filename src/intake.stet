// The files that a watcher with no history has read, while it waits for all of them to be usable.
import ./project { FileId, Project }
import ./versions { Hold, Sighting, Versions }

pub type Intake {
  pub readonly versions: Versions = Versions {},
  pub readonly project: Project = Project {},
  pub readonly grace: Duration,
}
  claim every file: FileId {
    identical(@versions.version(file), some(@project.version(file)))
  }

pub fn Intake.new(grace: Duration) -> Intake { Intake { grace } }

pub fn Intake.observe(edit self, sightings: [Sighting], uptime: Duration) {
  for seen in sightings { @see(seen, uptime) }
}

fn Intake.see(edit self, seen: Sighting, uptime: Duration) {
  if @versions.review(seen, uptime, @grace) is some(update) { @project.apply(update.change) }
}

// The files that the first check is waiting for.
pub fn Intake.awaited(self) -> Map<FileId, Hold> { @versions.holds }
