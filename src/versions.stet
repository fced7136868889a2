// Keeps the last good version of each file, and decides when what's on the disk may replace it.
//
// A file is *held* while what's on the disk can't be used, and `holds` says why. What follows from
// that depends on whether it has ever been good:
// - If it has, it's in `accepted`, and that version stays in use.
// - If not, it's one of the `new_files`. It's left out of the project, and the news of whatever
//   leads to it waits in the ledger's backlog.
// Nearly all of both kinds are `holds_that_matter`, which the user is told of, and which a first
// check waits for.
import ./files { Edit, FileId }
import ./folder { Reading }
import ./ledger { Action, Update }
import ./project { Project }
import ./source { SyntaxError }
import ./waiting

// `time` is when the file last changed, or else when it was found to be missing.
pub data Sighting { file: FileId, reading: Reading, time: Moment }

// Why what's on the disk isn't in use.
pub type Hold =
  | missing(since: Duration)  // `since` is how long the program had been looking when it went
  | unreadable(Text)
  | malformed(SyntaxError)
  | unread  // a history says that it's new, and the first scan is still to come

pub data Versions { accepted: Map<FileId, List<u8>> = Map(), holds: Map<FileId, Hold> = Map() }

// What's known after a restart. A new file that has gone gets its grace period from the first scan.
pub fn Versions.restore(take accepted: Map<FileId, List<u8>>, new_files: Set<FileId>) -> Versions {
  Versions { accepted, holds: Map.of(new_files.keys(), file => (file, Hold.unread)) }
}

pub fn Versions.files(self) -> List<FileId> { @accepted.keys() + @holds.keys() }

// The held files that have no good version yet.
pub fn Versions.new_files(self) -> Set<FileId> {
  claim every file: FileId {
    result.has(file) == (@holds.has(file) and not @accepted.has(file))
  }

  Set.of(@holds.keys().filter(file => not @accepted.has(file)))
}

// Every hold matters, except that a new file that has gone only does if another names it, as
// when an editor moves a bad font or fallback aside to save the mended one.
pub fn Versions.holds_that_matter(self, project: Project) -> Map<FileId, Hold> {
  claim every file: FileId {
    result.has(file)
      == (@holds.get(file) is some(hold)
        and (hold is not :missing(_) or @accepted.has(file) or waiting.refers_to(project, file)))
  }

  var holds = copy @holds
  holds.retain((file, hold) => {
    hold is not :missing(_) or @accepted.has(file) or waiting.refers_to(project, file)
  })

  holds
}

// Returns the update that a sighting calls for, if any.
pub fn Versions.review(edit self, seen: Sighting, uptime: Duration, grace: Duration) -> Update? {
  claim if result is none { identical(@accepted, old @accepted) }
  claim if seen.reading is :unreadable(_) { result is none }
  claim if seen.reading is :contents(bytes) {
    (result is not none) == (parses(seen.file, bytes) and (old @accepted).get(seen.file) != bytes)
  }

  // A file that's there is held just if it can't be used.
  claim if seen.reading is not :missing {
    if seen.is_bad() { @is_unusable(seen.file) } else { not @holds.has(seen.file) }
  }

  // An update has what was seen, and names that file and that time.
  claim if result is some(update) {
    update.change.file() == seen.file
      and identical(@version(seen.file), some(update.change))
      and update.time == seen.time
      and if seen.reading is :contents(bytes) {
        @accepted.get(seen.file) == bytes and update.action == Action.saved(seen.file.file_name())
      } else {
        not @accepted.has(seen.file) and update.action == Action.deleted(seen.file.file_name())
      }
  }

  // A missing file's grace period runs from when it was first missed, and does end.
  claim if seen.reading is :missing and result is none {
    if (old @holds).get(seen.file) is some(:missing(since)) {
      if uptime - since < grace {
        @holds.get(seen.file) == Hold.missing(since)
      } else {
        not @holds.has(seen.file) and not @accepted.has(seen.file)
      }
    } else {
      @holds.get(seen.file) == Hold.missing(uptime)
    }
  }

  // A missing file is only given up on once it has been missing for the whole grace period.
  claim if seen.reading is :missing and result is not none {
    (old @holds).get(seen.file) is some(:missing(since)) and uptime - since >= grace
  }

  claim if @holds.get(seen.file) is some(:missing(since)) {
    seen.reading is :missing
      and (since == uptime or (old @holds).get(seen.file) == Hold.missing(since))
  }

  claim every other: FileId {
    other == seen.file
      or (@accepted.get(other) == (old @accepted).get(other)
        and @holds.get(other) == (old @holds).get(other))
  }

  file = seen.file
  match seen.reading {
    :unreadable(reason) => @holds[file] = :unreadable(reason)
    :contents(bytes) => {
      change = Edit.parse(file, bytes) catch e {
        @holds[file] = :malformed(e)
        return none
      }

      @holds.swap_remove(file)
      if @accepted.get(file) == bytes { return none }
      @accepted[file] = bytes
      return Update { change, action: :saved(file.file_name()), time: seen.time }
    }
    :missing => {
      if @holds.get(file) is not some(:missing(since)) {
        @holds[file] = :missing(uptime)
      } else if uptime - since >= grace {
        @holds.swap_remove(file)
        if not @accepted.has(file) { return none }
        @accepted.swap_remove(file)
        return Update {
          change: Edit.deletion(file),
          action: :deleted(file.file_name()),
          time: seen.time,
        }
      }
    }
  }

  none
}

pub spec fn Versions.is_unusable(self, file: FileId) -> Bool {
  @holds.get(file) is some(:unreadable(_) | :malformed(_))
}

// No file has been missing for the whole grace period.
pub spec fn Versions.is_within_grace(self, uptime: Duration, grace: Duration) -> Bool {
  grace > 0s and every file: FileId {
    if @holds.get(file) is some(:missing(since)) { uptime - since < grace }
  }
}

// Within the grace period, a file that's seen in good shape is taken in, and any other keeps its
// last good version, whatever else is seen with it.
pub spec fn Versions.follows(
  self,
  earlier: Versions,
  sightings: [Sighting],
  file: FileId,
  uptime: Duration,
  grace: Duration,
) -> Bool {
  if earlier.is_within_grace(uptime, grace) {
    if any seen in sightings { seen.file == file and not seen.is_bad() } {
      any seen in sightings {
        seen.file == file and seen.reading is :contents(bytes) and @accepted.get(file) == bytes
      }
    } else {
      @accepted.get(file) == earlier.accepted.get(file)
    }
  }
}

pub spec fn Sighting.is_bad(self) -> Bool {
  not (@reading is :contents(bytes) and parses(@file, bytes))
}

// The last good version of a file, or its deletion if there's none.
pub spec fn Versions.version(self, file: FileId) -> Edit? {
  if @accepted.get(file) is some(bytes) { restored(file, bytes) } else { Edit.deletion(file) }
}

spec fn parses(file: FileId, contents: [u8]) -> Bool { parsed(file, contents) is not none }

fn parsed(file: FileId, contents: [u8]) -> Edit? {
  Edit.parse(file, contents) catch _ { return none }
}

fn restored(file: FileId, contents: [u8]) -> Edit? {
  Edit.restore(file, contents) catch _ { return none }
}
