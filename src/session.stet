// All that the watcher knows, and what it keeps from one run to the next. It uses no ports.
import bytes { Bytes }
import crc
import ./files { Edit, FileId }
import ./intake { Intake }
import ./ledger { Backlog, Event, History, Ledger, Outcome, ProblemId, Save, version_after }
import ./project { Project }
import ./typos
import ./versions { Sighting, Versions }
import ./waiting { leads_to }

pub type Session { pub readonly versions: Versions, pub readonly ledger: Ledger, grace: Duration }
  // What's judged is always the last good version of each file.
  claim every file: FileId {
    identical(@versions.version(file), some(@ledger.findings.project.version(file)))
  }

  // No news is put off for a file that has been mended or removed.
  claim every file: FileId {
    if @ledger.new_files.has(file) {
      @versions.holds.has(file) and not @versions.accepted.has(file)
    }
  }

// The files themselves are kept, so that one that's broken at a restart still has its problems.
// The problems can be worked out from them, apart from those that wait for a new file.
data Snapshot {
  files: Map<FileId, List<u8>>,
  origins: Map<ProblemId, Save>,
  save_count: Int,
  new_files: Set<FileId> = Set(),
  backlog: Backlog = Backlog {},
}

Snapshot is Bytes {
  is_saved = true
  new_files as "unready"
  backlog as "untold"
}

pub data DamagedSnapshot {}

// A checksum comes last, since most damage would still decode.
fn Snapshot.encode(self) -> List<u8> {
  var encoded = bytes.encode(self)
  encoded.extend(crc.crc32(0, encoded).be_bytes())
  encoded
}

// Earlier versions wrote no checksum. One that's wrong is left on, and so doesn't decode.
fn Snapshot.decode(encoded: [u8]) -> Snapshot? {
  end = max(encoded.size - 4, 0)
  has_checksum = encoded.be32(end) == crc.crc32(0, encoded[..end])
  bytes.try_decode<Snapshot>(if has_checksum { encoded[..end] } else { encoded })
}

// Makes the first check, unless a file can't be used, since leaving it out could cause problems.
// Nobody knows which saves caused those that are really there.
pub fn Session.start(intake: Intake, now: Moment) -> (Session, List<Event>)? {
  claim (result is not none) == intake.holds_that_matter().is_empty()
  claim every file: FileId {
    if intake.versions.is_unusable(file)
        or (intake.versions.holds.has(file) and intake.versions.accepted.has(file)) {
      result is none
    }
  }

  claim if result is some(started) { identical(started.0.versions, intake.versions) }

  if not intake.holds_that_matter().is_empty() { return none }

  (ledger, events) = Ledger.open(intake.project, History {}, now)
  (Session { versions: intake.versions, ledger, grace: intake.grace }, events)
}

// Carries on from `snapshot`. There are events only if this program judges differently from the
// version that wrote it.
pub fn Session.resume(snapshot: [u8], now: Moment, grace: Duration) -> (Session, List<Event>) {
  Snapshot { files, origins, save_count, new_files, backlog } = Snapshot.decode(snapshot)
    else fail DamagedSnapshot {}
  var project = Project {}
  spec saved = Versions { accepted: files }
  for file, contents in files {
    invariant every each: FileId {
      identical(
        some(project.version(each)),
        if _rest.has(each) { some(Edit.deletion(each)) } else { saved.version(each) },
      )
    }

    project.apply(Edit.restore(file, contents) catch _ { fail DamagedSnapshot {} })
  }

  versions = Versions.restore(files, new_files)
  history = History { origins, save_count, new_files: versions.new_files(), backlog }
  (ledger, events) = Ledger.open(project, history, now)
  (Session { versions, ledger, grace }, events)
}

pub fn Session.snapshot(self) -> List<u8> {
  Snapshot {
    files: @versions.accepted,
    origins: @ledger.origins,
    save_count: @ledger.save_count,
    new_files: @versions.new_files(),
    backlog: @ledger.backlog,
  }.encode()
}

pub fn Session.warnings(self) -> Set<Text> {
  typos.warnings(@ledger.findings.project, @versions.files())
}

// Takes in files that were read together, in the order that they were saved.
pub fn Session.observe(edit self, sightings: [Sighting], uptime: Duration) -> Outcome {
  // However many files vanish or break at once, no problem is cleared, and there's no news.
  spec are_all_bad = (old @versions).is_within_grace(uptime, old @grace)
    and every seen in sightings { seen.is_bad() }
  claim if are_all_bad { identical(@ledger, old @ledger) and result.events.is_empty() }

  // Nor does a bad file lose its last good version when it's read along with good ones.
  claim every file: FileId {
    @versions.follows(old @versions, sightings, file, uptime, old @grace)
  }

  // A new file has no such version, so whatever leads to it keeps its problems and their saves.
  claim every id: ProblemId {
    if leads_to(@ledger.findings.project, id.combination, @versions.new_files()) {
      @ledger.origins.get(id) == (old @ledger).origins.get(id)
    }
  }

  var updates = List<ledger.Update>()
  in_order = sightings.sorted_by(each => each.time)
  for at, seen in in_order {
    invariant every file: FileId {
      identical(
        @versions.version(file),
        some(version_after(@ledger.findings.project, updates, file)),
      )
    }

    invariant every file: FileId {
      @versions.follows(old @versions, in_order[..at], file, uptime, @grace)
    }

    invariant if (old @versions).is_within_grace(uptime, @grace) {
      @versions.is_within_grace(uptime, @grace)
    }

    invariant if are_all_bad {
      updates.is_empty() and @versions.is_within_grace(uptime, @grace)
    }

    invariant if are_all_bad {
      every file in @ledger.new_files {
        @versions.holds.has(file) and not @versions.accepted.has(file)
      }
    }

    if @versions.review(seen, uptime, @grace) is some(update) { updates.push(update) }
  }

  @ledger.record(updates, @versions.new_files())
}
