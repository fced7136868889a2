// Notices which files need reading. The kernel's events say so at once. A sweep of the files'
// metadata catches what they miss, such as a save on another machine to a network disk.
import file_details
import file_watch { TreeWatch }
import io
import system { FileTime }
import tasks
import ./files { FileId }
import ./folder
import ./project
import ./versions { Sighting }

const sweep_interval = 1s

// One save is often several steps, such as a rename, a write and another rename. So the files are
// read once they've been left alone for this long, but no later than the limit.
const quiet_time = 100ms
const wait_limit = 2s

// Programs can put back a file's modification time, but not the time of its last change.
data Stamp { inode: Int, size: Int, changed: FileTime }

// Two saves within one tick of a disk's clock can leave the same stamp. So each file is read once
// more, when even the slowest clock, which is FAT's, has moved on.
const longest_tick = 2s

// `stamp` is from just before the read. `confirm_at` is none once the second read is done.
data LastRead { stamp: Stamp, confirm_at: MonotonicTime? }

pub type Scanner { top: Path, watch: TreeWatch, reads: Map<FileId, LastRead> = Map() }

fn skips(_name: [u8], is_folder: Bool) -> Bool { is_folder }

pub fn Scanner.new(take top: Path) -> Scanner {
  Scanner { watch: file_watch.watch_tree_filtered(top, [], skips), top }
}

// Returns when it's time to scan, or when the task is canceled.
pub fn Scanner.wait(edit self) {
  started = Clock.monotonic()
  var deadline = started + sweep_interval
  while Clock.monotonic() < deadline {
    changes = tasks.limit_waits(deadline - Clock.monotonic(), () => @watch.next_skipping(skips))
    for change in changes else return {
      if change.kind is :watch_ended { fail io.error(@top, :missing) }
      if change.kind is :events_lost {
        @reads.clear()
      } else {
        @reads.swap_remove(FileId.of(system.decode_file_name(change.name)) else continue)
      }

      deadline = min(Clock.monotonic() + quiet_time, started + wait_limit)
    }
  }
}

// Reads each file that may have changed, and looks for those that are `expected` to be there.
pub fn Scanner.scan(edit self, expected: [FileId]) -> List<Sighting> {
  var files = Set.of(folder.list(@top)), sightings = List<Sighting>()
  files.extend(expected)
  for file in files {
    stamp = @stamp(file)
    now = Clock.monotonic()
    var confirm_at: MonotonicTime? = now + longest_tick
    if @reads.get(file) is some(last) and last.stamp == stamp {
      if last.confirm_at is not some(due) or now < due { continue }
      confirm_at = none
    }

    // A file that couldn't be read gets no stamp, so the next scan tries it again.
    reading = folder.read(@top, file)
    if reading is :contents(_) and stamp is some(found) {
      @reads[file] = LastRead { stamp: found, confirm_at }
    } else {
      @reads.swap_remove(file)
    }

    sightings.push(Sighting { file, reading, time: stamp?.changed.moment() else Clock.now() })
  }

  sightings
}

// Returns none if the file can't be looked up. Reading it then gives the reason.
fn Scanner.stamp(self, file: FileId) -> Stamp? {
  found = try (file_details.metadata(folder.path_of(@top, file), true) catch _ { none })
  Stamp { inode: found.inode, size: found.size, changed: found.changed }
}
