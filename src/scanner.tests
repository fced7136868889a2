// Setting a file through `Fs.files` sends no event. If its size stays the same, so does its stamp,
// as happens on a real disk when two saves come within one tick of its clock.
import sim
import system { Disks, FakeDisk }
import unix { FakeWatch }

with Fs, Disk, Disks, FileInfo, FileControl = FakeDisk.new(), Watch = FakeWatch.new()

// Returns a scanner that has read two files, which have both changed since.
fn out_of_date() -> Scanner {
  for name in ["a", "b"] { Fs.files["car/{name}.font"] = "old" }
  var scanner = Scanner("car")
  expect scanner.scan([]).size == 2
  for name in ["a", "b"] { Fs.files["car/{name}.font"] = "new" }
  scanner
}

// Waits, and returns each file that's read, with what it holds.
fn Scanner.next_reads(edit self) -> List<Text> {
  @wait()
  @scan([])
    .map(seen => {
      :contents(bytes) = seen.reading else panic("the files are there")
      "{seen.file.name} {bytes.utf8_lossy()}"
    })
    .sorted()
}

test "a file that the kernel names is read again, even if it looks unchanged" {
  var scanner = out_of_date()
  expect scanner.next_reads() == []
  Watch.after(10ms, :written, "car/b.font")
  expect scanner.next_reads() == ["b new"]
}

test "when the kernel loses events, every file is read again, and the watch goes on" {
  var scanner = out_of_date()
  Watch.emit(-1, :events_lost, false, 0, "")
  started = Clock.monotonic()
  expect scanner.next_reads() == ["a new", "b new"]
  expect Clock.monotonic() - started < sweep_interval

  Fs.files["car/a.font"] = "end"
  Watch.after(10ms, :written, "car/a.font")
  expect scanner.next_reads() == ["a end"]
}

test "a stream of events that never lets up delays a scan by two seconds at most" {
  sim.set_max_delay(0ms)  // Otherwise each call of a fake takes 2 ms.
  var scanner = out_of_date()
  for at in 0..100 { Watch.after(50ms * at, :written, "car/a.font") }
  started = Clock.monotonic()
  expect scanner.next_reads() == ["a new", "b new"]
  expect Clock.monotonic() - started == 2s
}

test "a save that sends no event and leaves the stamp alone is still found" {
  var scanner = out_of_date(), reads = List<Text>()
  for _ in 0..10 { reads.append(scanner.next_reads()) }
  expect reads.sorted() == ["a new", "b new"]
}

type Sweeps = Int where 0 <= it <= 3
type Saves = List<(Sweeps, Bool)> where it.size <= 6

test "whenever unreported saves come, the last one is read, and then the file is left alone" (
  saves: Saves,
) {
  sim.set_max_delay(0ms)
  Fs.files["car/a.font"] = ""
  var scanner = Scanner("car"), reads = List<Text>(), contents = ""
  started = Clock.monotonic()
  for (sweeps, is_wide) in saves {
    for _ in 0..sweeps { reads.append(scanner.next_reads()) }

    // The size stands in for the clock of a disk that ticks every two seconds.
    ticks = (Clock.monotonic() - started).seconds() / 2
    contents = (if is_wide { "w" } else { "n" }).repeat(ticks + 1)
    Fs.files["car/a.font"] = copy contents.bytes
  }

  for _ in 0..4 { reads.append(scanner.next_reads()) }
  expect reads.last() == "a {contents}" and scanner.next_reads() == []
}
