// Helpers for the tests that keep a watcher running on a simulated machine.
import server/scenarios { HostProcess, read_file, read_file_bytes, start_command, wait }

// A running watcher, and how much of its output the test has seen.
pub data Running { process: HostProcess, seen: Size = 0 }

pub fn start_watcher() -> Running { Running { process: start_command("watch car") } }

// Waits for less time than a sweep takes, and returns the lines that were printed since last time.
pub fn Running.news(edit self) -> List<Text> {
  wait(300ms)
  printed = @process.stdout()
  lines = without_times(printed[@seen..])
  @seen = printed.size
  lines
}

pub fn Running.stop(self) {
  @process.signal(:kill)
  _ = @process.wait_for_exit(1s)
}

pub fn Running.restart(edit self) {
  @stop()
  self = start_watcher()
}

pub fn make_history() {
  var watcher = start_watcher()
  _ = watcher.news()
  watcher.stop()
}

pub fn listed() -> List<Text> {
  without_times(read_file("car/fit-report/problems.txt") else "")
}

pub fn without_times(text: Str) -> List<Text> {
  text.lines()
    .map(line => if line.ends_with("Z]") { "{line[..line.size - 27]}]" } else { Text(line) })
}

const waiting_heading = "# the first check is waiting for these files to be mended or removed"

pub fn Running.expect_waiting(edit self, reasons: [Str]) {
  expect @news() == [] and read_file_bytes("car/fit-report/history") is none
  expect listed() == [Text(waiting_heading)] + reasons.map(reason => "# {reason}")
  told = @process.stderr()
  expect reasons.all(reason => told.count("{reason}; the first check is waiting\n") == 1)
  expect not told.contains("problem")
}
