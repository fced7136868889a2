import ./folder { Reading }
import ./samples { cluster, file, file_id, sans }
import ./session { Session }

// Together, these have no problems.
table Sample | file_name: Str   | lines: Str {
  font       | "sans.font"      | sans
  layout     | "cluster.layout" | cluster
  english    | "en.messages"    | `oil = Oil; speed = Slow; {n} = 0..250`
  german     | "de.messages"    | `fallback en; speed = {n}km`
  austrian   | "at.messages"    | "fallback de"
}

type State = whole | cut_short | unreadable | away

fn Sample.seen(self, state: State) -> Sighting {
  reading: Reading = match state {
    :whole => :contents(file(@lines).into_bytes())
    :cut_short => :contents(@lines.bytes)
    :unreadable => :unreadable("denied")
    :away => :missing
  }

  Sighting { file: file_id(@file_name), reading, time: Moment.epoch() }
}

// They come a second apart, so no file is away for its whole grace period.
type Rounds = List<Map<Sample, State>> where it.size < 60

test "whatever befalls the files, a first check waits for them, and finds no false problem" (
  rounds: Rounds,
) {
  var intake = Intake(1m), states = Map.of(Sample.all, sample => (sample, State.whole))
  for second, changes in rounds {
    for sample, state in changes { states[sample] = state }
    sighted = if second == 0 { states } else { changes }
    intake.observe(sighted.map((sample, state) => sample.seen(state)), 1s * second)

    if Session.start(intake, Moment.epoch()) is some((_, events)) {
      expect events == [] and states.all((_, state) => state is :whole | :away)
    } else {
      expect states.any((_, state) => state is not :whole)
    }
  }
}
