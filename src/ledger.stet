// Remembers which save introduced each problem, and says what's new after each batch of saves.
part news

import ./findings { Findings, lists_what_is_there }
import ./fit { Fault, Problem, lists }
import ./project { Combination, Edit, Project }

// Saves are numbered from 1. The first check stands in for all that came before, as number 0.
pub data Save { number: Int, action: Action, time: Moment }
pub type Action = first_check | saved(Text) | deleted(Text)

pub data Update { change: Edit, action: Action, time: Moment }

pub data ProblemId { combination: Combination, fault: Fault }

// A problem is `dropped` if it left the list without being seen to be fixed.
pub type News = broken | fixed | dropped
pub data Event { news: News, combination: Combination, problem: Problem, save: Save }

// What a batch did: its events, and how many combinations each of its saves had judged again.
pub data Outcome { events: List<Event> = [], rechecks: List<(Save, Int)> = [] }

pub type Ledger {
  pub readonly findings: Findings,
  pub readonly origins: Map<ProblemId, Save>,
  pub readonly save_count: Int,
}

// Checks everything. A problem that isn't among the `known` ones is news.
pub fn Ledger.open(
  take project: Project,
  known: Map<ProblemId, Save>,
  save_count: Int,
  now: Moment,
) -> (Ledger, List<Event>) {
  findings = Findings.new(project)
  first_check = Save { number: 0, action: :first_check, time: now }
  var origins = Map<ProblemId, Save>(), events = List<Event>()
  for combination, problems in findings.problems {
    for problem in problems {
      id = ProblemId { combination, fault: problem.fault }
      origins[id] = known.get(id) else first_check
      if not known.has(id) {
        events.push(Event { news: :broken, combination, problem, save: first_check })
      }
    }
  }

  (Ledger { findings, origins, save_count }, events)
}

// Applies saves that arrived together, oldest first. Only their net effect is news, so a checkout
// that adds a box and then its translations raises no alarm in between.
pub fn Ledger.record(edit self, updates: [Update]) -> Outcome {
  claim if updates.is_empty() { identical(self, old self) and result.events.is_empty() }

  var outcome = Outcome {}
  var at_start = Map<Combination, List<Problem>>(), last_flipped_by = Map<ProblemId, Save>()
  for update in updates {
    @save_count += 1
    save = Save { number: @save_count, action: update.action, time: update.time }
    rechecked = @findings.apply(update.change)
    outcome.rechecks.push((save, rechecked.size))
    for (combination, before) in rechecked {
      after = @findings.of(combination)
      flipped = only_in(before, after) + only_in(after, before)
      for problem in flipped {
        last_flipped_by[ProblemId { combination, fault: problem.fault }] = save
      }

      if not at_start.has(combination) { at_start[combination] = before }
    }
  }

  for combination, before in at_start {
    after = @findings.of(combination)
    for problem in only_in(before, after) {
      id = ProblemId { combination, fault: problem.fault }
      @origins.swap_remove(id)
      news = fate(problem.fault, after, @findings.project.has(combination))
      outcome.events.push(Event { news, combination, problem, save: last_flipped_by[id] })
    }

    for problem in only_in(after, before) {
      id = ProblemId { combination, fault: problem.fault }
      @origins[id] = last_flipped_by[id]
      outcome.events.push(Event { news: :broken, combination, problem, save: last_flipped_by[id] })
    }
  }

  outcome
}

fn only_in(problems: [Problem], others: [Problem]) -> List<Problem> {
  problems.filter(problem => not others.any(other => other.fault == problem.fault))
}

// A fault at one stage can hide those at later ones.
table stage(fault: Fault) -> Int {
  :no_text            => 0
  :undefined_blank(_) => 1
  :no_font            => 2
  :missing_letter(_)  => 3
  :overflow           => 4
}

// Says why a problem is gone. `is_shown` is whether its combination still exists.
fn fate(gone: Fault, remaining: [Problem], is_shown: Bool) -> News {
  claim if is_shown and remaining.is_empty() { result is :fixed }
  claim result is not :broken

  // Text is never said to fit when it couldn't all be measured, or wasn't looked at.
  claim if gone is :overflow and result is :fixed {
    is_shown and every problem in remaining { problem.fault is :overflow }
  }

  is_hidden = remaining.any(problem => stage(problem.fault) < stage(gone))
  if is_shown and not is_hidden { :fixed } else { :dropped }
}
