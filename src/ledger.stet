// Remembers which save introduced each problem, and says what's new after each batch of saves.
part proofs/ledger

import ./findings { Findings, lists_what_is_there }
import ./fit { Fault, Problem, mentions }
import ./project { Combination, Edit, FileId, Project }

// Saves are numbered from 1. The first check stands in for all that came before, as number 0.
pub data Save { number: Int, action: Action, time: Moment }
pub type Action = first_check | saved(Text) | deleted(Text)

pub data Update { change: Edit, action: Action, time: Moment }

pub data ProblemId { combination: Combination, fault: Fault }

// A problem is `dropped` if it left the list without being seen to be fixed.
pub type News = broken | fixed | dropped
pub data Event { news: News, combination: Combination, problem: Problem, save: Save }

fn Event.id(self) -> ProblemId {
  ProblemId { combination: @combination, fault: @problem.fault }
}

// What a batch did: its events, and how many combinations each of its saves had judged again.
pub data Outcome { events: List<Event> = [], rechecks: List<(Save, Int)> = [] }

pub type Ledger {
  pub readonly findings: Findings,
  pub readonly origins: Map<ProblemId, Save>,
  pub readonly save_count: Int,
  // The findings leave out the files that aren't ready, so they may be wrong for whatever leads to
  // one. What saves have done to those combinations stays untold, until they no longer do.
  pub readonly unready: Set<FileId>,
  pub readonly untold: Batch,
}
  // Each problem names a save, and nothing else does.
  claim every id: ProblemId {
    @origins.has(id) == mentions(@untold.earlier(@findings, id.combination), id.fault)
  }

  // The list differs from a complete recheck only for what leads to a file that isn't ready.
  claim every each: Combination {
    if @untold.at_start.has(each) { @findings.project.leads_to(each, @unready) }
  }

// The problems that have been told, which are the ones to list.
pub fn Ledger.problems(self) -> Map<Combination, List<Problem>> { @untold.told(@findings) }

// Checks everything. Any difference from the `known` problems is news.
pub fn Ledger.open(
  take project: Project,
  known: Map<ProblemId, Save>,
  save_count: Int,
  now: Moment,
  take unready: Set<FileId> = Set(),
  backlog: Batch = Batch {},
) -> (Ledger, List<Event>) {
  // A restart keeps each problem's origin.
  claim every id: ProblemId {
    if known.has(id) and result.0.origins.has(id) { result.0.origins.get(id) == known.get(id) }
  }

  findings = Findings.new(project)
  first_check = Save { number: 0, action: :first_check, time: now }
  var untold = backlog.leading_to(unready, findings.project)
  untold.blame_the_rest(findings, first_check)

  var origins = Map<ProblemId, Save>(), events = List<Event>()
  told = untold.told(findings)
  for combination, problems in told {
    invariant every id: ProblemId {
      origins.has(id)
        == (mentions(untold.earlier(findings, id.combination), id.fault)
          and not _rest.has(id.combination))
    }

    invariant every id: ProblemId {
      if known.has(id) and origins.has(id) { origins.get(id) == known.get(id) }
    }

    spec earlier = origins
    for at, problem in problems {
      invariant every id: ProblemId {
        origins.has(id)
          == (earlier.has(id)
            or (id.combination == combination and mentions(problems[..at], id.fault)))
      }

      invariant every id: ProblemId {
        if known.has(id) and origins.has(id) { origins.get(id) == known.get(id) }
      }

      id = ProblemId { combination, fault: problem.fault }
      origins[id] = known.get(id) else first_check
      if not known.has(id) {
        events.push(Event { news: :broken, combination, problem, save: first_check })
      }
    }
  }

  // A new version of this program may no longer find a problem that the old one did.
  for id, _ in known {
    if origins.has(id) { continue }
    (combination, fault) = (id.combination, id.fault)
    news = fate(fault, findings.of(combination), findings.project.has(combination))
    problem = Problem { fault, details: fault.summary() }
    events.push(Event { news, combination, problem, save: first_check })
  }

  (Ledger { findings, origins, save_count, unready, untold }, events)
}

// Applies saves that arrived together, oldest first. Only their net effect is news, so a checkout
// that adds a box and then its translations raises no alarm in between. For whatever leads to an
// `unready` file, the batch goes on until it no longer does.
pub fn Ledger.record(edit self, updates: [Update], unready: Set<FileId> = Set()) -> Outcome {
  claim unready.has_all(@unready)
  claim if updates.is_empty() and unready.has_all(old @unready) {
    identical(self, old self) and result.events.is_empty()
  }

  // Every save is applied, and nothing else changes.
  claim every file: FileId {
    identical(@findings.project.version(file), version_after(old @findings.project, updates, file))
  }

  // Only what came or went is news, and all of that is.
  claim every event in result.events { event.is_true(old self, self) }
  claim every id: ProblemId {
    if (old self).lists(id) == @lists(id) {
      @origins.get(id) == (old @origins).get(id)
    } else {
      any event in result.events { event.id() == id and @origins.get(id) == event.origin() }
    }
  }

  // Whatever leads to a file that isn't ready keeps its problems and their saves.
  claim every id: ProblemId {
    if @findings.project.leads_to(id.combination, unready) {
      @origins.get(id) == (old @origins).get(id)
    }
  }

  // The news names one of these saves, or the one that tipped its problem while that was untold.
  claim @save_count == old @save_count + updates.size
  claim every event in result.events {
    is_among(event.save, updates, old @save_count)
      or (old @untold).last_flipped_by.get(event.id()) == event.save
  }

  if updates.is_empty() and unready.has_all(@unready) { return Outcome {} }

  var batch = copy @untold, rechecks = List<(Save, Int)>()
  for at, update in updates {
    invariant every file: FileId {
      identical(
        @findings.project.version(file),
        version_after(old @findings.project, updates[..at], file),
      )
    }

    invariant @save_count == old @save_count + at
    invariant every each: Combination {
      batch.earlier(@findings, each) == (old @untold).earlier(old @findings, each)
    }

    invariant every id, save in batch.last_flipped_by {
      is_among(save, updates, old @save_count) or (old @untold).last_flipped_by.get(id) == save
    }

    @save_count += 1
    save = Save { number: @save_count, action: update.action, time: update.time }
    rechecked = @findings.apply(update.change)
    rechecks.push((save, rechecked.size))
    batch.note(rechecked, @findings, save)
  }

  @unready = unready
  @untold = batch.leading_to(unready, @findings.project)
  batch.at_start.retain((combination, _) => not @untold.at_start.has(combination))
  events = batch.events(@findings)
  update_origins(edit @origins, events)
  Outcome { events, rechecks }
}

// `at_start` has the problems that each rechecked combination had before the batch.
pub data Batch {
  at_start: Map<Combination, List<Problem>> = Map(),
  last_flipped_by: Map<ProblemId, Save> = Map(),
}

// The part of the batch that's about the combinations that lead to these files.
fn Batch.leading_to(self, absent: Set<FileId>, project: Project) -> Batch {
  var at_start = copy @at_start, last_flipped_by = copy @last_flipped_by
  at_start.retain((combination, _) => project.leads_to(combination, absent))
  last_flipped_by.retain((id, _) => at_start.has(id.combination))
  Batch { at_start, last_flipped_by }
}

// The list as it is without the batch.
fn Batch.told(self, findings: Findings) -> Map<Combination, List<Problem>> {
  claim every each: Combination { (result.get(each) else []) == @earlier(findings, each) }

  var problems = copy findings.problems
  for combination, before in @at_start { problems[combination] = before }
  problems
}

// A new version of this program may find a difference that none of the batch's saves made.
fn Batch.blame_the_rest(edit self, findings: Findings, save: Save) {
  for combination, before in @at_start {
    after = findings.of(combination)
    for problem in only_in(before, after) + only_in(after, before) {
      _ = @last_flipped_by.get_or_insert(ProblemId { combination, fault: problem.fault }, save)
    }
  }
}

fn Batch.note(
  edit self,
  rechecked: [(Combination, List<Problem>)],
  findings: Findings,
  save: Save,
) {
  claim @has_noted(old self, rechecked, save)

  for (combination, before) in rechecked {
    after = findings.of(combination)
    blame(edit @last_flipped_by, combination, only_in(before, after) + only_in(after, before), save)
    if not @at_start.has(combination) { @at_start[combination] = before }
  }
}

fn blame(
  edit saves: Map<ProblemId, Save>,
  combination: Combination,
  problems: [Problem],
  save: Save,
) {
  claim every id: ProblemId {
    saves.get(id) == save or saves.get(id) == (old saves).get(id)
  }

  for problem in problems {
    saves[ProblemId { combination, fault: problem.fault }] = save
  }
}

fn Batch.events(self, findings: Findings) -> List<Event> {
  claim every event in result { @gives(event, findings) }
  claim every id: ProblemId {
    if @flips(id, findings) {
      any event in result { event.id() == id }
    }
  }

  var events = List<Event>()
  for combination, before in @at_start {
    invariant every id: ProblemId {
      if @flips(id, findings) and not _rest.has(id.combination) {
        any event in events { event.id() == id }
      }
    }

    events.append(@events_of(combination, before, findings))
  }

  events
}

fn Batch.events_of(
  self,
  combination: Combination,
  before: [Problem],
  findings: Findings,
) -> List<Event> {
  proved require @at_start.get(combination) == before
  claim every event in result { @gives(event, findings) }
  claim every id: ProblemId {
    if id.combination == combination and @flips(id, findings) {
      any event in result { event.id() == id }
    }
  }

  after = findings.of(combination)
  prove every fault: Fault {
    if not mentions(after, fault) {
      (fate(fault, after, findings.project.has(combination)) is :fixed)
        == is_cured(findings.project, ProblemId { combination, fault })
    }
  } by {
    fixed_means_cured(findings, ProblemId { combination, fault })
  }

  gone = only_in(before, after).map(problem => {
    @event(fate(problem.fault, after, findings.project.has(combination)), combination, problem)
  })

  gone + only_in(after, before).map(problem => @event(:broken, combination, problem))
}

fn Batch.event(self, news: News, combination: Combination, problem: Problem) -> Event {
  save = @last_flipped_by[ProblemId { combination, fault: problem.fault }]
  Event { news, combination, problem, save }
}

fn update_origins(edit origins: Map<ProblemId, Save>, events: [Event]) {
  claim follows(origins, old origins, events)

  for at, event in events {
    invariant follows(origins, old origins, events[..at])

    if event.news is :broken {
      origins[event.id()] = event.save
    } else {
      origins.swap_remove(event.id())
    }
  }
}

fn only_in(problems: [Problem], others: [Problem]) -> List<Problem> {
  claim every fault: Fault {
    mentions(result, fault) == (mentions(problems, fault) and not mentions(others, fault))
  }

  problems.filter(problem => not others.any(other => other.fault == problem.fault))
}

// A fault at one stage can hide those at later ones.
table stage(fault: Fault) -> Int {
  :no_text            => 0
  :undefined_blank(_) => 1
  :no_font            => 2
  :missing_letter(_)  => 3
  :overflow           => 4
}

// Says why a problem is gone. `is_shown` is whether its combination still exists.
fn fate(gone: Fault, remaining: [Problem], is_shown: Bool) -> News {
  claim if is_shown and remaining.is_empty() { result is :fixed }
  claim result is not :broken

  // Text is never said to fit when it couldn't all be measured, or wasn't looked at.
  claim if gone is :overflow and result is :fixed {
    is_shown and every problem in remaining { problem.fault is :overflow }
  }

  is_hidden = remaining.any(problem => stage(problem.fault) < stage(gone))
  if is_shown and not is_hidden { :fixed } else { :dropped }
}
