// Remembers which save introduced each problem, and says what's new after each batch of saves.
part backlog, proofs/ledger

import bytes { Bytes }
import ./files { Edit, FileId }
import ./findings { Findings, lists_what_is_there }
import ./fit { Fault, Problem, mentions }
import ./project { Combination, Project }
import ./recheck { font_of, job_of }
import ./waiting { leads_to }

// Saves are numbered from 1. The first check stands in for all that came before, as number 0.
pub data Save { number: Int, action: Action, time: Moment }
pub type Action = first_check | saved(Text) | deleted(Text)

pub data Update { change: Edit, action: Action, time: Moment }

pub data ProblemId { combination: Combination, fault: Fault }

// A problem is `dropped` if it left the list without being seen to be fixed.
pub type News = broken | fixed | dropped
pub data Event { news: News, combination: Combination, problem: Problem, save: Save }

fn Event.id(self) -> ProblemId {
  ProblemId { combination: @combination, fault: @problem.fault }
}

// What a batch did: its events, and how many combinations each of its saves had judged again.
pub data Outcome { events: List<Event> = [], rechecks: List<(Save, Int)> = [] }

pub type Ledger {
  pub readonly findings: Findings,
  pub readonly origins: Map<ProblemId, Save>,
  pub readonly save_count: Int,
  // The findings leave out the new files, so they may be wrong for whatever leads to one. The
  // news of those combinations stays in the backlog, until they no longer do.
  pub readonly new_files: Set<FileId>,
  pub readonly backlog: Backlog,
}
  // Each problem names a save, and nothing else does.
  claim every id: ProblemId {
    @origins.has(id) == mentions(@backlog.listed_for(@findings, id.combination), id.fault)
  }

  // The list differs from a complete recheck only for what leads to a new file.
  claim every each: Combination {
    if @backlog.listed.has(each) { leads_to(@findings.project, each, @new_files) }
  }

// The problems that have been told, which are the ones to list.
pub fn Ledger.problems(self) -> Map<Combination, List<Problem>> { @backlog.whole_list(@findings) }

// What a ledger carries over a restart. Before the first check, it's empty.
pub data History {
  origins: Map<ProblemId, Save> = Map(),
  save_count: Int = 0,
  new_files: Set<FileId> = Set(),
  backlog: Backlog = Backlog {},
}

// Checks everything. Any difference from the history's problems is news.
pub fn Ledger.open(
  take project: Project,
  take history: History,
  now: Moment,
) -> (Ledger, List<Event>) {
  // A restart keeps each problem's origin.
  claim every id: ProblemId {
    if (old history).origins.has(id) and result.0.origins.has(id) {
      result.0.origins.get(id) == (old history).origins.get(id)
    }
  }

  findings = Findings.new(project)
  first_check = Save { number: 0, action: :first_check, time: now }
  var backlog = take history.backlog
  backlog.blame_the_rest(findings, first_check)
  _ = backlog.release(findings, history.new_files)  // The origins give that news too, below.

  var origins = Map<ProblemId, Save>(), events = List<Event>()
  known = history.origins
  listed = backlog.whole_list(findings)
  for combination, problems in listed {
    invariant every id: ProblemId {
      origins.has(id)
        == (mentions(backlog.listed_for(findings, id.combination), id.fault)
          and not _rest.has(id.combination))
    }

    invariant every id: ProblemId {
      if known.has(id) and origins.has(id) { origins.get(id) == known.get(id) }
    }

    spec earlier = origins
    for at, problem in problems {
      invariant every id: ProblemId {
        origins.has(id)
          == (earlier.has(id)
            or (id.combination == combination and mentions(problems[..at], id.fault)))
      }

      invariant every id: ProblemId {
        if known.has(id) and origins.has(id) { origins.get(id) == known.get(id) }
      }

      id = ProblemId { combination, fault: problem.fault }
      origins[id] = known.get(id) else first_check
      if not known.has(id) {
        events.push(Event { news: :broken, combination, problem, save: first_check })
      }
    }
  }

  // A new version of this program may no longer find a problem that the old one did.
  for id, _ in known {
    if origins.has(id) { continue }
    (combination, fault) = (id.combination, id.fault)
    news = fate(fault, findings.of(combination), findings.project.has(combination))
    problem = Problem { fault, details: fault.summary() }
    events.push(Event { news, combination, problem, save: first_check })
  }

  (save_count, new_files) = (history.save_count, history.new_files)
  (Ledger { findings, origins, save_count, new_files, backlog }, events)
}

// Applies saves that arrived together, oldest first. Only their net effect is news, so a checkout
// that adds a box and then its translations raises no alarm in between. The news of whatever leads
// to one of the `new_files` stays in the backlog, until it no longer does.
pub fn Ledger.record(edit self, updates: [Update], new_files: Set<FileId> = Set()) -> Outcome {
  claim new_files.has_all(@new_files)
  claim if updates.is_empty() and new_files.has_all(old @new_files) {
    identical(self, old self) and result.events.is_empty()
  }

  // Every save is applied, and nothing else changes.
  claim every file: FileId {
    identical(@findings.project.version(file), version_after(old @findings.project, updates, file))
  }

  // Only what came or went is news, and all of that is.
  claim every event in result.events { event.is_true(old self, self) }
  claim every id: ProblemId {
    if (old self).lists(id) == @lists(id) {
      @origins.get(id) == (old @origins).get(id)
    } else {
      any event in result.events { event.id() == id and @origins.get(id) == event.origin() }
    }
  }

  // Whatever leads to a new file keeps its problems and their saves.
  claim every id: ProblemId {
    if leads_to(@findings.project, id.combination, new_files) {
      @origins.get(id) == (old @origins).get(id)
    }
  }

  // The news names one of these saves, or the one that tipped its problem during a wait.
  claim @save_count == old @save_count + updates.size
  claim every event in result.events {
    is_among(event.save, updates, old @save_count)
      or (old @backlog).last_flipped_by.get(event.id()) == event.save
  }

  if updates.is_empty() and new_files.has_all(@new_files) { return Outcome {} }

  var rechecks = List<(Save, Int)>()
  for at, update in updates {
    // The saves so far have been applied.
    invariant every file: FileId {
      identical(
        @findings.project.version(file),
        version_after(old @findings.project, updates[..at], file),
      )
    }

    invariant @save_count == old @save_count + at

    // None of them has changed the user's list yet.
    invariant every each: Combination {
      @backlog.listed_for(@findings, each) == (old @backlog).listed_for(old @findings, each)
    }

    invariant every id, save in @backlog.last_flipped_by {
      is_among(save, updates, old @save_count) or (old @backlog).last_flipped_by.get(id) == save
    }

    @save_count += 1
    save = Save { number: @save_count, action: update.action, time: update.time }
    rechecked = @findings.apply(update.change)
    rechecks.push((save, rechecked.size))
    @backlog.note(rechecked, @findings, save)
  }

  @new_files = new_files
  events = @backlog.release(@findings, new_files)
  update_origins(edit @origins, events)
  Outcome { events, rechecks }
}

fn update_origins(edit origins: Map<ProblemId, Save>, events: [Event]) {
  claim follows(origins, old origins, events)

  for at, event in events {
    invariant follows(origins, old origins, events[..at])

    if event.news is :broken {
      origins[event.id()] = event.save
    } else {
      origins.swap_remove(event.id())
    }
  }
}
