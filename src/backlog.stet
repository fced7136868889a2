// The news that hasn't been told yet. Each save adds to it, and after each batch of saves all of
// it is released, except for the combinations that have to wait.
part of ledger

pub data Backlog {
  // What the user's list still says about each combination that has been judged again since.
  listed: Map<Combination, List<Problem>> = Map(),
  // The latest save that brought each of their problems or took it away.
  last_flipped_by: Map<ProblemId, Save> = Map(),
}

pub Backlog is Bytes { listed as "at_start" }

// The user's list, which is the findings without the news that's in the backlog.
fn Backlog.whole_list(self, findings: Findings) -> Map<Combination, List<Problem>> {
  claim every each: Combination { (result.get(each) else []) == @listed_for(findings, each) }

  var problems = copy findings.problems
  for combination, before in @listed { problems[combination] = before }
  problems
}

// A new version of this program may find a difference that no save made.
fn Backlog.blame_the_rest(edit self, findings: Findings, save: Save) {
  for combination, before in @listed {
    after = findings.of(combination)
    for problem in only_in(before, after) + only_in(after, before) {
      _ = @last_flipped_by.get_or_insert(ProblemId { combination, fault: problem.fault }, save)
    }
  }
}

// `rechecked` has the combinations that a save affected, with the problems that they had before.
fn Backlog.note(
  edit self,
  rechecked: [(Combination, List<Problem>)],
  findings: Findings,
  save: Save,
) {
  claim @has_noted(old self, rechecked, save)

  for (combination, before) in rechecked {
    after = findings.of(combination)
    blame(edit @last_flipped_by, combination, only_in(before, after) + only_in(after, before), save)
    if not @listed.has(combination) { @listed[combination] = before }
  }
}

fn blame(
  edit saves: Map<ProblemId, Save>,
  combination: Combination,
  problems: [Problem],
  save: Save,
) {
  claim every id: ProblemId {
    saves.get(id) == save or saves.get(id) == (old saves).get(id)
  }

  for problem in problems {
    saves[ProblemId { combination, fault: problem.fault }] = save
  }
}

// Takes out the news of every combination that doesn't lead to one of these files.
fn Backlog.release(edit self, findings: Findings, new_files: Set<FileId>) -> List<Event> {
  claim every each: Combination {
    @listed.get(each)
      == if leads_to(findings.project, each, new_files) { (old @listed).get(each) } else { none }
  }

  claim every event in result {
    (old self).gives(event, findings)
      and not leads_to(findings.project, event.combination, new_files)
  }

  claim every id: ProblemId {
    if (old self).flips(id, findings)
        and not leads_to(findings.project, id.combination, new_files) {
      any event in result { event.id() == id }
    }
  }

  var events = List<Event>(), waiting = Map<Combination, List<Problem>>()
  for combination, before in @listed {
    invariant every each: Combination {
      waiting.get(each)
        == if leads_to(findings.project, each, new_files) and not _rest.has(each) {
          @listed.get(each)
        } else {
          none
        }
    }

    invariant every id: ProblemId {
      if @flips(id, findings)
          and not _rest.has(id.combination)
          and not waiting.has(id.combination) {
        any event in events { event.id() == id }
      }
    }

    if leads_to(findings.project, combination, new_files) {
      waiting[combination] = before
    } else {
      events.append(@events_of(combination, before, findings))
    }
  }

  @last_flipped_by.retain((id, _) => waiting.has(id.combination))
  @listed = waiting
  events
}

fn Backlog.events_of(
  self,
  combination: Combination,
  before: [Problem],
  findings: Findings,
) -> List<Event> {
  proved require @listed.get(combination) == before
  claim every event in result { event.combination == combination and @gives(event, findings) }
  claim every id: ProblemId {
    if id.combination == combination and @flips(id, findings) {
      any event in result { event.id() == id }
    }
  }

  after = findings.of(combination)
  prove every fault: Fault {
    if not mentions(after, fault) {
      (fate(fault, after, findings.project.has(combination)) is :fixed)
        == is_cured(findings.project, ProblemId { combination, fault })
    }
  } by {
    fixed_means_cured(findings, ProblemId { combination, fault })
  }

  gone = only_in(before, after).map(problem => {
    @event(fate(problem.fault, after, findings.project.has(combination)), combination, problem)
  })

  gone + only_in(after, before).map(problem => @event(:broken, combination, problem))
}

fn Backlog.event(self, news: News, combination: Combination, problem: Problem) -> Event {
  save = @last_flipped_by[ProblemId { combination, fault: problem.fault }]
  Event { news, combination, problem, save }
}

fn only_in(problems: [Problem], others: [Problem]) -> List<Problem> {
  claim every fault: Fault {
    mentions(result, fault) == (mentions(problems, fault) and not mentions(others, fault))
  }

  problems.filter(problem => not others.any(other => other.fault == problem.fault))
}

// A fault at one stage can hide those at later ones.
table stage(fault: Fault) -> Int {
  :no_text            => 0
  :undefined_blank(_) => 1
  :no_font            => 2
  :missing_letter(_)  => 3
  :overflow           => 4
}

// Says why a problem is gone. `is_shown` is whether its combination still exists.
fn fate(gone: Fault, remaining: [Problem], is_shown: Bool) -> News {
  claim if is_shown and remaining.is_empty() { result is :fixed }
  claim result is not :broken

  // Text is never said to fit when it couldn't all be measured, or wasn't looked at.
  claim if gone is :overflow and result is :fixed {
    is_shown and every problem in remaining { problem.fault is :overflow }
  }

  is_hidden = remaining.any(problem => stage(problem.fault) < stage(gone))
  if is_shown and not is_hidden { :fixed } else { :dropped }
}
