// What the news and the origins have to say.
part of ledger

// A recheck finds the problem, whether or not that has been told.
spec fn is_found(findings: Findings, id: ProblemId) -> Bool {
  mentions(findings.of(id.combination), id.fault)
}

// The problem is on the user's list. During a wait, that can differ from what's found.
spec fn Ledger.lists(self, id: ProblemId) -> Bool {
  mentions(@backlog.listed_for(@findings, id.combination), id.fault)
}

spec fn Event.is_true(self, before: Ledger, after: Ledger) -> Bool {
  after.lists(@id()) == (@news is :broken)
    and is_found(after.findings, @id()) == (@news is :broken)
    and before.lists(@id()) == (@news is not :broken)
    and if @news is not :broken { (@news is :fixed) == is_cured(after.findings.project, @id()) }
}

// The origin that the event leaves its problem with.
spec fn Event.origin(self) -> Save? {
  if @news is :broken { @save } else { none }
}

// `count` is the number of saves that came before these.
spec fn is_among(save: Save, updates: [Update], count: Int) -> Bool {
  updates.get(save.number - count - 1) is some(update)
    and save.action == update.action
    and save.time == update.time
}

// The version of a file that these updates leave, if they begin with this project.
pub spec fn version_after(project: Project, updates: [Update], file: FileId) -> Edit {
  last = updates.last() else return project.version(file)
  if last.change.file() == file { return last.change }
  version_after(project, updates[..updates.size - 1], file)
}

// What the user's list says about a combination.
spec fn Backlog.listed_for(self, findings: Findings, each: Combination) -> List<Problem> {
  @listed.get(each) else findings.of(each)
}

spec fn Backlog.has_noted(
  self,
  earlier: Backlog,
  rechecked: [(Combination, List<Problem>)],
  save: Save,
) -> Bool {
  (every id: ProblemId {
    @last_flipped_by.get(id) == save or @last_flipped_by.get(id) == earlier.last_flipped_by.get(id)
  })
    and every each: Combination {
      if earlier.listed.has(each) or not (any entry in rechecked { entry.0 == each }) {
        @listed.get(each) == earlier.listed.get(each)
      } else {
        any entry in rechecked { entry.0 == each and @listed.get(each) == entry.1 }
      }
    }
}

spec fn Backlog.flips(self, id: ProblemId, findings: Findings) -> Bool {
  mentions(@listed_for(findings, id.combination), id.fault) != is_found(findings, id)
}

spec fn Backlog.gives(self, event: Event, findings: Findings) -> Bool {
  @flips(event.id(), findings)
    and is_found(findings, event.id()) == (event.news is :broken)
    and @last_flipped_by.get(event.id()) == event.save
    and if event.news is not :broken {
      (event.news is :fixed) == is_cured(findings.project, event.id())
    }
}

spec fn follows(
  origins: Map<ProblemId, Save>,
  earlier: Map<ProblemId, Save>,
  events: [Event],
) -> Bool {
  every id: ProblemId {
    if any event in events { event.id() == id } {
      any event in events { event.id() == id and origins.get(id) == event.origin() }
    } else {
      origins.get(id) == earlier.get(id)
    }
  }
}

// The check that found the problem can be made in full, and it now passes.
spec fn is_cured(project: Project, id: ProblemId) -> Bool {
  opaque
  job = job_of(project, id.combination) else return false
  box = project.box(id.combination.spot) else return false
  match id.fault {
    :no_text => job.wording is not :no_text
    :undefined_blank(name) =>
      job.wording is :found(_) or (job.wording is :undefined_blanks(names) and not names.has(name))
    :no_font => job.wording is :found(template) and not template.lacks_font(font_of(project, job))
    :missing_letter(letter) => job.wording is :found(template)
      and font_of(project, job) is some(font)
      and not template.lacks_font(font)
      and (font.has(letter) or not template.may_draw(letter))
    :overflow => job.wording is :found(template)
      and font_of(project, job) is some(font)
      and (every letter: Char { font.has(letter) or not template.may_draw(letter) })
      and template.always_fits(font, box)
  }
}

// A problem that has gone is called fixed if it's cured, and otherwise dropped.
pub proof fn fixed_means_cured(findings: Findings, id: ProblemId) {
  require not mentions(findings.of(id.combination), id.fault)
  claim (fate(id.fault, findings.of(id.combination), findings.project.has(id.combination))
      is :fixed)
    == is_cured(findings.project, id)

  (project, each) = (findings.project, id.combination)
  remaining = findings.of(each)
  lists_what_is_there(findings, each)
  if job_of(project, each) is some(job) {
    (wording, font) = (job.wording, font_of(project, job))
    prove every fault: Fault {
      mentions(remaining, fault) == fit.is_at_fault(wording, job.box, font, fault)
    }

    prove every problem in remaining { fit.is_at_fault(wording, job.box, font, problem.fault) }
    prove mentions(remaining, :no_text) == (wording is :no_text)
    prove mentions(remaining, :no_font)
      == (wording is :found(template) and template.lacks_font(font))
    if wording is :undefined_blanks(names) { prove mentions(remaining, :undefined_blank(names[0])) }
    if wording is :found(template) and font is some(face) and not template.lacks_font(font) {
      prove every letter: Char {
        mentions(remaining, :missing_letter(letter))
          == (template.may_draw(letter) and not face.has(letter))
      }
    }
  }
}
