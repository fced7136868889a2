// What the news and the origins have to say.
part of ledger

// The check that found the problem can be made in full, and it now passes.
spec fn is_cured(project: Project, id: ProblemId) -> Bool {
  opaque
  job = project.job(id.combination) else return false
  box = project.box(id.combination.spot) else return false
  match id.fault {
    :no_text => job.wording is not :no_text
    :undefined_blank(name) =>
      job.wording is :found(_) or (job.wording is :undefined_blanks(names) and not names.has(name))
    :no_font => job.wording is :found(_) and project.font_of(box) is not none
    :missing_letter(letter) => job.wording is :found(template)
      and project.font_of(box) is some(font)
      and (font.widths.has(letter) or not template.may_draw(letter))
    :overflow => job.wording is :found(template)
      and project.font_of(box) is some(font)
      and (every letter: Char { font.widths.has(letter) or not template.may_draw(letter) })
      and template.always_fits(font, box)
  }
}

// A problem that has gone is called fixed if it's cured, and otherwise dropped.
pub proof fn fixed_means_cured(findings: Findings, id: ProblemId) {
  require not lists(findings.of(id.combination), id.fault)
  claim (fate(id.fault, findings.of(id.combination), findings.project.has(id.combination))
      is :fixed)
    == is_cured(findings.project, id)

  (project, each) = (findings.project, id.combination)
  remaining = findings.of(each)
  lists_what_is_there(findings, each)
  if project.job(each) is some(job) {
    (wording, font) = (job.wording, project.font_of(job.box))
    prove every fault: Fault {
      lists(remaining, fault) == fit.is_at_fault(wording, job.box, font, fault)
    }

    prove every problem in remaining { fit.is_at_fault(wording, job.box, font, problem.fault) }
    prove lists(remaining, :no_text) == (wording is :no_text)
    prove lists(remaining, :no_font) == (wording is :found(_) and font is none)
    if wording is :undefined_blanks(names) { prove lists(remaining, :undefined_blank(names[0])) }
    if wording is :found(template) and font is some(face) {
      prove every letter: Char {
        lists(remaining, :missing_letter(letter))
          == (template.may_draw(letter) and not face.widths.has(letter))
      }
    }
  }
}
