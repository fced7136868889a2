// Judges a project's combinations from scratch, one at a time or all together.
part proofs/borrowing, proofs/lettering

import ./blank { Blank, Value }
import ./fallbacks
import ./fit { Fault, Job, Problem, Wording }
import ./font { Font, FontStack }
import ./font_choice {
  chosen_font, font_asked_for, font_chain, metrics_for, same_choice, stack_for,
}
import ./language { Language }
import ./layout { TextBox }
import ./message { Message }
import ./project { Combination, Project, Spot }
import ./wording { find_blank, find_message, wording_in }

// Gathers all that a combination is judged on. Returns none if the project has no such combination.
pub fn job_of(project: Project, combination: Combination) -> Job? {
  claim never panics
  claim terminates

  if not project.languages.has(combination.language) { return none }
  box = try project.box(combination.spot)
  chain = project.chain(combination.language)
  wording = wording_in(project.lineage(chain), combination.spot.slot.message)
  font = chosen_font(project, chain, combination.spot, box)
  Job { box, metrics: metrics_for(project, font, wording), font, wording }
}

// A job depends on no layout but its own.
pub proof fn same_job(first: Project, second: Project, each: Combination) {
  require identical(first.languages, second.languages), identical(first.fonts, second.fonts)
  require identical(first.layouts.get(each.spot.layout), second.layouts.get(each.spot.layout))
  claim job_of(first, each) == job_of(second, each)

  box = first.box(each.spot) else return
  same_choice(first, second, first.chain(each.language), each.spot, box)
}

// What's listed for a combination is what judging its job gives, and nothing if it has no job.
pub spec fn is_verdict(listed: List<Problem>?, job: Job?) -> Bool {
  facts = job else return listed is none
  fit.judge(facts) returns _ and (listed else []) == fit.judge(facts)
}

pub spec fn font_of(project: Project, job: Job) -> FontStack? { stack_for(project, job.font) }

// The fault is really there, given the layout's box and the fonts' files.
pub spec fn has_fault(project: Project, combination: Combination, fault: Fault) -> Bool {
  job_of(project, combination) is some(job)
    and project.box(combination.spot) is some(box)
    and fit.is_at_fault(job.wording, box, font_of(project, job), fault)
}

pub fn problems_of(project: Project, combination: Combination) -> List<Problem> {
  claim every fault: Fault {
    fit.mentions(result, fault) == has_fault(project, combination, fault)
  }

  fit.judge(job_of(project, combination) else return [])
}

// The harm to rule out: a driver sees nothing, or a warning that's clipped or has a hole in it.
pub proof fn what_passes_can_be_read(project: Project, each: Combination, values: List<Value>) {
  claim if job_of(project, each) is some(job) and problems_of(project, each) returns [] {
    job.wording is :found(template)
      and project.box(each.spot) is some(box)
      and font_of(project, job) is some(font)
      and if template.allows(values) {
        template.is_legible(values, font) and template.fits(values, font, box)
      }
  }

  if job_of(project, each) is some(job) and problems_of(project, each) returns [] {
    fit.faultless(job.wording, job.box, font_of(project, job), values)
  }
}

// The complete recheck. It leaves out the combinations that have no problems.
pub fn check_all(project: Project) -> Map<Combination, List<Problem>> {
  claim every each: Combination { is_verdict(result.get(each), job_of(project, each)) }

  var found = Map<Combination, List<Problem>>()
  combinations = project.combinations()
  for combination in combinations {
    invariant every each: Combination {
      if _rest.has(each) {
        not found.has(each)
      } else {
        is_verdict(found.get(each), job_of(project, each))
      }
    }

    problems = problems_of(project, combination)
    if not problems.is_empty() { found[combination] = problems }
  }

  found
}
