// Keeps a project's problems up to date, by judging only what each save affects.
import ./files { Edit, FileId }
import ./fit { Fault, Job, Problem }
import ./impact
import ./project { Combination, Project, differ_only_by, includes }
import ./recheck { check_all, has_fault, is_verdict, job_of, problems_of, same_job }

pub type Findings {
  pub readonly project: Project,
  pub readonly problems: Map<Combination, List<Problem>>,
}
  // The list is always what judging each combination from scratch would give.
  claim every each: Combination { is_verdict(@problems.get(each), job_of(@project, each)) }

pub fn Findings.new(take project: Project) -> Findings {
  Findings { problems: check_all(project), project }
}

pub fn Findings.of(self, combination: Combination) -> List<Problem> {
  @problems.get(combination) else []
}

// The list has each fault that's really there, and no other.
pub proof fn lists_what_is_there(findings: Findings, each: Combination) {
  claim every fault: Fault {
    fit.mentions(findings.of(each), fault) == has_fault(findings.project, each, fault)
  }
}

// Returns the combinations that were judged again, with the problems that they had before.
pub fn Findings.apply(edit self, change: Edit) -> List<(Combination, List<Problem>)> {
  claim includes(@project, change) and differ_only_by(old @project, @project, change)
  claim every file: FileId {
    identical(
      @project.version(file),
      if file == change.file() { change } else { (old @project).version(file) },
    )
  }

  claim every entry in result { entry.1 == ((old @problems).get(entry.0) else []) }
  claim every each: Combination {
    @problems.get(each) == (old @problems).get(each) or any entry in result { entry.0 == each }
  }

  spec whole = @project
  before = impact.within_reach(@project, change)
  var after = copy before
  after.apply(change)
  affected = impact.affected(before, after, change)
  @project.apply(change)
  prove every each: Combination {
    affected.has(each) or is_verdict(@problems.get(each), job_of(@project, each))
  } by {
    if not affected.has(each) {
      if change is :layout(name, _) and name != each.spot.layout {
        same_job(whole, @project, each)
      } else {
        same_job(whole, before, each)
        same_job(after, @project, each)
      }

      same_verdict(@problems.get(each), job_of(whole, each), job_of(@project, each))
    }
  }

  var rechecked = List<(Combination, List<Problem>)>()
  for combination in affected {
    invariant every each: Combination {
      _rest.has(each) or is_verdict(@problems.get(each), job_of(@project, each))
    }

    invariant every entry in rechecked { entry.1 == ((old @problems).get(entry.0) else []) }
    invariant every each: Combination {
      @problems.get(each) == (old @problems).get(each)
        or (not _rest.has(each) and any entry in rechecked { entry.0 == each })
    }

    problems = problems_of(@project, combination)
    earlier = if problems.is_empty() {
      @problems.swap_remove(combination)
    } else {
      @problems.put(combination, problems)
    }

    rechecked.push((combination, earlier else []))
  }

  rechecked
}

proof fn same_verdict(listed: List<Problem>?, first: Job?, second: Job?) {
  require first == second, is_verdict(listed, first)
  claim is_verdict(listed, second)
}
