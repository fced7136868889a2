// Works out which combinations a save affects.
import ./fallbacks
import ./files { Edit }
import ./font_choice { chosen_font, font_chain, metrics_for, same_choice, stack_for }
import ./language { Language }
import ./layout { Layout }
import ./project { Combination, Project, Spot, differ_only_by }
import ./recheck { job_of }
import ./wording { wording_in }

// Leaves out the layouts that a change can't affect, so that saving one costs the same however many
// there are.
pub fn within_reach(project: Project, change: Edit) -> Project {
  :layout(name, _) = change else return project
  var layouts = Map<Text, Frozen<Layout>>()
  if project.layouts.get(name) is some(layout) { layouts[name] = layout }
  Project { languages: project.languages, fonts: project.fonts, layouts }
}

pub fn affected(before: Project, after: Project, change: Edit) -> Set<Combination> {
  proved require differ_only_by(before, after, change)

  // Whatever isn't listed would be judged on exactly the same facts as before.
  claim every each: Combination {
    result.has(each) or job_of(before, each) == job_of(after, each)
  }

  var found = Set<Combination>()
  spots = before.spots().union(after.spots())
  languages = Set.of(before.languages.keys() + after.languages.keys())
  for language in languages {
    invariant every each: Combination {
      found.has(each)
        or _rest.has(each.language)
        or not spots.has(each.spot)
        or job_of(before, each) == job_of(after, each)
    }

    found.add_all(affected_in(before, after, change, language, spots))
  }

  found
}

fn affected_in(
  before: Project,
  after: Project,
  change: Edit,
  language: Text,
  spots: Set<Spot>,
) -> Set<Combination> {
  proved require differ_only_by(before, after, change)
  claim every each: Combination {
    if each.language == language and spots.has(each.spot) {
      result.has(each) or job_of(before, each) == job_of(after, each)
    }
  }

  (earlier, later) = (Sources.of(before, language), Sources.of(after, language))
  var found = Set<Combination>()
  is_kept = before.languages.has(language) == after.languages.has(language)
  if change is :language(name, _)
      and is_kept
      and earlier.chain == later.chain
      and not later.chain.has(name) {
    prove identical(earlier.lineage, later.lineage)
    prove every each: Combination {
      if each.language == language { job_of(before, each) == job_of(after, each) }
    } by {
      if after.box(each.spot) is some(box) {
        same_choice(before, after, later.chain, each.spot, box)
      }
    }

    return found
  }

  for spot in spots {
    invariant every each: Combination {
      if each.language == language and spots.has(each.spot) and not _rest.has(each.spot) {
        found.has(each) or job_of(before, each) == job_of(after, each)
      }
    }

    if not is_kept or differs(before, after, change, earlier, later, spot) {
      found.add(Combination { language, spot })
    } else {
      prove job_of(before, Combination { language, spot })
        == job_of(after, Combination { language, spot })
    }
  }

  found
}

// A language's chain and its files, which are the same for all its combinations.
data Sources { chain: List<Text>, lineage: List<Frozen<Language>> }

fn Sources.of(project: Project, language: Str) -> Sources {
  chain = project.chain(language)
  Sources { lineage: project.lineage(chain), chain }
}

// Compares just the part of a job that this kind of file supplies.
fn differs(
  before: Project,
  after: Project,
  change: Edit,
  earlier: Sources,
  later: Sources,
  spot: Spot,
) -> Bool {
  proved require differ_only_by(before, after, change)

  id = spot.slot.message
  box = after.box(spot) else return before.box(spot) is not none
  font = chosen_font(after, later.chain, spot, box)
  match change {
    :language(_, _) => wording_in(earlier.lineage, id) != wording_in(later.lineage, id)
      or chosen_font(before, earlier.chain, spot, box) != font
    :layout(_, _) =>
      before.box(spot) != box or chosen_font(before, earlier.chain, spot, box) != font
    :font(name, _) => {
      chain = font_chain(after, font)
      if not chain.has(name) and chain == font_chain(before, font) {
        proof same_stack(before, after, change, font)
        return false
      }

      wording = wording_in(later.lineage, id)
      metrics_for(before, font, wording) != metrics_for(after, font, wording)
    }
  }
}

// A font's save leaves alone each stack whose chain it's in neither before nor after.
proof fn same_stack(before: Project, after: Project, change: Edit, font: Text) {
  require differ_only_by(before, after, change)
  require font_chain(before, font) == font_chain(after, font)
  require change is :font(name, _) and not font_chain(after, font).has(name)
  claim identical(stack_for(before, font), stack_for(after, font))

  chain = font_chain(after, font)
  prove if fallbacks.name_at(after.fonts, font, chain.size) is some(next) {
    before.fonts.has(next) == after.fonts.has(next)
  }
}
