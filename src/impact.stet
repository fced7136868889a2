// Works out which combinations a save affects.
import ./language { Language }
import ./project { Combination, Edit, Project, Spot, differ_only_by, wording_in }

pub fn affected(before: Project, after: Project, change: Edit) -> Set<Combination> {
  proved require differ_only_by(before, after, change)

  // Whatever isn't listed would be judged on exactly the same facts as before.
  claim every each: Combination { result.has(each) or before.job(each) == after.job(each) }

  var found = Set<Combination>()
  spots = before.spots().union(after.spots())
  languages = Set.of(before.languages.keys() + after.languages.keys())
  for language in languages {
    invariant every each: Combination {
      found.has(each)
        or _rest.has(each.language)
        or not spots.has(each.spot)
        or before.job(each) == after.job(each)
    }

    found.add_all(affected_in(before, after, change, language, spots))
  }

  found
}

fn affected_in(
  before: Project,
  after: Project,
  change: Edit,
  language: Text,
  spots: Set<Spot>,
) -> Set<Combination> {
  proved require differ_only_by(before, after, change)
  claim every each: Combination {
    if each.language == language and spots.has(each.spot) {
      result.has(each) or before.job(each) == after.job(each)
    }
  }

  (old_chain, chain) = (before.chain(language), after.chain(language))
  (old_lineage, lineage) = (before.lineage(old_chain), after.lineage(chain))
  var found = Set<Combination>()
  is_kept = before.languages.has(language) == after.languages.has(language)
  if change is :language(name, _) and is_kept and old_chain == chain and not chain.has(name) {
    prove identical(old_lineage, lineage)
    return found
  }

  for spot in spots {
    invariant every each: Combination {
      if each.language == language and spots.has(each.spot) and not _rest.has(each.spot) {
        found.has(each) or before.job(each) == after.job(each)
      }
    }

    if not is_kept or differs(before, after, change, old_lineage, lineage, spot) {
      found.add(Combination { language, spot })
    } else {
      prove before.job(Combination { language, spot }) == after.job(Combination { language, spot })
    }
  }

  found
}

// Compares just the part of a job that this kind of file supplies.
fn differs(
  before: Project,
  after: Project,
  change: Edit,
  old_lineage: [Frozen<Language>],
  lineage: [Frozen<Language>],
  spot: Spot,
) -> Bool {
  id = spot.slot.message
  match change {
    :language(_, _) => wording_in(old_lineage, id) != wording_in(lineage, id)
    :layout(_, _) => before.box(spot) != after.box(spot)
    :font(name, _) => {
      if after.box(spot) is not some(box) or box.font != name { return false }
      wording = wording_in(lineage, id)
      before.metrics(name, wording) != after.metrics(name, wording)
    }
  }
}
