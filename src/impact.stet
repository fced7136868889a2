// Works out which combinations a save affects.
import ./project { Combination, Edit, Project, Spot }

// `after` is `before` with the change applied.
pub fn affected(before: Project, after: Project, change: Edit) -> List<Combination> {
  var combinations = List<Combination>()
  spots = before.spots().union(after.spots())
  for language in Set.of(before.languages.keys() + after.languages.keys()) {
    (old_chain, chain) = (before.chain(language), after.chain(language))
    if change is :language(name, _) and not old_chain.has(name) and not chain.has(name) { continue }

    for spot in spots {
      if differs(before, after, change, old_chain, chain, spot) {
        combinations.push(Combination { language, spot })
      }
    }
  }

  combinations
}

// Compares just the part of a job that this kind of file supplies.
fn differs(
  before: Project,
  after: Project,
  change: Edit,
  old_chain: [Text],
  chain: [Text],
  spot: Spot,
) -> Bool {
  id = spot.slot.message
  match change {
    :language(_, _) => {
      old_chain.is_empty() != chain.is_empty()
        or before.wording(old_chain, id) != after.wording(chain, id)
    }
    :layout(_, _) => before.box(spot) != after.box(spot)
    :font(name, _) => {
      if after.box(spot) is not some(box) or box.font != name { return false }
      wording = after.wording(chain, id)
      before.metrics(name, wording) != after.metrics(name, wording)
    }
  }
}
