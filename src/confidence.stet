// Decides how far down an answer can be trusted.
import ./budget { Budget }
import ./evidence { Evidence }
import ./names { Index }
import ./reading { Candidate, Reading }
import ./rivals
import ./tree { Id, Tree, holds_what_is_inside, path_holds_its_end }

// Returns what the best places settle, before any rival is counted. `top` is the first one's.
pub fn settled_by(best: [Id], top: Reading, tree: Tree) -> Id? {
  proved require best.first() == top.candidate.place
  proved require reading.lies_on_one_path(top.candidate, tree)
  proved require reading.is_trusted(top.trusted, top.candidate)
  claim is_settled(result, best, top.candidate, tree)
  claim if result is some(outer) {
    every id in best { tree.holds(outer, id) }
  }

  proof path_holds_its_end(tree, top.candidate.path)
  if best.size > 1 { tree.shared_ancestor(best) } else { top.trusted }
}

// Returns the confident answer and the rivals. `samples` stands for all the best places.
pub fn held_back(
  settled: Id?,
  samples: [Id],
  tree: Tree,
  index: Index,
  found: Evidence,
  edit budget: Budget,
) -> (Id?, List<Id>) {
  claim if succeeds { is_held_back(result.0, result.1, settled, tree) }
  claim if succeeds and every id in samples { reading.uses_every_word_firmly(tree, found, id) } {
    result.1.is_empty()
  }

  claim if succeeds and result.0 is some(confident) {
    (every id in result.1 { tree.holds(confident, id) })
      and settled is some(place)
      and every id: Id {
        if tree.holds(place, id) { tree.holds(confident, id) }
      }
  }

  place = settled else return (none, [])
  others = rivals.outside(place, samples, tree, index, found, edit budget)
  shared = tree.shared_ancestor(others + [place]) else return (none, others)
  prove every id: Id {
    if tree.holds(place, id) { tree.holds(shared, id) }
  } by {
    holds_what_is_inside(tree, shared, place, id)
  }

  (shared, others)
}

// Whether `place` is what the best places settle, before any rival is counted.
pub spec fn is_settled(place: Id?, best: [Id], top: Candidate, tree: Tree) -> Bool {
  opaque

  if best.size > 1 { is_shared_ancestor(place, best, tree) } else { reading.is_trusted(place, top) }
}

// Whether the confident answer has gone up from `settled` just far enough to hold the rivals.
pub spec fn is_held_back(confident: Id?, others: [Id], settled: Id?, tree: Tree) -> Bool {
  opaque

  place = settled else return confident is none and others.is_empty()
  tree.lie_outside(others, place)
    and is_shared_ancestor(confident, others + [place], tree)
    and (confident == settled or not others.is_empty())
}

// Whether `place` is the deepest one that holds all of `ids`, and is none only if no place does.
spec fn is_shared_ancestor(place: Id?, ids: [Id], tree: Tree) -> Bool {
  (if place is some(shared) {
    every id in ids { tree.holds(shared, id) }
  })
    and every other: Id {
      if every id in ids { tree.holds(other, id) } {
        place is some(shared) and tree.holds(other, shared)
      }
    }
}
