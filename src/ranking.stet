// Scores every place that a query mentions, and puts the best first.
import ./budget { Budget }
import ./evidence { Evidence, ListId }
import ./names { Span }
import ./reading
import ./tree { Id, Tree }

pub data Ranked { place: Id, score: Int }

// Stands for the lists of spans that match the names along a path. Zero is a path with none.
type Trail = Size

// Returns the places whose own name or ranges match. Those that tie are in the order they were
// added.
//
// A word such as "street" can mention most of a tree. But places with the same trail and the same
// numbers have the same score, so only the first of them is searched.
pub fn rank(tree: Tree, evidence: Evidence, edit budget: Budget) -> List<Ranked> {
  claim if succeeds { has_right_scores(result, tree, evidence) }
  claim if succeeds { has_all_mentioned(result, tree, evidence, tree.places.size) }
  claim if succeeds { is_in_order(result) }

  var trails = SideTable<Id, Trail>.filled(tree.places, 0)
  var longer_trails = Map<(Trail, ListId), Trail>()
  var scores = Map<(Trail, ListId?, List<Span>), Int>()
  var ranked = List<Ranked>()
  spec var trail_slots: List<List<List<Span>>> = [[]]  // What each trail stands for.
  for id: Id, place in tree.places {
    invariant explains_trails(trail_slots, longer_trails, evidence)
    invariant trails.items.size == tree.places.size and every done: Id {
      if Int(done) < Int(id) {
        trail_slots.get(trails.items[Int(done)]) == slots_through(tree, evidence, done)
      }
    }

    invariant explains_scores(trail_slots, scores, evidence)
    invariant has_right_scores(ranked, tree, evidence)
    invariant has_all_mentioned(ranked, tree, evidence, Int(id))
    invariant every i, each in ranked {
      Int(each.place) < Int(id) and every j in 0..i { ranked[j].place < each.place }
    }

    above = if place.parent is some(parent) { trails[parent] } else { 0 }
    prove trail_slots.get(above) == reading.slots_above(tree, evidence, id)
    name = evidence.name_list(id)
    trails[id] = above
    if name is some(list) {
      fresh = longer_trails.size + 1
      trails[id] = longer_trails.get_or_insert((above, list), fresh)
      spec trail_slots = if trails[id] == fresh {
        trail_slots + [[evidence.spans_in(list)] + trail_slots[above]]
      } else {
        trail_slots
      }
    }

    numbers = evidence.number_spans(place.ranges, edit budget)
    prove reading.slots_for(tree, evidence, id)
      == [numbers, evidence.spans_in(name)] + trail_slots[above]
    if evidence.name_spans(id).is_empty() and numbers.is_empty() { continue }
    prove reading.is_mentioned(tree, evidence, id)

    score = scores.get_or_insert_by(
      (above, name, numbers),
      () => reading.read_as(tree, evidence, id, edit budget).score,
    )
    ranked.push(Ranked { place: id, score })
  }

  ranked.sort_by_int(each => -each.score)
  ranked
}

pub spec fn has_right_scores(ranked: [Ranked], tree: Tree, evidence: Evidence) -> Bool {
  every each in ranked { reading.has_score(tree, evidence, each.place, each.score) }
}

// Whether `ranked` has each of the first `count` places that the query mentions.
pub spec fn has_all_mentioned(
  ranked: [Ranked],
  tree: Tree,
  evidence: Evidence,
  count: Int,
) -> Bool {
  every id: Id {
    if Int(id) < count and reading.is_mentioned(tree, evidence, id) {
      any each in ranked { each.place == id }
    }
  }
}

pub spec fn is_in_order(ranked: [Ranked]) -> Bool {
  every i in 0..ranked.size {
    every j in 0..i { comes_before(ranked[j], ranked[i]) }
  }
}

// The higher score comes first, and of two that tie, the place that was added first.
pub spec fn comes_before(a: Ranked, b: Ranked) -> Bool {
  a.score > b.score or (a.score == b.score and a.place < b.place)
}

// The slots that a place and its ancestors give to the places inside it.
spec fn slots_through(tree: Tree, evidence: Evidence, place: Id) -> [List<Span>] {
  above = reading.slots_above(tree, evidence, place)
  if evidence.list_for(place) is some(list) { [evidence.spans_in(list)] + above } else { above }
}

spec fn explains_trails(
  trail_slots: [List<List<Span>>],
  longer_trails: Map<(Trail, ListId), Trail>,
  evidence: Evidence,
) -> Bool {
  trail_slots.size == longer_trails.size + 1
    and trail_slots[0].is_empty()
    and every key, trail in longer_trails {
      (above, list) = key
      above < trail < trail_slots.size
        and trail_slots[trail] == [evidence.spans_in(list)] + trail_slots[above]
    }
}

spec fn explains_scores(
  trail_slots: [List<List<Span>>],
  scores: Map<(Trail, ListId?, List<Span>), Int>,
  evidence: Evidence,
) -> Bool {
  every key, score in scores {
    (above, name, numbers) = key
    above < trail_slots.size
      and reading.is_most_for([numbers, evidence.spans_in(name)] + trail_slots[above], score)
  }
}
