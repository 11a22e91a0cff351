// Scores every place that a query mentions, and puts the best first.
part proofs/ranking

import ./budget { Budget }
import ./evidence { Evidence, ListId }
import ./reading { Candidate }
import ./span { Span }
import ./tree { Id, Tree }

pub data Ranked { place: Id, score: Int }

// `searched` has the first of each group of `places` that the query says the same about.
pub data Ranking { places: List<Ranked>, searched: List<Ranked> }

// Stands for the lists of spans that match the names along a path. Zero is a path with none.
type Trail = Size

// Returns the places whose own name or ranges match. Those that tie are in the order they were
// added.
//
// A word such as "street" can mention most of a tree. But places with the same trail and the same
// numbers have the same score, so only the first of them is searched.
pub fn rank(tree: Tree, evidence: Evidence, edit budget: Budget) -> Ranking {
  claim if succeeds { is_ranking(result.places, tree, evidence) }
  claim if succeeds { has_right_scores(result.searched, tree, evidence) }

  var trails = SideTable<Id, Trail>.filled(tree.places, 0)
  var longer_trails = Map<(Trail, ListId), Trail>()
  var scores = Map<(Trail, ListId?, List<Span>), Int>()
  var ranked = List<Ranked>(), searched = List<Ranked>()
  spec var trail_slots: List<List<List<Span>>> = [[]]  // What each trail stands for.
  for id: Id, place in tree.places {
    invariant explains_trails(trail_slots, longer_trails, evidence)
    invariant trails.items.size == tree.places.size and every done: Id {
      if Int(done) < Int(id) {
        trail_slots.get(trails.items[Int(done)]) == slots_through(tree, evidence, done)
      }
    }

    invariant explains_scores(trail_slots, scores, evidence)
    invariant has_right_scores(ranked, tree, evidence)
    invariant has_right_scores(searched, tree, evidence)
    invariant has_all_mentioned(ranked, tree, evidence, Int(id))
    invariant every i, each in ranked {
      Int(each.place) < Int(id) and every j in 0..i { ranked[j].place < each.place }
    }

    above = if place.parent is some(parent) { trails[parent] } else { 0 }
    prove trail_slots.get(above) == reading.slots_above(tree, evidence, id)
    name = evidence.name_list(id)
    trails[id] = above
    if name is some(list) {
      fresh = longer_trails.size + 1
      trails[id] = longer_trails.get_or_insert((above, list), fresh)
      spec trail_slots = if trails[id] == fresh {
        trail_slots + [[evidence.spans_in(list)] + trail_slots[above]]
      } else {
        trail_slots
      }
    }

    numbers = evidence.number_spans(place.ranges, edit budget)
    prove reading.slots_for(tree, evidence, id)
      == [numbers, evidence.spans_in(name)] + trail_slots[above]
    if evidence.name_spans(id).is_empty() and numbers.is_empty() { continue }
    prove reading.is_mentioned(tree, evidence, id)

    score = scores.get_or_insert_by((above, name, numbers), () => {
      first = Ranked { place: id, score: reading.score_of(tree, evidence, id, edit budget) }
      searched.push(first)
      first.score
    })

    ranked.push(Ranked { place: id, score })
  }

  ranked.sort_by_int(each => -each.score)
  Ranking { places: ranked, searched }
}

// Returns the places that have the first one's score.
pub fn tied_for_first(ranked: [Ranked]) -> List<Id> {
  claim are_tied_for_first(result, ranked)

  first = ranked.first() else return []
  ranked.filter(each => each.score == first.score).map(each => each.place)
}

// Whether the query fits `place`, and fits no other place better.
spec fn fits_best(tree: Tree, evidence: Evidence, place: Id) -> Bool {
  any score: Int {
    reading.has_score(tree, evidence, place, score) and every other: Ranked {
      if reading.has_score(tree, evidence, other.place, other.score) { other.score <= score }
    }
  }
}

// Whether `best` has each place that fits best, just once, and no others.
pub spec fn has_just_the_best(best: [Id], tree: Tree, evidence: Evidence) -> Bool {
  opaque

  (every id: Id { best.has(id) == fits_best(tree, evidence, id) }) and every i in 0..best.size {
    every j in 0..i { best[j] < best[i] }
  }
}

// The candidates are in order, and a place that fits is only left out for `limit` better ones.
pub spec fn lists_the_best(
  candidates: [Candidate],
  limit: Int,
  tree: Tree,
  evidence: Evidence,
) -> Bool {
  opaque

  listed = candidates.map(each => Ranked { place: each.place, score: each.score })
  listed.size <= limit and is_in_order(listed) and every other: Ranked {
    if reading.has_score(tree, evidence, other.place, other.score) and not listed.has(other) {
      listed.size == limit and every each in listed { comes_before(each, other) }
    }
  }
}

spec fn is_ranking(ranked: [Ranked], tree: Tree, evidence: Evidence) -> Bool {
  has_right_scores(ranked, tree, evidence)
    and has_all_mentioned(ranked, tree, evidence, tree.places.size)
    and is_in_order(ranked)
}

spec fn are_tied_for_first(ids: [Id], ranked: [Ranked]) -> Bool {
  (every id: Id {
    ids.has(id) == any each in ranked { each.place == id and each.score == ranked[0].score }
  })
    and if is_in_order(ranked) {
      every i in 0..ids.size {
        every j in 0..i { ids[j] < ids[i] }
      }
    }
}

spec fn has_right_scores(ranked: [Ranked], tree: Tree, evidence: Evidence) -> Bool {
  every each in ranked { reading.has_score(tree, evidence, each.place, each.score) }
}

// Whether `ranked` has each of the first `count` places that the query mentions.
spec fn has_all_mentioned(ranked: [Ranked], tree: Tree, evidence: Evidence, count: Int) -> Bool {
  every id: Id {
    if Int(id) < count and reading.is_mentioned(tree, evidence, id) {
      any each in ranked { each.place == id }
    }
  }
}

spec fn is_in_order(ranked: [Ranked]) -> Bool {
  every i in 0..ranked.size {
    every j in 0..i { comes_before(ranked[j], ranked[i]) }
  }
}

// The higher score comes first, and of two that tie, the place that was added first.
spec fn comes_before(a: Ranked, b: Ranked) -> Bool {
  a.score > b.score or (a.score == b.score and a.place < b.place)
}
