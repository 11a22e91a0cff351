// What the ranking's caches hold, and what follows from a ranking for an answer.
part of ranking

// The slots that a place and its ancestors give to the places inside it.
spec fn slots_through(tree: Tree, evidence: Evidence, place: Id) -> [List<Span>] {
  above = reading.slots_above(tree, evidence, place)
  if evidence.list_for(place) is some(list) { [evidence.spans_in(list)] + above } else { above }
}

spec fn explains_trails(
  trail_slots: [List<List<Span>>],
  longer_trails: Map<(Trail, ListId), Trail>,
  evidence: Evidence,
) -> Bool {
  trail_slots.size == longer_trails.size + 1
    and trail_slots[0].is_empty()
    and every key, trail in longer_trails {
      (above, list) = key
      above < trail < trail_slots.size
        and trail_slots[trail] == [evidence.spans_in(list)] + trail_slots[above]
    }
}

spec fn explains_scores(
  trail_slots: [List<List<Span>>],
  scores: Map<(Trail, ListId?, List<Span>), Int>,
  evidence: Evidence,
) -> Bool {
  every key, score in scores {
    (above, name, numbers) = key
    above < trail_slots.size
      and reading.is_most_for([numbers, evidence.spans_in(name)] + trail_slots[above], score)
  }
}

proof fn ranking_has_every_score(ranked: [Ranked], tree: Tree, evidence: Evidence) {
  require is_ranking(ranked, tree, evidence)
  claim every other: Ranked {
    if reading.has_score(tree, evidence, other.place, other.score) { ranked.has(other) }
  }
}

pub proof fn ties_fit_best(best: [Id], ranked: [Ranked], tree: Tree, evidence: Evidence) {
  require is_ranking(ranked, tree, evidence), are_tied_for_first(best, ranked)
  claim has_just_the_best(best, tree, evidence)

  ranking_has_every_score(ranked, tree, evidence)
}

pub proof fn first_places_are_best(
  candidates: [Candidate],
  limit: Size,
  ranked: [Ranked],
  tree: Tree,
  evidence: Evidence,
) {
  require is_ranking(ranked, tree, evidence), candidates.size == min(limit, ranked.size)
  require every at, each in candidates {
    each.place == ranked[at].place and reading.is_best_reading(each, tree, evidence)
  }

  claim every at, each in candidates { each.score == ranked[at].score }
  claim lists_the_best(candidates, limit, tree, evidence)
}

pub proof fn others_are_outscored(
  candidates: [Candidate],
  best: [Id],
  limit: Size,
  tree: Tree,
  evidence: Evidence,
) {
  require lists_the_best(candidates, limit, tree, evidence), has_just_the_best(best, tree, evidence)
  require every each in candidates { reading.is_best_reading(each, tree, evidence) }
  claim every each in candidates { best.has(each.place) or each.score < candidates[0].score } by {
    prove reading.has_score(tree, evidence, each.place, each.score)
    prove every other: Ranked {
      if reading.has_score(tree, evidence, other.place, other.score) {
        other.score <= candidates[0].score
      }
    }
  }
}
