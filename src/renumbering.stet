// A query is matched without its filler. This gives the matches their positions in the whole query.
import ./reading { Candidate, Match }
import ./words { Word }

// `positions` has where each word that isn't filler is in the whole query.
pub fn renumber(take candidates: List<Candidate>, positions: [Size]) -> List<Candidate> {
  claim are_renumbered(result, old candidates, positions)

  for edit candidate in candidates {
    candidate.matches = candidate.matches.map(each => moved_to(positions, each))
  }

  candidates
}

fn moved_to(positions: [Size], found: Match) -> Match {
  Match { ..found, start: positions[found.start], end: positions[found.end - 1] + 1 }
}

// Whether `candidates` are the `bare` ones, with their matches moved to `positions`.
pub spec fn are_renumbered(candidates: [Candidate], bare: [Candidate], positions: [Size]) -> Bool {
  candidates.size == bare.size and every at, candidate in candidates {
    candidate == Candidate { ..bare[at], matches: candidate.matches }
      and are_moved(candidate.matches, bare[at].matches, positions)
  }
}

spec fn are_moved(matches: [Match], bare: [Match], positions: [Size]) -> Bool {
  matches.size == bare.size and every at, each in matches {
    (each.place, each.kind) == (bare[at].place, bare[at].kind)
      and positions.get(bare[at].start) == each.start
      and positions.get(bare[at].end - 1) is some(last)
      and each.end == last + 1
  }
}

// Whether each of the `marked` words, which are at `positions`, is just one of in a detail, matched
// and unused, and every match begins and ends on one of them.
pub spec fn accounts_for(candidate: Candidate, marked: [Word], positions: [Size]) -> Bool {
  marked.size == positions.size
    and (every each in candidate.matches {
      positions.has(each.start) and any last in positions { each.end == last + 1 }
    })
    and (every at, word in marked {
      not (word.is_in_detail and is_matched(positions[at], candidate.matches))
    })
    and candidate.unused == left_over_at(marked, positions, candidate.matches)
}

spec fn is_matched(position: Int, matches: [Match]) -> Bool {
  any each in matches { each.start <= position < each.end }
}

spec fn left_over_at(marked: [Word], positions: [Size], matches: [Match]) -> [Text] {
  last = marked.last() else return []
  earlier = left_over_at(marked[..marked.size - 1], positions, matches)
  is_used =
    last.is_in_detail or (positions.get(marked.size - 1) is some(at) and is_matched(at, matches))
  if is_used { earlier } else { earlier + [last.text] }
}

pub proof fn words_stay_accounted_for(
  candidates: [Candidate],
  bare: [Candidate],
  marked: [Word],
  positions: [Size],
) {
  require are_renumbered(candidates, bare, positions), marked.size == positions.size
  require every i, at in positions {
    every j in 0..i { positions[j] < at }
  }

  require every each in bare {
    reading.matches_no_detail(each, marked)
      and each.unused == reading.left_over(marked, each.matches)
  }

  claim every at, candidate in candidates { accounts_for(candidate, marked, positions) } by {
    moving_leaves_the_same_over(marked, positions, candidate.matches, bare[at].matches)
  }
}

proof fn moving_leaves_the_same_over(
  marked: [Word],
  positions: [Size],
  matches: [Match],
  bare: [Match],
) {
  require are_moved(matches, bare, positions), marked.size <= positions.size
  require every i, at in positions {
    every j in 0..i { positions[j] < at }
  }

  claim every i, at in positions { is_matched(at, matches) == is_matched(i, bare) }
  claim left_over_at(marked, positions, matches) == reading.left_over(marked, bare)
  decreases marked.size

  if marked.size > 0 {
    moving_leaves_the_same_over(marked[..marked.size - 1], positions, matches, bare)
  }
}
