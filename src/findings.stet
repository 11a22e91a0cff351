// Runs a query that has no filler through each stage, from its details to the confident answer.
import ./budget { Budget }
import ./confidence
import ./details { Detail }
import ./evidence { Evidence }
import ./names { Index }
import ./ranking { Ranked, Ranking }
import ./reading { Candidate, Reading }
import ./tree { Id, Tree }
import ./words { Word }

// The parts of an Answer that depend on neither its filler nor its limit on choices. The matches
// have positions among the words that aren't filler.
pub data Findings {
  candidates: List<Candidate>,
  unused: List<Text>,
  best: List<Id>,
  confident: Id?,
  rivals: List<Id>,
  details: List<Detail>,
}

pub fn find(
  tree: Tree,
  index: Index,
  query: [Word],
  max_candidates: Size,
  edit budget: Budget,
) -> Findings {
  proved require every word in query { not word.is_in_detail }
  claim if succeeds {
    marked = evidence_for(tree, index, query, old budget).words
    marked.size == query.size
      and details.sets_values_aside(marked, query, index.vocabulary)
      and details.are_marked(result.details, marked)
  }

  claim if succeeds {
    spans = evidence_for(tree, index, query, old budget)
    every candidate in result.candidates { reading.is_well_formed(candidate, tree, spans.words) }
  }

  // Given the spans that were found for each name, every score is the most that its place can earn,
  // no better place is left out, and `best` has all the ties. Finding the spans is only tested.
  claim if succeeds {
    spans = evidence_for(tree, index, query, old budget)
    (every candidate in result.candidates { reading.is_best_reading(candidate, tree, spans) })
      and ranking.lists_the_best(result.candidates, max_candidates, tree, spans)
      and ranking.has_just_the_best(result.best, tree, spans)
  }

  claim if succeeds and result.best.is_empty() {
    result.unused == reading.left_over(evidence_for(tree, index, query, old budget).words, [])
      and result.confident is none
      and result.rivals.is_empty()
  }

  // The answer rests on a best reading of the top place, even if no candidates are listed.
  claim if succeeds and not result.best.is_empty() {
    spans = evidence_for(tree, index, query, old budget)
    any top: Candidate {
      reading.is_best_reading(top, tree, spans)
        and rests_on(top, result.best, result.candidates, result.unused, spans.words)
        and any settled: Id? {
          confidence.is_settled(settled, result.best, top, tree)
            and confidence.is_held_back(result.confident, result.rivals, settled, tree)
        }
    }
  }

  // The confident answer never leaves out one of the best places, or one of their rivals.
  claim if succeeds and result.confident is some(confident) {
    (every id in result.best { tree.holds(confident, id) })
      and every id in result.rivals { tree.holds(confident, id) }
  }

  // Only a word that's left over, or is taken for part of a name, can make a rival.
  claim if succeeds {
    spans = evidence_for(tree, index, query, old budget)
    if every id in result.best { reading.uses_every_word_firmly(tree, spans, id) } {
      result.rivals.is_empty()
    }
  }

  marked = details.mark(query, index, edit budget)
  found = Evidence(tree, index, marked.words, edit budget)
  prove identical(found, evidence_for(tree, index, query, old budget))
  Ranking { places: ranked, searched } = ranking.rank(tree, found, edit budget)
  best = ranking.tied_for_first(ranked)
  proof ranking.ties_fit_best(best, ranked, tree, found)

  (candidates, top) = read_first(max_candidates, ranked, tree, found, edit budget)
  proof ranking.first_places_are_best(candidates, max_candidates, ranked, tree, found)
  prove best.first() == top?.candidate.place

  settled = if top is some(first) { confidence.settled_by(best, first, tree) } else { none }
  samples = searched.filter(each => each.score == ranked.first()?.score).map(each => each.place)
  prove every id in samples { best.has(id) }
  (confident, rivals) = confidence.held_back(settled, samples, tree, index, found, edit budget)

  unused = top?.candidate.unused else reading.unused_words(found.words, [])
  Findings { candidates, unused, best, confident, rivals, details: marked.details }
}

// Returns the first `count` places as candidates, and the top one's reading. The answer rests on
// that, so it's read even if no candidates are listed.
fn read_first(
  count: Size,
  ranked: [Ranked],
  tree: Tree,
  evidence: Evidence,
  edit budget: Budget,
) -> (List<Candidate>, Reading?) {
  proved require every each in ranked { reading.is_mentioned(tree, evidence, each.place) }
  claim if succeeds {
    result.0.size == min(count, ranked.size) and every at, each in result.0 {
      each.place == ranked[at].place and is_right(each, tree, evidence)
    }
  }

  claim if succeeds { result.1?.candidate.place == ranked.first()?.place }
  claim if succeeds and result.1 is some(top) {
    is_right(top.candidate, tree, evidence)
      and reading.is_trusted(top.trusted, top.candidate)
      and (result.0.is_empty() or result.0[0] == top.candidate)
  }

  first = ranked.first() else return ([], none)
  top = reading.read_as(tree, evidence, first.place, edit budget)
  candidates = ranked.first_items(count).map(each => {
    if each.place == first.place { return top.candidate }
    reading.read_as(tree, evidence, each.place, edit budget).candidate
  })

  (candidates, top)
}

// The first steps of `find`, in a form that claims can call.
pub fn evidence_for(tree: Tree, index: Index, query: [Word], start: Budget) -> Evidence {
  proved require every word in query { not word.is_in_detail }

  var budget = copy start
  marked = details.mark(query, index, edit budget)
  Evidence(tree, index, marked.words, edit budget)
}

spec fn rests_on(
  top: Candidate,
  best: [Id],
  candidates: [Candidate],
  unused: [Text],
  query: [Word],
) -> Bool {
  best.first() == top.place
    and (candidates.is_empty() or candidates[0] == top)
    and unused == top.unused
    and unused == reading.left_over(query, top.matches)
}

spec fn is_right(candidate: Candidate, tree: Tree, evidence: Evidence) -> Bool {
  reading.is_well_formed(candidate, tree, evidence.words)
    and reading.is_best_reading(candidate, tree, evidence)
}
