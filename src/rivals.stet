// Finds the places that a query may mean, though they aren't among the best.
import ./budget { Budget }
import ./evidence { Evidence }
import ./names { ExactName, Index }
import ./ranking
import ./reading { Match }
import ./tree { Id, Tree }

// Ranking a place that's mentioned takes several lookups, which cost far more than a comparison.
const steps_per_ranked_place = 20

// A best place that leaves words over.
data Doubt { place: Id, matches: List<Match> }

// Returns the rivals of the best places that lie outside `settled`, in the order they were added.
//
// `samples` has one of each group of best places that the query says the same about. A group's
// places share out the words in the same way, and have the same exact names on their paths, since
// no other span earns as much as an exact name does. So they have the same rivals.
pub fn outside(
  settled: Id,
  samples: [Id],
  tree: Tree,
  index: Index,
  evidence: Evidence,
  edit budget: Budget,
) -> List<Id> {
  claim if succeeds { tree.lie_outside(result, settled) }
  claim if succeeds and every id in samples { reading.uses_every_word(tree, evidence, id) } {
    result.is_empty()
  }

  doubts = doubts_among(samples, tree, evidence, edit budget)
  if doubts.is_empty() { return [] }

  var rivals = Set<Id>()
  for name in index.exact_names(evidence.words, edit budget) {
    if doubts.any(doubt => doubt.is_contradicted_by(name, tree, edit budget)) {
      budget.spend(name.places.sum(ids => ids.size))
      for ids in name.places { rivals.extend(ids) }
    }
  }

  var tried = Set<List<Bool>>()
  for doubt in doubts {
    is_kept = words_in(doubt.trusted_part() else continue, evidence, edit budget)
    if tried.has(is_kept) { continue }
    rivals.extend(best_for(tree, evidence.keeping(tree, is_kept, edit budget), edit budget))
    tried.add(is_kept)
  }

  if rivals.is_empty() { return [] }
  budget.spend(tree.places.size)
  tree.outside(settled, rivals)
}

fn doubts_among(samples: [Id], tree: Tree, evidence: Evidence, edit budget: Budget) -> List<Doubt> {
  claim if succeeds and every id in samples { reading.uses_every_word(tree, evidence, id) } {
    result.is_empty()
  }

  var doubts = List<Doubt>()
  for place in samples {
    matches = reading.matches_for(tree, evidence, place, edit budget)
    if leaves_words_over(matches, evidence, edit budget) { doubts.push(Doubt { place, matches }) }
  }

  doubts
}

fn leaves_words_over(matches: [Match], evidence: Evidence, edit budget: Budget) -> Bool {
  claim if succeeds {
    result != reading.leaves_nothing_over(matches, evidence.words)
  }

  is_matched = words_in(matches, evidence, edit budget)
  for at, word in evidence.words {
    if not is_matched[at] and not word.is_in_detail { return true }
  }

  false
}

// Returns whether each of the query's words is in one of `matches`.
fn words_in(matches: [Match], evidence: Evidence, edit budget: Budget) -> List<Bool> {
  budget.spend(matches.size * evidence.words.size)
  List.filled_by(evidence.words.size, at => matches.any(each => each.start <= at < each.end))
}

// Whether the name is among the words that are left over, and no place on the path goes by it.
fn Doubt.is_contradicted_by(self, name: ExactName, tree: Tree, edit budget: Budget) -> Bool {
  budget.spend(name.runs.size * @matches.size)
  is_left_over = name.runs.any(((start, end)) => {
    @matches.all(each => each.end <= start or end <= each.start)
  })

  if not is_left_over { return false }
  path = tree.path(@place)
  budget.spend(path.size * name.places.size)
  not path.any(id => name.belongs_to(id))
}

// Returns the matches down to the last place that was named in full, or none if there's no such
// place. It's also none if that's all of them, since only the best places fit those words as well.
fn Doubt.trusted_part(self) -> [Match]? {
  last = try @matches.find_last_where(each => each.kind == :whole_name)
  if @matches[last].place == @place { none } else { @matches[..=last] }
}

fn best_for(tree: Tree, evidence: Evidence, edit budget: Budget) -> List<Id> {
  ranked = ranking.rank(tree, evidence, edit budget).places
  budget.spend(ranked.size * steps_per_ranked_place)
  ranking.tied_for_first(ranked)
}
