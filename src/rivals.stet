// Finds the places that a query may mean, though they aren't among the best.
import ./budget { Budget }
import ./evidence { Evidence }
import ./exact { ExactName }
import ./names { Index }
import ./ranking
import ./reading
import ./selection { Pick }
import ./span { Firmness }
import ./tree { Id, Tree }

// Ranking a place that's mentioned takes several lookups, which cost far more than a comparison.
const steps_per_ranked_place = 20

// A best place that leaves words over, or takes some for only part of a name.
data Doubt { place: Id, picks: List<Pick>, has_words_over: Bool }

// Returns the rivals of the best places that lie outside `settled`, in the order they were added.
//
// `samples` has one of each group of best places that the query says the same about. A group's
// places share out the words in the same way, and have the same exact names on their paths, since
// no other span earns as much as an exact name does. So they have the same rivals.
pub fn outside(
  settled: Id,
  samples: [Id],
  tree: Tree,
  index: Index,
  evidence: Evidence,
  edit budget: Budget,
) -> List<Id> {
  claim if succeeds { tree.lie_outside(result, settled) }
  claim if succeeds and every id in samples { reading.uses_every_word_firmly(tree, evidence, id) } {
    result.is_empty()
  }

  doubts = doubts_among(samples, tree, evidence, edit budget)
  if doubts.is_empty() { return [] }

  var rivals = Set<Id>()
  for name in exact.names_in(index, evidence.words, edit budget) {
    if doubts.any(doubt => doubt.is_contradicted_by(name, tree, edit budget)) {
      budget.spend(name.places.sum(ids => ids.size))
      for ids in name.places { rivals.extend(ids) }
    }
  }

  var tried = Set<List<Bool>>()
  for doubt in doubts {
    if not doubt.has_words_over { continue }
    for kept in doubt.parts_to_keep() {
      is_kept = words_in(kept, evidence, edit budget)
      if tried.has(is_kept) { continue }
      rivals.extend(best_for(tree, evidence.keeping(tree, is_kept, edit budget), edit budget))
      tried.add(is_kept)
    }
  }

  if rivals.is_empty() { return [] }
  budget.spend(tree.places.size)
  tree.outside(settled, rivals)
}

fn doubts_among(samples: [Id], tree: Tree, evidence: Evidence, edit budget: Budget) -> List<Doubt> {
  claim if succeeds and every id in samples { reading.uses_every_word_firmly(tree, evidence, id) } {
    result.is_empty()
  }

  var doubts = List<Doubt>()
  for place in samples {
    picks = reading.picks_of(tree, evidence, place, edit budget)
    has_words_over = leaves_words_over(picks, evidence, edit budget)
    if has_words_over or not picks.all(is_firm) {
      doubts.push(Doubt { place, picks, has_words_over })
    }
  }

  doubts
}

fn is_firm(pick: Pick) -> Bool { reading.kind_of(pick) != :partial_name }

fn leaves_words_over(picks: [Pick], evidence: Evidence, edit budget: Budget) -> Bool {
  claim if succeeds { result != reading.leaves_nothing_over(picks, evidence.words) }

  is_matched = words_in(picks, evidence, edit budget)
  for at, word in evidence.words {
    if not is_matched[at] and not word.is_in_detail { return true }
  }

  false
}

// Returns whether each of the query's words is in one of `picks`.
fn words_in(picks: [Pick], evidence: Evidence, edit budget: Budget) -> List<Bool> {
  budget.spend(picks.size * evidence.words.size)
  List.filled_by(
    evidence.words.size,
    at => picks.any(pick => pick.span.start <= at < pick.span.end),
  )
}

// Whether the picks don't explain some run of the name, and no place on the path goes by it.
fn Doubt.is_contradicted_by(self, name: ExactName, tree: Tree, edit budget: Budget) -> Bool {
  budget.spend(name.runs.size * @picks.size)
  if name.runs.all(((start, end)) => @explains(start, end)) { return false }

  path = tree.path(@place)
  budget.spend(path.size * name.places.size)
  not path.any(id => name.belongs_to(id))
}

// Whether a run of words lies within one pick, or each of them is in a whole name or is the number.
fn Doubt.explains(self, start: Size, end: Size) -> Bool {
  if @picks.any(pick => pick.span.start <= start and end <= pick.span.end) { return true }

  // No word is in two picks, so it's enough to count them.
  firm_words = @picks.sum(pick => {
    shared = min(end, pick.span.end) - max(start, pick.span.start)
    if is_firm(pick) { max(shared, 0) } else { 0 }
  })

  firm_words == end - start
}

// Returns the picks down to the last place that was named in full, and those down to the last that
// was covered. Either is left out if that's all of them, since only the best places fit those words
// as well.
fn Doubt.parts_to_keep(self) -> List<List<Pick>> {
  var ends = [Firmness.whole, Firmness.covered]
    .filter_map(least => reading.last_named(@picks, least))
    .filter(end => end != reading.name_slot)
  ends.dedup()

  // A later slot is further up the path.
  ends.map(end => @picks.filter(pick => pick.slot >= end))
}

fn best_for(tree: Tree, evidence: Evidence, edit budget: Budget) -> List<Id> {
  ranked = ranking.rank(tree, evidence, edit budget).places
  budget.spend(ranked.size * steps_per_ranked_place)
  ranking.tied_for_first(ranked)
}
