// Finds the runs of a query's words that are exactly a name. That's word for word, where a synonym
// is as good as the word.
import ./budget { Budget }
import ./names { Index, NameId, TermId }
import ./tree { Id }
import ./words { Word }

// Where some adjacent words of the query start and end.
type Run = (Size, Size)

// Some runs of the query's words, and the places that each of them names exactly. With synonyms a
// run can be several names, so `places` has a list for each, in the order they were added.
pub data ExactName { places: List<[Id]>, runs: List<Run> }

pub fn ExactName.belongs_to(self, place: Id) -> Bool {
  @places.any(ids => ids.get(ids.partition_point(each => each < place)) == place)
}

// Returns the names that are in `query`. The words of a detail name nothing.
pub fn names_in(index: Index, query: [Word], edit budget: Budget) -> List<ExactName> {
  from index

  var found = names_as_typed(index, query, edit budget)
  add_names_with_synonyms(edit found, index, query, edit budget)

  var alike = Map<List<NameId>, List<Run>>()
  for run, ids in found {
    if words.are_outside_details(query[run.0..run.1]) {
      alike.get_or_insert(ids.keys(), []).push(run)
    }
  }

  alike.map((ids, runs) => ExactName { places: ids.map(id => index.names[id].places[..]), runs })
}

// Finds the runs that need no synonym. Each is one lookup, however many names share its words.
fn names_as_typed(index: Index, query: [Word], edit budget: Budget) -> Map<Run, Set<NameId>> {
  var found = Map<Run, Set<NameId>>()
  index.each_spelled_out(query, edit budget, (id, start, end, has_same_gaps) => {
    if has_same_gaps { found.get_or_insert((start, end), Set()).add(id) }
  })

  found
}

// A run with a synonym in it isn't spelled like its name, so this tries each name that has one of
// that word's meanings.
fn add_names_with_synonyms(
  edit found: Map<Run, Set<NameId>>,
  index: Index,
  query: [Word],
  edit budget: Budget,
) {
  meanings = query.map(word => index.meanings_of(word.key, edit budget))
  for position, word in query {
    if index.vocabulary.synonyms_of(word.key) is none { continue }
    each_name_through(index, position, meanings, edit budget, (id, run) => {
      found.get_or_insert(run, Set()).add(id)
    })
  }
}

// Returns those of `positions` whose word lies, with the one before it, in a run that's exactly a
// name.
pub fn inside_names(
  index: Index,
  query: [Word],
  positions: [Size],
  edit budget: Budget,
) -> Set<Size> {
  var inside = Set<Size>()
  if positions.is_empty() { return inside }

  meanings = query.map(word => index.meanings_of(word.key, edit budget))
  for at in positions {
    // Either word leads to all such runs, and "unit" may be in a million names.
    rarer = if name_count(index, meanings[at]) < name_count(index, meanings[at - 1]) {
      at
    } else {
      at - 1
    }

    each_name_through(index, rarer, meanings, edit budget, (_, (start, end)) => {
      if start < at < end { inside.add(at) }
    })
  }

  inside
}

fn name_count(index: Index, terms: Set<TermId>) -> Int {
  terms.map(id => index.terms[id].names.size).sum()
}

// Calls `visit` for each run that has the word at `position` in it and is exactly a name.
// `meanings` has the terms that each of the query's words is the same as.
fn each_name_through(
  index: Index,
  position: Size,
  meanings: [Set<TermId>],
  edit budget: Budget,
  visit: fn(NameId, Run),
) {
  for meaning in meanings[position] {
    for id in index.terms[meaning].names {
      terms = index.names[id].terms
      budget.spend(terms.size)
      for offset, term in terms {
        start = position - offset
        end = start + terms.size
        if term != meaning or start < 0 or end > meanings.size { continue }

        budget.spend(terms.size)
        if can_mean(meanings[start..end], terms) { visit(id, (start, end)) }
      }
    }
  }
}

fn can_mean(meanings: [Set<TermId>], terms: [TermId]) -> Bool {
  for at, term in terms {
    if not meanings[at].has(term) { return false }
  }

  true
}
