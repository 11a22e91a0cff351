// Finds the spans of a query that resemble each name.
import ./budget { Budget, TooMuchWork }
import ./names { Index, Name, NameId, TermId }
import ./pairing { Assignment }
import ./scores
import ./span { Firmness, Pairing, Span }
import ./spelling { Likeness, Spelling }
import ./tree { Id }
import ./words { Word }

// Where one word is in the query. `without_version` leaves out wherever a digit comes next.
type Positions { all: List<Size> = [], without_version: List<Size> = [] }

// Returns where the word may have this likeness. "c 17" is a version of C, and isn't short for
// C++17.
fn Positions.open_to(self, likeness: Likeness) -> [Size] {
  if likeness == :bare_letter { @without_version } else { @all }
}

// A word that resembles a term, and each position in the query where it does.
type Hit { positions: [Size], likeness: Likeness }

// Calls `visit` with the places that go by a name and the spans of `query` that resemble it, for
// each name that has such spans. A name may be visited more than once. Only a span with other gaps
// can have a detail's words in it.
pub fn each_mention(
  index: Index,
  query: [Word],
  edit budget: Budget,
  visit: fn([Id], [Span], edit Budget) fails TooMuchWork,
) {
  positions = positions_by_key(query)
  budget.spend(positions.size * index.terms.size)
  hits = hits_for(index, positions, edit budget)
  var is_seen = SideTable<NameId, Bool>.filled(index.names, false)
  for term, term_hits in hits {
    if not term_hits.any(hit => hit.likeness.stands_alone) { continue }
    for id in index.terms[term].names {
      if replace(edit is_seen[id], true) { continue }
      spans = spans_of(index.names[id], hits, query, edit budget)
      visit(index.names[id].places, spans, edit budget)
    }
  }

  respaced = respaced_names(index, query, edit budget)
  for id, spans in respaced { visit(index.names[id].places, spans, edit budget) }
}

fn positions_by_key(query: [Word]) -> Map<Text, Positions> {
  var by_key = Map<Text, Positions>()
  for position, word in query {
    if word.is_in_detail { continue }

    edit positions = by_key.get_or_insert(word.key, Positions {})
    positions.all.push(position)
    if not is_before_digit(query, position) { positions.without_version.push(position) }
  }

  by_key
}

fn is_before_digit(query: [Word], position: Size) -> Bool {
  query.get(position + 1) is some(next) and next.key.get(0) is some('0'..='9')
}

fn hits_for(
  index: Index,
  positions: Map<Text, Positions>,
  edit budget: Budget,
) -> Map<TermId, List<Hit>> {
  from positions

  var hits = Map<TermId, List<Hit>>()
  for key, key_positions in positions {
    if index.vocabulary.synonyms_of(key) is not none {
      for id in index.meanings_of(key, edit budget) {
        hits.get_or_insert(id, []).push(Hit { positions: key_positions.all, likeness: :same })
      }

      continue
    }

    typed = Spelling(key)
    for id: TermId, term in index.terms {
      likeness = spelling.likeness(typed, term.spelling) else continue
      hits.get_or_insert(id, []).push(Hit { positions: key_positions.open_to(likeness), likeness })
    }
  }

  hits
}

// Returns each span whose words all stand for different words of the name, in any order.
fn spans_of(
  name: Name,
  hits: Map<TermId, List<Hit>>,
  query: [Word],
  edit budget: Budget,
) -> List<Span> {
  var pairings = List<Pairing>()
  for offset, term in name.terms {
    for hit in hits.get(term) else continue {
      // A pairing is looked at for each span that it could be in.
      budget.spend(hit.positions.size * name.terms.size)
      for position in hit.positions {
        pairings.push(Pairing { position, offset, likeness: hit.likeness })
      }
    }
  }

  pairings.sort_by(each => (each.position, -scores.for_likeness(each.likeness)))
  by_word = pairings.chunks_by(each => each.position)

  var spans = List<Span>()
  for at in 0..by_word.size {
    add_spans(edit spans, by_word[at..], name.terms.size, query, edit budget)
  }

  spans
}

// Adds the spans that begin at the first of some words. `by_word` has the pairings for each.
fn add_spans(
  edit spans: List<Span>,
  by_word: [[Pairing]],
  name_size: Size,
  query: [Word],
  edit budget: Budget,
) {
  start = by_word[0][0].position
  var assignment = Assignment(name_size)
  for at, own in by_word.first_items(name_size) {
    if own[0].position != start + at or not assignment.add_word(by_word, edit budget) { return }

    budget.spend(at)
    if not assignment.chosen.any(each => each.likeness.stands_alone) { continue }

    firmness = firmness_of(assignment.chosen, name_size)
    points = scores.for_span(assignment.chosen, firmness, query)
    spans.push(Span { start, end: start + at + 1, points, firmness })
  }
}

fn firmness_of(pairings: [Pairing], name_size: Size) -> Firmness {
  if pairings.size < name_size { return :partial }
  if pairings.any(each => each.likeness.names_in_full) { :whole } else { :covered }
}

// Returns the names that a span spells out in full, but with other gaps, as "newyork" does.
fn respaced_names(index: Index, query: [Word], edit budget: Budget) -> Map<NameId, List<Span>> {
  var found = Map<NameId, List<Span>>()
  index.each_spelled_out(query, edit budget, (id, start, end, has_same_gaps) => {
    if not has_same_gaps {
      points = scores.for_other_gaps(query[start..end])
      found.get_or_insert(id, []).push(Span { start, end, points, firmness: :whole })
    }
  })

  found
}
