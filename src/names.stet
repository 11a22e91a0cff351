// An index of names and aliases, which finds the spans of a query that resemble each one.
import ./budget { Budget, TooMuchWork }
import ./filler
import ./keys
import ./pairing { Assignment }
import ./scores
import ./span { Firmness, Pairing, Span }
import ./spelling { Likeness, Spelling }
import ./tree { Id }
import ./vocabulary { Vocabulary }
import ./words { Word }

// Where some adjacent words of the query start and end.
type Run = (Size, Size)

// Some runs of the query's words, and the places that each of them names exactly. With synonyms a
// run can be several names, so `places` has a list for each, in the order they were added.
pub data ExactName { places: List<[Id]>, runs: List<Run> }

pub fn ExactName.belongs_to(self, place: Id) -> Bool {
  @places.any(ids => ids.get(ids.partition_point(each => each < place)) == place)
}

type TermId = index of Index.terms
type NameId = index of Index.names

// A word that's in at least one name.
type Term { spelling: Spelling, names: List<NameId> = [] }

// Places with the same name share one of these, so that it's only compared once. `terms` leaves
// out its filler.
type Name { terms: List<TermId>, places: List<Id> = [] }

pub type Index {
  pub readonly vocabulary: Vocabulary,
  terms: List<Term> = [],
  names: List<Name> = [],
  term_ids: Map<Text, TermId> = Map(),
  name_ids: Map<List<TermId>, NameId> = Map(),  // With filler, since "thedalles" isn't Dalles.
  run_together: Map<Text, List<NameId>> = Map(),
  run_together_sizes: Set<Size> = Set(),
  longest_run_together: Size = 0,
}

// A word that resembles a term, and each position that it has in the query.
type Hit { positions: [Size], likeness: Likeness }

pub fn Index.new(take vocabulary: Vocabulary = Vocabulary.empty()) -> Index { Index { vocabulary } }

// A name that has no words but filler can't be matched, so it's left out.
pub fn Index.add(edit self, name: Str, place: Id) {
  name_words = words.split(name)
  if name_words.all(word => @vocabulary.is_filler(word)) { return }

  var terms = List<TermId>()
  for word in name_words { terms.push(@term_id(word.key)) }
  id = @name_ids.get(terms) else { @add_name(terms, name_words) }
  if @names[id].places.last() != place { @names[id].places.push(place) }
}

fn Index.term_id(edit self, key: Str) -> TermId {
  if @term_ids.get(key) is some(known) { return known }
  @terms.push(Term { spelling: Spelling(key) })
  id = TermId.at(@terms, @terms.size - 1)
  @term_ids[key] = id
  id
}

fn Index.add_name(edit self, all_terms: [TermId], take all_words: List<Word>) -> NameId {
  with_filler = words.run_together(all_words)
  sifted = filler.sift(all_words, @vocabulary)
  terms = sifted.positions.map(at => all_terms[at])
  @names.push(Name { terms })
  id = NameId.at(@names, @names.size - 1)
  @name_ids[copy all_terms] = id
  for term in terms {
    if @terms[term].names.last() != id { @terms[term].names.push(id) }
  }

  @add_run_together(id, with_filler)
  if not sifted.ignored.is_empty() { @add_run_together(id, words.run_together(sifted.kept)) }
  id
}

fn Index.add_run_together(edit self, id: NameId, joined: Str) {
  @run_together.get_or_insert(joined, []).push(id)
  @run_together_sizes.add(joined.size)
  @longest_run_together = max(@longest_run_together, joined.size)
}

// Calls `visit` with the places that go by a name and the spans of `query` that resemble it, for
// each name that has such spans. A name may be visited more than once.
pub fn Index.each_mention(
  self,
  query: [Word],
  edit budget: Budget,
  visit: fn([Id], [Span], edit Budget) fails TooMuchWork,
) {
  var positions = Map<Text, List<Size>>()
  for position, word in query {
    if not word.is_in_detail { positions.get_or_insert(word.key, []).push(position) }
  }

  budget.spend(positions.size * @terms.size)
  hits = @hits(positions, edit budget)
  var is_seen = SideTable<NameId, Bool>.filled(@names, false)
  for term, term_hits in hits {
    if not term_hits.any(hit => hit.likeness.stands_alone) { continue }
    for id in @terms[term].names {
      if replace(edit is_seen[id], true) { continue }
      spans = spans_of(@names[id], hits, query, edit budget)
      visit(@names[id].places, spans, edit budget)
    }
  }

  respaced = @respaced_names(query, edit budget)
  for id, spans in respaced { visit(@names[id].places, spans, edit budget) }
}

fn Index.hits(
  self,
  positions: Map<Text, List<Size>>,
  edit budget: Budget,
) -> Map<TermId, List<Hit>> {
  from positions

  var hits = Map<TermId, List<Hit>>()
  for key, key_positions in positions {
    if @vocabulary.synonyms_of(key) is not none {
      for id in @meanings_of(key, edit budget) {
        hits.get_or_insert(id, []).push(Hit { positions: key_positions, likeness: :same })
      }

      continue
    }

    typed = Spelling(key)
    for id: TermId, term in @terms {
      likeness = spelling.likeness(typed, term.spelling) else continue
      hits.get_or_insert(id, []).push(Hit { positions: key_positions, likeness })
    }
  }

  hits
}

// Returns the terms that count as the same word as a typed one: itself and its synonyms.
fn Index.meanings_of(self, key: Str, edit budget: Budget) -> Set<TermId> {
  var meanings = Set<TermId>()
  if @term_ids.get(key) is some(own) { meanings.add(own) }

  synonyms = @vocabulary.synonyms_of(key) else return meanings
  budget.spend(synonyms.size)
  meanings.extend(synonyms.filter_map(synonym => @term_ids.get(synonym)))
  meanings
}

// Returns each span whose words all stand for different words of the name, in any order.
fn spans_of(
  name: Name,
  hits: Map<TermId, List<Hit>>,
  query: [Word],
  edit budget: Budget,
) -> List<Span> {
  var pairings = List<Pairing>()
  for offset, term in name.terms {
    for hit in hits.get(term) else continue {
      // A pairing is looked at for each span that it could be in.
      budget.spend(hit.positions.size * name.terms.size)
      for position in hit.positions {
        // "c 17" is a version of C, and isn't short for C++17.
        if hit.likeness == :bare_letter and is_before_digit(query, position) { continue }
        pairings.push(Pairing { position, offset, likeness: hit.likeness })
      }
    }
  }

  pairings.sort_by(each => (each.position, -scores.for_likeness(each.likeness)))
  choices = pairings.chunks_by(each => each.position)

  var spans = List<Span>()
  for at in 0..choices.size {
    add_spans(edit spans, choices[at..], name.terms.size, query, edit budget)
  }

  spans
}

fn is_before_digit(query: [Word], position: Size) -> Bool {
  query.get(position + 1) is some(next) and next.key.get(0) is some('0'..='9')
}

// Adds the spans that begin at the first of some words. `choices` has the pairings for each.
fn add_spans(
  edit spans: List<Span>,
  choices: [[Pairing]],
  name_size: Size,
  query: [Word],
  edit budget: Budget,
) {
  start = choices[0][0].position
  var assignment = Assignment(name_size)
  for at, own in choices.first_items(name_size) {
    if own[0].position != start + at or not assignment.add_word(choices, edit budget) { return }

    budget.spend(at)
    if not assignment.chosen.any(each => each.likeness.stands_alone) { continue }

    firmness = firmness_of(assignment.chosen, name_size)
    points = if firmness == :partial {
      scores.for_part_of_name(assignment.chosen, query)
    } else {
      scores.for_all_of_name(assignment.chosen, query)
    }

    spans.push(Span { start, end: start + at + 1, points, firmness })
  }
}

fn firmness_of(pairings: [Pairing], name_size: Size) -> Firmness {
  if pairings.size < name_size { return :partial }
  if pairings.any(each => each.likeness.names_in_full) { :whole } else { :covered }
}

// Returns the names that a span spells out in full, but with other gaps, as "newyork" does.
fn Index.respaced_names(self, query: [Word], edit budget: Budget) -> Map<NameId, List<Span>> {
  var found = Map<NameId, List<Span>>()
  @each_spelled_out(query, edit budget, (id, start, end, has_same_gaps) => {
    if not has_same_gaps {
      points = scores.for_other_gaps(query[start..end])
      found.get_or_insert(id, []).push(Span { start, end, points, firmness: :whole })
    }
  })

  found
}

// Returns the names that are in `query` word for word, where a synonym is as good as the word. The
// words of a detail name nothing.
pub fn Index.exact_names(self, query: [Word], edit budget: Budget) -> List<ExactName> {
  from self

  var found = Map<Run, Set<NameId>>()
  @each_spelled_out(query, edit budget, (id, start, end, has_same_gaps) => {
    if has_same_gaps { found.get_or_insert((start, end), Set()).add(id) }
  })

  // Any other run has a word with synonyms in it.
  meanings = query.map(word => @meanings_of(word.key, edit budget))
  for position, word in query {
    if @vocabulary.synonyms_of(word.key) is none { continue }
    @each_name_through(position, meanings, edit budget, (id, run) => {
      found.get_or_insert(run, Set()).add(id)
    })
  }

  var alike = Map<List<NameId>, List<Run>>()
  for run, ids in found {
    if words.are_outside_details(query[run.0..run.1]) {
      alike.get_or_insert(ids.keys(), []).push(run)
    }
  }

  alike.map((ids, runs) => ExactName { places: ids.map(id => @names[id].places[..]), runs })
}

// Returns those of `positions` whose word lies, with the one before it, in a run that's exactly a
// name.
pub fn Index.inside_names(
  self,
  query: [Word],
  positions: [Size],
  edit budget: Budget,
) -> Set<Size> {
  var inside = Set<Size>()
  if positions.is_empty() { return inside }

  meanings = query.map(word => @meanings_of(word.key, edit budget))
  for at in positions {
    // Either word leads to all such runs, and "unit" may be in a million names.
    rarer = if @name_count(meanings[at]) < @name_count(meanings[at - 1]) { at } else { at - 1 }
    @each_name_through(rarer, meanings, edit budget, (_, (start, end)) => {
      if start < at < end { inside.add(at) }
    })
  }

  inside
}

fn Index.name_count(self, terms: Set<TermId>) -> Int {
  terms.map(id => @terms[id].names.size).sum()
}

// Calls `visit` for each run that has the word at `position` in it and is exactly a name.
// `meanings` has the terms that each of the query's words is the same as.
fn Index.each_name_through(
  self,
  position: Size,
  meanings: [Set<TermId>],
  edit budget: Budget,
  visit: fn(NameId, Run),
) {
  for meaning in meanings[position] {
    for id in @terms[meaning].names {
      terms = @names[id].terms
      budget.spend(terms.size)
      for offset, term in terms {
        start = position - offset
        end = start + terms.size
        if term != meaning or start < 0 or end > meanings.size { continue }

        budget.spend(terms.size)
        if can_mean(meanings[start..end], terms) { visit(id, (start, end)) }
      }
    }
  }
}

fn can_mean(meanings: [Set<TermId>], terms: [TermId]) -> Bool {
  for at, term in terms {
    if not meanings[at].has(term) { return false }
  }

  true
}

// Calls `visit` for each run of words that has just the letters of a name, with that name, the
// run's start and end, and whether the gaps are the same too.
fn Index.each_spelled_out(
  self,
  query: [Word],
  edit budget: Budget,
  visit: fn(NameId, Size, Size, Bool),
) {
  terms = query.map(word => @term_ids.get(word.key))
  for start in 0..query.size {
    var joined = ""
    for end in start + 1..=query.size {
      budget.spend(1)
      keys.run_on(edit joined, query[end - 1].key)
      if joined.size > @longest_run_together { break }
      if not @run_together_sizes.has(joined.size) { continue }

      budget.spend(end - start)
      for id in @run_together.get(joined) else continue {
        budget.spend(@names[id].terms.size)
        visit(id, start, end, @names[id].terms.map(term => some(term)) == terms[start..end])
      }
    }
  }
}
