// An index of the places' names and aliases, by their words and by their letters.
import ./budget { Budget }
import ./filler
import ./keys
import ./spelling { Spelling }
import ./tree { Id }
import ./vocabulary { Vocabulary }
import ./words { Word }

pub type TermId = index of Index.terms
pub type NameId = index of Index.names

// A word that's in at least one name.
pub data Term { spelling: Spelling, names: List<NameId> = [] }

// Places with the same name share one of these, so that it's only compared once. `terms` leaves
// out its filler.
pub data Name { terms: List<TermId>, places: List<Id> = [] }

pub type Index {
  pub readonly vocabulary: Vocabulary,
  pub readonly terms: List<Term> = [],
  pub readonly names: List<Name> = [],
  term_ids: Map<Text, TermId> = Map(),
  name_ids: Map<List<TermId>, NameId> = Map(),  // With filler, since "thedalles" isn't Dalles.
  run_together: Map<Text, List<NameId>> = Map(),
  run_together_sizes: Set<Size> = Set(),
  longest_run_together: Size = 0,
}

pub fn Index.new(take vocabulary: Vocabulary = Vocabulary.empty()) -> Index { Index { vocabulary } }

// A name that has no words but filler can't be matched, so it's left out.
pub fn Index.add(edit self, name: Str, place: Id) {
  name_words = words.split(name)
  if name_words.all(word => @vocabulary.is_filler(word)) { return }

  var terms = List<TermId>()
  for word in name_words { terms.push(@term_id(word.key)) }
  id = @name_ids.get(terms) else { @add_name(terms, name_words) }
  if @names[id].places.last() != place { @names[id].places.push(place) }
}

fn Index.term_id(edit self, key: Str) -> TermId {
  if @term_ids.get(key) is some(known) { return known }
  @terms.push(Term { spelling: Spelling(key) })
  id = TermId.at(@terms, @terms.size - 1)
  @term_ids[key] = id
  id
}

fn Index.add_name(edit self, all_terms: [TermId], take all_words: List<Word>) -> NameId {
  with_filler = words.run_together(all_words)
  sifted = filler.sift(all_words, @vocabulary)
  terms = sifted.positions.map(at => all_terms[at])
  @names.push(Name { terms })
  id = NameId.at(@names, @names.size - 1)
  @name_ids[copy all_terms] = id
  for term in terms {
    if @terms[term].names.last() != id { @terms[term].names.push(id) }
  }

  @add_run_together(id, with_filler)
  if not sifted.ignored.is_empty() { @add_run_together(id, words.run_together(sifted.kept)) }
  id
}

fn Index.add_run_together(edit self, id: NameId, joined: Str) {
  @run_together.get_or_insert(joined, []).push(id)
  @run_together_sizes.add(joined.size)
  @longest_run_together = max(@longest_run_together, joined.size)
}

// Returns the terms that count as the same word as a typed one: itself and its synonyms.
pub fn Index.meanings_of(self, key: Str, edit budget: Budget) -> Set<TermId> {
  var meanings = Set<TermId>()
  if @term_ids.get(key) is some(own) { meanings.add(own) }

  synonyms = @vocabulary.synonyms_of(key) else return meanings
  budget.spend(synonyms.size)
  meanings.extend(synonyms.filter_map(synonym => @term_ids.get(synonym)))
  meanings
}

// Calls `visit` for each run of words that has just the letters of a name, with that name, the
// run's start and end, and whether the gaps are the same too.
pub fn Index.each_spelled_out(
  self,
  query: [Word],
  edit budget: Budget,
  visit: fn(NameId, Size, Size, Bool),
) {
  terms = query.map(word => @term_ids.get(word.key))
  for start in 0..query.size {
    var joined = ""
    for end in start + 1..=query.size {
      budget.spend(1)
      keys.run_on(edit joined, query[end - 1].key)
      if joined.size > @longest_run_together { break }
      if not @run_together_sizes.has(joined.size) { continue }

      budget.spend(end - start)
      for id in @run_together.get(joined) else continue {
        budget.spend(@names[id].terms.size)
        visit(id, start, end, @names[id].terms.map(term => some(term)) == terms[start..end])
      }
    }
  }
}
