// Reads a query as a description of one particular place.
part proofs/reading

import ./budget { Budget }
import ./evidence { Evidence, avoid_details }
import ./selection { Pick }
import ./span { Firmness, Span }
import ./tree { Id, Tree }
import ./words { Word }

// A whole name has a word for each of the name's, and at least one of those is more than a short
// prefix or an abbreviation. A name with other gaps is whole too.
pub type MatchKind = whole_name | partial_name | number

// The query's words from `start` up to but not including `end`, and what they were taken for.
// There may be filler among them, but not at either end.
pub data Match { place: Id, start: Size, end: Size, kind: MatchKind }

pub data Candidate {
  place: Id,
  path: List<Id>,  // From a root down to `place`, including the levels that the query skipped.
  score: Int,  // Higher is better. Only compare the scores of one query.
  matches: List<Match>,  // From the root down.
  number: Int?,  // The query's number that lies in one of the place's ranges.
  unused: List<Text>,  // The words that are in no match or detail and aren't filler, as typed.
}

// A candidate, and the deepest place on its path that its words can be trusted for.
pub data Reading { candidate: Candidate, trusted: Id? }

// A place's slots are its number, its own name, and then its ancestors' names from the nearest up.
// An ancestor that the query says nothing about has no slot. Picks are in the order of their slots,
// so the deepest come first.
const number_slot = 0
pub const name_slot = 1
const own_slots = 2

// Returns the reading with the most points, among those that match something of the place's own.
pub fn read_as(tree: Tree, evidence: Evidence, place: Id, edit budget: Budget) -> Reading {
  claim if succeeds {
    result.candidate.place == place and is_well_formed(result.candidate, tree, evidence.words)
  }

  claim if succeeds { goes_downward(result.candidate.matches) }
  claim if succeeds { is_trusted(result.trusted, result.candidate) }
  claim if succeeds and is_mentioned(tree, evidence, place) {
    is_best_reading(result.candidate, tree, evidence)
  }

  path = tree.path(place)
  (owners, picks) = share_out(tree, evidence, path, edit budget)
  budget.spend(picks.size * evidence.words.size)

  prove every pick in picks { avoid_details([pick.span], evidence.words) }
  matches = matches_of(picks, owners)
  proof first_whole_pick_is_deepest(matches, picks, owners)
  number = if picks.first() is some(pick) and pick.slot == number_slot {
    evidence.words[pick.span.start].number
  } else {
    none
  }

  unused = unused_words(evidence.words, matches)
  Reading {
    candidate: Candidate { place, path, score: selection.total(picks), matches, number, unused },
    trusted: trusted_slot(picks, has_words_over: not unused.is_empty()).map(slot => owners[slot]),
  }
}

// Returns the picks behind the matches that `read_as` would give the place.
pub fn picks_of(tree: Tree, evidence: Evidence, place: Id, edit budget: Budget) -> List<Pick> {
  claim if succeeds and is_mentioned(tree, evidence, place) {
    selection.is_best(slots_for(tree, evidence, place), own_slots, result)
  }

  (_, picks) = share_out(tree, evidence, tree.path(place), edit budget)
  picks
}

// Returns the score that `read_as` would give the place, for much less work.
pub fn score_of(tree: Tree, evidence: Evidence, place: Id, edit budget: Budget) -> Int {
  claim if succeeds and is_mentioned(tree, evidence, place) {
    has_score(tree, evidence, place, result)
  }

  (_, slots) = slots_along(tree, evidence, tree.path(place), edit budget)
  selection.total(selection.best_picks(slots, own_slots, edit budget))
}

// Shares out the words for the last place on `path`. Returns each slot's place, and the picks.
fn share_out(
  tree: Tree,
  evidence: Evidence,
  path: [Id],
  edit budget: Budget,
) -> (List<Id>, List<Pick>) {
  proved require tree.is_path(path)
  spec last = path[path.size - 1]
  claim if succeeds {
    every owner in result.0 { path.has(owner) }
  }

  claim if succeeds {
    result.0 == owners_for(tree, evidence, last)
      and selection.is_selection(slots_for(tree, evidence, last), result.1)
  }

  claim if succeeds and is_mentioned(tree, evidence, last) {
    selection.is_best(slots_for(tree, evidence, last), own_slots, result.1)
  }

  (owners, slots) = slots_along(tree, evidence, path, edit budget)
  picks = selection.best_picks(slots, own_slots, edit budget)
  (owners, with_nearest_number(slots, picks, evidence.words, edit budget))
}

// Returns each slot's place and its spans, for the last place on `path`.
fn slots_along(
  tree: Tree,
  evidence: Evidence,
  path: [Id],
  edit budget: Budget,
) -> (List<Id>, List<List<Span>>) {
  proved require tree.is_path(path)
  spec last = path[path.size - 1]
  claim if succeeds {
    every owner in result.0 { path.has(owner) }
  }

  claim if succeeds {
    result.0 == owners_for(tree, evidence, last) and result.1 == slots_for(tree, evidence, last)
  }

  place = path[path.size - 1]
  budget.spend(path.size + evidence.words.size)

  named = path[..path.size - 1].filter(id => evidence.name_list(id) is not none)
  owners = [place, place] + named.reversed()
  proof path_has_named_ancestors(tree, evidence, path)
  slots = [evidence.number_spans(tree.places[place].ranges, edit budget)]
    + owners[1..].map(id => copy evidence.name_spans(id))
  (owners, slots)
}

// Of the numbers that would earn the same, takes the one nearest the words of the place's own name,
// and of those the earliest.
fn with_nearest_number(
  slots: [List<Span>],
  picks: [Pick],
  query: [Word],
  edit budget: Budget,
) -> List<Pick> {
  proved require selection.is_selection(slots, picks)
  claim if succeeds { selection.is_selection(slots, result) }
  claim if succeeds and selection.is_best(slots, own_slots, picks) {
    selection.is_best(slots, own_slots, result)
  }

  if picks.first()?.slot != number_slot { return picks }

  word_count = query.count(word => not word.is_in_detail)
  name = picks.filter(pick => pick.slot == name_slot)
  budget.spend(slots[number_slot].size)
  for span in slots[number_slot].sorted_by(each => (words_between(each, name), each.start)) {
    if span == picks[0].span { break }
    if not selection.is_free(name, span) { continue }

    // If a name further up has the number, that name may do as well with other words.
    number = Pick { slot: number_slot, span }
    other = if selection.is_free(picks[1..], span) {
      [number] + picks[1..]
    } else {
      selection.best_picks(leaving_room(slots, number, name, edit budget), own_slots, edit budget)
    }

    // Choosing a number mustn't make the answer surer, so the same place has to be trusted.
    if selection.total(other) == selection.total(picks)
        and trusted_slot(other, has_words_over: words_taken(other) < word_count)
          == trusted_slot(picks, has_words_over: words_taken(picks) < word_count) {
      return other
    }
  }

  picks
}

// It's 0 if the name isn't matched. Otherwise `name` has its one pick.
fn words_between(span: Span, name: [Pick]) -> Int {
  name.sum(pick => max(span.start - pick.span.end, pick.span.start - span.end))
}

// Returns the slots with only these picks for the place, and no span above that's in their way.
fn leaving_room(
  slots: [List<Span>],
  number: Pick,
  name: [Pick],
  edit budget: Budget,
) -> List<List<Span>> {
  own = [number] + name
  budget.spend(slots.sum(spans => spans.size))
  List.filled_by(slots.size, slot => slots[slot].filter(span => {
    if slot < own_slots { own.has(Pick { slot, span }) } else { selection.is_free(own, span) }
  }))
}

fn words_taken(picks: [Pick]) -> Int { picks.sum(pick => pick.span.end - pick.span.start) }

// A word that's left over may be the name of something that the tree lacks. "Elm Street, Chicago"
// fits Chicago's State Street better than anything else, but isn't it. So then only a place that
// was named in full is trusted.
fn trusted_slot(picks: [Pick], has_words_over: Bool) -> Size? {
  if has_words_over { last_named(picks, :whole) } else { name_slot }
}

// Returns the slot of the last place on the path that was named at least this firmly.
pub fn last_named(picks: [Pick], least: Firmness) -> Size? {
  picks.first_where(pick => pick.span.firmness.is_at_least(least))?.slot
}

fn matches_of(picks: [Pick], owners: [Id]) -> List<Match> {
  claim reports(result, picks, owners)

  picks.reversed().map(pick => {
    Match {
      place: owners[pick.slot],
      start: pick.span.start,
      end: pick.span.end,
      kind: kind_of(pick),
    }
  })
}

pub fn kind_of(pick: Pick) -> MatchKind {
  if pick.slot == number_slot { return :number }
  if pick.span.firmness == :whole { :whole_name } else { :partial_name }
}

pub fn unused_words(query: [Word], matches: [Match]) -> List<Text> {
  claim result == left_over(query, matches)

  var unused = List<Text>()
  for at, word in query {
    if word.is_in_detail { continue }
    if not matches.any(each => each.start <= at < each.end) { unused.push(word.text) }
  }

  unused
}

// The rules that every candidate keeps, whatever the scores are.
pub spec fn is_well_formed(candidate: Candidate, tree: Tree, query: [Word]) -> Bool {
  lies_on_one_path(candidate, tree)
    and uses_no_word_twice(candidate)
    and keeps_numbers_in_range(candidate, tree, query)
    and matches_no_detail(candidate, query)
    and candidate.unused == left_over(query, candidate.matches)
}

// The path is a real one that ends at the place, and every match is to a place on it.
pub spec fn lies_on_one_path(candidate: Candidate, tree: Tree) -> Bool {
  tree.is_path(candidate.path)
    and candidate.path.last() == candidate.place
    and every each in candidate.matches { candidate.path.has(each.place) }
}

// A parent's id is less than its children's.
spec fn goes_downward(matches: [Match]) -> Bool {
  every i in 0..matches.size {
    every j in 0..i { matches[j].place <= matches[i].place }
  }
}

pub spec fn uses_no_word_twice(candidate: Candidate) -> Bool {
  every i in 0..candidate.matches.size {
    every j in 0..i {
      candidate.matches[i].end <= candidate.matches[j].start
        or candidate.matches[j].end <= candidate.matches[i].start
    }
  }
}

pub spec fn matches_no_detail(candidate: Candidate, query: [Word]) -> Bool {
  every each in candidate.matches {
    every at, word in query { not (word.is_in_detail and each.start <= at < each.end) }
  }
}

// A number match is of one word, whose value is `number`, and a range of the place's contains that.
pub spec fn keeps_numbers_in_range(candidate: Candidate, tree: Tree, query: [Word]) -> Bool {
  (if candidate.number is some(number) {
    Int(candidate.place) < tree.places.size
      and (any range in tree.places[Int(candidate.place)].ranges { range.contains(number) })
      and any each in candidate.matches { each.kind == :number }
  })
    and every each in candidate.matches {
      if each.kind == :number {
        each.place == candidate.place
          and each.end == each.start + 1
          and each.start < query.size
          and candidate.number is not none
          and query[each.start].number == candidate.number
      }
    }
}

// The words that no match or detail covers, in order.
pub spec fn left_over(query: [Word], matches: [Match]) -> [Text] {
  last = query.last() else return []
  at = query.size - 1
  earlier = left_over(query[..at], matches)
  if last.is_in_detail { return earlier }
  if any each in matches { each.start <= at < each.end } { earlier } else { earlier + [last.text] }
}

// Whether `place` is the candidate's own if it used every word, or else the deepest one that was
// named in full.
pub spec fn is_trusted(place: Id?, candidate: Candidate) -> Bool {
  if candidate.unused.is_empty() { return place == candidate.place }

  id = place else return every each in candidate.matches { each.kind != :whole_name }
  is_last_in_full(id, candidate.matches)
}

// On one path, a deeper place has a greater id.
spec fn is_last_in_full(place: Id, matches: [Match]) -> Bool {
  (any each in matches { each.kind == :whole_name and each.place == place })
    and every each in matches { each.kind != :whole_name or each.place <= place }
}

// Whether the query matches one of the place's own names or ranges.
pub spec fn is_mentioned(tree: Tree, evidence: Evidence, place: Id) -> Bool {
  selection.can_lead(slots_for(tree, evidence, place), own_slots)
}

// Whether `score` is the most that the query's words can earn for the place.
pub spec fn has_score(tree: Tree, evidence: Evidence, place: Id, score: Int) -> Bool {
  is_most_for(slots_for(tree, evidence, place), score)
}

pub spec fn is_most_for(slots: [List<Span>], score: Int) -> Bool {
  any picks: List<Pick> {
    selection.is_best(slots, own_slots, picks) and score == selection.points_of(picks)
  }
}

// No other way to share out the words has more points, and the score is what the matches earn.
pub spec fn is_best_reading(candidate: Candidate, tree: Tree, evidence: Evidence) -> Bool {
  opaque

  any picks: List<Pick> {
    selection.is_best(slots_for(tree, evidence, candidate.place), own_slots, picks)
      and candidate.score == selection.points_of(picks)
      and reports(candidate.matches, picks, owners_for(tree, evidence, candidate.place))
  }
}

// Whether the query mentions the place, and each best way to share out the words has all of them in
// a whole name or as the number.
pub spec fn uses_every_word_firmly(tree: Tree, evidence: Evidence, place: Id) -> Bool {
  is_mentioned(tree, evidence, place) and every picks: List<Pick> {
    if selection.is_best(slots_for(tree, evidence, place), own_slots, picks) {
      leaves_nothing_over(picks, evidence.words)
        and every pick in picks { pick.slot == number_slot or pick.span.firmness == :whole }
    }
  }
}

pub spec fn leaves_nothing_over(picks: [Pick], query: [Word]) -> Bool {
  every at, word in query {
    word.is_in_detail or any pick in picks { pick.span.start <= at < pick.span.end }
  }
}

// Whether `matches` has one for each pick, from the root down.
spec fn reports(matches: [Match], picks: [Pick], owners: [Id]) -> Bool {
  matches.size == picks.size and every at, each in matches {
    pick = picks[picks.size - 1 - at]
    owners.get(pick.slot) == each.place
      and (each.start, each.end) == (pick.span.start, pick.span.end)
      and (each.kind == :number) == (pick.slot == number_slot)
      and (each.kind == :number or (each.kind == :whole_name) == (pick.span.firmness == :whole))
  }
}

// The spans that could fill each of a place's slots.
pub spec fn slots_for(tree: Tree, evidence: Evidence, place: Id) -> [List<Span>] {
  ranges = tree.places.get(Int(place))?.ranges else return []
  [evidence.numbers_in(ranges), evidence.spans_in(evidence.list_for(place))]
    + slots_above(tree, evidence, place)
}

pub spec fn slots_above(tree: Tree, evidence: Evidence, place: Id) -> [List<Span>] {
  named_ancestors(tree, evidence, place).map(id => evidence.spans_in(evidence.list_for(id)))
}

spec fn owners_for(tree: Tree, evidence: Evidence, place: Id) -> [Id] {
  [place, place] + named_ancestors(tree, evidence, place)
}

// The ancestors whose names the query resembles, from the nearest up.
spec fn named_ancestors(tree: Tree, evidence: Evidence, place: Id) -> [Id] {
  decreases Int(place)
  claim every i, id in result {
    id < place and every j in 0..i { id < result[j] }
  }

  parent = tree.places.get(Int(place))?.parent else return []
  further = named_ancestors(tree, evidence, parent)
  if evidence.list_for(parent) is none { further } else { [parent] + further }
}
