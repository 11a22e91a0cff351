// Reads a query as a description of one particular place.
import ./budget { Budget }
import ./evidence { Evidence }
import ./words { Word }
import ./selection { Pick }
import ./tree { Id, Tree }

pub type MatchKind = whole_name | partial_name | number

// The query's words from `start` up to but not including `end`, and what they were taken for.
pub data Match { place: Id, start: Size, end: Size, kind: MatchKind }

pub data Candidate {
  place: Id,
  path: List<Id>,  // From a root down to `place`, including the levels that the query skipped.
  score: Int,  // Higher is better. Only compare the scores of one query.
  matches: List<Match>,  // From the root down.
  number: Int?,  // The query's number that lies in one of the place's ranges.
  unused: List<Text>,  // The words that are in no match, as they were typed.
}

// A place's slots are its number, its own name, and then its ancestors' names from the nearest up.
const number_slot = 0
const own_slots = 2

// Returns the reading with the most points, among those that match something of the place's own.
pub fn read_as(tree: Tree, evidence: Evidence, place: Id, edit budget: Budget) -> Candidate {
  path = tree.path(place)
  budget.spend(path.size + evidence.words.size)

  owners = [place] + path.reversed()
  slots = [evidence.number_spans(tree.places[place].ranges, edit budget)]
    + owners[1..].map(id => copy evidence.name_spans(id))
  picks = selection.best_picks(slots, own_slots, edit budget)

  matches = picks.reversed().map(pick => {
    Match {
      place: owners[pick.slot],
      start: pick.span.start,
      end: pick.span.end,
      kind: kind_of(pick),
    }
  })

  number = if picks.first() is some(pick) and pick.slot == number_slot {
    evidence.words[pick.span.start].number
  } else {
    none
  }

  Candidate {
    place,
    path,
    score: picks.sum(pick => pick.span.points),
    matches,
    number,
    unused: unused_words(evidence.words, matches),
  }
}

fn kind_of(pick: Pick) -> MatchKind {
  if pick.slot == number_slot { return :number }
  if pick.span.is_whole_name { :whole_name } else { :partial_name }
}

fn unused_words(query: [Word], matches: [Match]) -> List<Text> {
  var unused = List<Text>()
  for at, word in query {
    if not matches.any(each => each.start <= at < each.end) { unused.push(word.text) }
  }

  unused
}
