// Matches an unordered, incomplete or misspelled description to a path in a hierarchy.
//
//     var places = locate.Hierarchy.new()
//     illinois = places.add("Illinois", aliases: ["IL"])
//     springfield = places.add("Springfield", illinois)
//     _ = places.add("Main Street", springfield, ranges: [locate.Range { first: 1, last: 99 }])
//     answer = places.resolve("sprngfield 42 main st")

pub module

import ./src/evidence { Evidence }
import ./src/names { Index }
import ./src/ranking
import ./src/reading
import ./src/selection { Budget }
import ./src/tree { Tree }

pub type Id = tree.Id
pub type Place = tree.Place
pub type Range = tree.Range
pub type Parity = tree.Parity
pub type AddError = tree.AddError
pub type Candidate = reading.Candidate
pub type Match = reading.Match
pub type MatchKind = reading.MatchKind
pub type TooAmbiguous = selection.TooAmbiguous

// A tree of places, or several trees. An Id only means something to the hierarchy that gave it out.
pub type Hierarchy { tree: Tree, index: Index }

pub data Options {
  // How many candidates to list. Nothing else in the answer depends on it.
  max_candidates: Size = 10,

  // Limits the search for the best way to share out the words. The default takes about a second,
  // and ordinary queries need a few thousand steps.
  max_steps: Size = 100_000_000,
}

pub data Answer {
  words: List<Text>,  // The query's words as they were typed. A Match has positions in this list.
  candidates: List<Candidate>,  // The best first. Ties are in the order the places were added.
  unused: List<Text>,  // The words that the first candidate left over, or all if nothing matched.
}

pub fn Hierarchy.new() -> Hierarchy { Hierarchy { tree: Tree.new(), index: Index.new() } }

// Adds a place inside `parent`, or a root if there's none. A place with ranges has to stay a leaf.
//
// A root's level is 0, and a child's is one more than its parent's. Give `level` where a branch
// skips some, so that a city with no county is at the same level as the other cities.
pub fn Hierarchy.add(
  edit self,
  name: Str,
  parent: Id? = none,
  aliases: [Text] = [],
  ranges: [Range] = [],
  level: Size? = none,
) -> Id fails AddError {
  claim if fails { identical(self, old self) }

  id = @tree.add(name, parent, level, ranges)
  @index.add(name, id)
  for alias in aliases { @index.add(alias, id) }
  id
}

pub fn Hierarchy.place(self, id: Id) -> read Place { @tree.places[id] }

// Returns the places from a root down to `id`.
pub fn Hierarchy.path(self, id: Id) -> List<Id> { @tree.path(id) }

// Returns the names along a place's path, as in "Illinois > Springfield".
pub fn Hierarchy.full_name(self, id: Id, separator: Str = " > ") -> Text {
  @path(id).map(step => @place(step).name).join(separator)
}

// Finds the places that `query` describes. A place is a candidate if its own name or one of its
// ranges matches, and the words that match its ancestors add to its score.
pub fn Hierarchy.resolve(self, query: Str, options: Options = Options {}) -> Answer
    fails TooAmbiguous {
  found = Evidence(@tree, @index, query)
  var budget = Budget(options.max_steps)
  ranked = ranking.rank(@tree, found, edit budget)
  candidates = ranked.first_items(options.max_candidates)
    .map(each => reading.read_as(@tree, found, each.place, edit budget))

  words = found.words.map(word => word.text)
  unused = if ranked.first() is some(top) {
    reading.read_as(@tree, found, top.place, edit budget).unused
  } else {
    words
  }

  Answer { words, candidates, unused }
}
