// Matches an unordered, incomplete or misspelled description to a path in a hierarchy.
//
//     var places = locate.Hierarchy.new()
//     illinois = places.add("Illinois", aliases: ["IL"])
//     springfield = places.add("Springfield", illinois)
//     _ = places.add("Main Street", springfield, ranges: [locate.Range { first: 1, last: 99 }])
//     answer = places.resolve("sprngfield 42 main st")

pub module

part src/proofs/locate

import ./src/budget { Budget }
import ./src/details
import ./src/evidence { Evidence }
import ./src/filler
import ./src/findings { Findings }
import ./src/names { Index }
import ./src/numbers
import ./src/questions
import ./src/ranking
import ./src/reading
import ./src/renumbering
import ./src/tree { Tree }
import ./src/vocabulary
import ./src/words

pub type Id = tree.Id
pub type Place = tree.Place
pub type Range = tree.Range
pub type Parity = tree.Parity
pub type AddError = tree.AddError
pub type Candidate = reading.Candidate
pub type Match = reading.Match
pub type MatchKind = reading.MatchKind
pub type Detail = details.Detail
pub type Question = questions.Question
pub type Choice = questions.Choice
pub type TooMuchWork = budget.TooMuchWork
pub type Vocabulary = vocabulary.Vocabulary
pub type VocabularyError = vocabulary.VocabularyError
pub type EntryProblem = vocabulary.EntryProblem

// A tree of places, or several trees. An Id only means something to the hierarchy that gave it out.
pub type Hierarchy { tree: Tree, index: Index }

pub data Options {
  // How many candidates to list. Nothing else in the answer depends on it.
  max_candidates: Size = 10,

  // Limits a query's work, which grows with its words and with the places that they mention. Five
  // words in a million places take a few million steps.
  max_steps: Size = 100_000_000,

  // The most choices that the question may have, counting "other". Below 2, no question is asked.
  // Nothing else in the answer depends on it.
  max_choices: Size? = none,
}

pub data Answer {
  words: List<Text>,  // The query's words as they were typed. A Match has positions in this list.
  candidates: List<Candidate>,  // The best first. Ties are in the order the places were added.
  unused: List<Text>,  // The words that the first candidate left over, or that nothing matched.
  best: List<Id>,  // Every place that ties for the top score, whether or not it's listed above.

  // The deepest place that the query settles, if there is one. It holds all of `best`, and all of
  // `rivals`.
  confident: Id?,

  // The other places that the words may mean, which keep `confident` from going deeper. They're in
  // the order that they were added.
  rivals: List<Id>,

  // What to ask to tell `best` apart. It's none if there's no tie, no level would help, or
  // max_choices is below 2.
  question: Question?,

  ignored: List<Text> = [],    // The query's filler, in order and as it was typed.
  details: List<Detail> = [],  // Its labels and their values, in order.
}

pub fn Hierarchy.new(take vocabulary: Vocabulary = Vocabulary.empty()) -> Hierarchy {
  Hierarchy { tree: Tree.new(), index: Index.new(vocabulary) }
}

// Adds a place inside `parent`, or a root if there's none. A place with ranges has to stay a leaf.
//
// A root's level is 0, and a child's is one more than its parent's. Give `level` where a branch
// skips some, so that a city with no county is at the same level as the other cities.
pub fn Hierarchy.add(
  edit self,
  name: Str,
  parent: Id? = none,
  aliases: [Text] = [],
  ranges: [Range] = [],
  level: Size? = none,
) -> Id fails AddError {
  claim if fails { identical(self, old self) }

  id = @tree.add(name, parent, level, ranges)
  @index.add(name, id)
  for alias in aliases { @index.add(alias, id) }
  id
}

pub fn Hierarchy.place(self, id: Id) -> read Place { @tree.places[id] }

// Returns the places from a root down to `id`.
pub fn Hierarchy.path(self, id: Id) -> List<Id> { @tree.path(id) }

// Returns the names along a place's path, as in "Illinois > Springfield".
pub fn Hierarchy.full_name(self, id: Id, separator: Str = " > ") -> Text {
  @path(id).map(step => @place(step).name).join(separator)
}

// Returns the deepest place that holds all of `ids`, where a place also holds itself. It's none if
// there are no ids, or they're under different roots.
pub fn Hierarchy.shared_ancestor(self, ids: [Id]) -> Id? { @tree.shared_ancestor(ids) }

// Returns the level whose name would leave the fewest of `ids` on average, or none if no level
// tells them apart. To go on after a reply, call it again with that choice's places.
//
// `max_choices` is as in Options. The choices that don't fit become one, whose `is_other` is true.
pub fn Hierarchy.question(self, ids: [Id], max_choices: Size? = none) -> Question? {
  claim if result is some(question) { questions.narrows_down(question, ids) }
  claim if result is some(question) { questions.keeps_to_limit(question.choices, ids, max_choices) }

  questions.best_question(@tree, ids, max_choices)
}

// Finds the places that `query` describes. A place is a candidate if its own name or one of its
// ranges matches, and the words that match its ancestors add to its score.
pub fn Hierarchy.resolve(self, query: Str, options: Options = Options {}) -> Answer
    fails TooMuchWork {
  claim if succeeds {
    every candidate in result.candidates {
      reading.lies_on_one_path(candidate, @tree)
        and reading.uses_no_word_twice(candidate)
        and reading.keeps_numbers_in_range(candidate, @tree, words.split(query))
    }
  }

  // A number that's put in a range is one that the query really has.
  claim if succeeds {
    every candidate in result.candidates {
      if candidate.number is some(number) { numbers.is_typed_in(query, number) }
    }
  }

  claim if succeeds { result.words == words.split(query).map(word => word.text) }

  // Each word is accounted for once. Filler is ignored, and any other word is in a detail, is
  // matched or is unused.
  claim if succeeds {
    result.ignored == filler.filler_in(words.split(query), @index.vocabulary)
  }

  claim if succeeds {
    rest = @sift(query)
    marked = @evidence_for(rest.kept, options).words
    details.are_marked(result.details, marked) and every candidate in result.candidates {
      renumbering.accounts_for(candidate, marked, rest.positions)
    }
  }

  // A label's value is never put in a range, even if it's no detail.
  claim if succeeds {
    rest = @sift(query)
    every candidate in result.candidates {
      every each in candidate.matches {
        every at, position in rest.positions {
          if each.kind == :number and each.start == position {
            not details.is_value(rest.kept, at, @index.vocabulary)
          }
        }
      }
    }
  }

  // It's what is found for the query without its filler, so the claims of `find` carry over.
  claim if succeeds {
    rest = @sift(query)
    is_moved(result, @findings_for(rest.kept, options), rest.positions)
      and result.question == @question(result.best, options.max_choices)
  }

  // Whatever the scores mean, the confident answer never rules out a candidate that none outscores.
  claim if succeeds and result.confident is some(confident) {
    every candidate in result.candidates {
      @tree.holds(confident, candidate.place)
        or any other in result.candidates { other.score > candidate.score }
    }
  }

  // The confident answer never leaves out one of the best places, or one of their rivals.
  claim if succeeds and result.confident is some(confident) {
    (every id in result.best { @tree.holds(confident, id) })
      and every id in result.rivals { @tree.holds(confident, id) }
  }

  claim if succeeds and result.question is some(question) {
    questions.narrows_down(question, result.best)
      and questions.keeps_to_limit(question.choices, result.best, options.max_choices)
  }

  typed = words.split(query)
  texts = typed.map(word => word.text)
  sifted = filler.sift(typed, @index.vocabulary)
  var budget = Budget(options.max_steps)
  var found = findings.find(@tree, @index, sifted.kept, options.max_candidates, edit budget)
  budget.spend(sifted.ignored.size)

  spec spans = @evidence_for(sifted.kept, options)
  proof ranking.others_are_outscored(
    found.candidates, found.best, options.max_candidates, @tree, spans,
  )
  spec bare = found.candidates
  candidates = renumbering.renumber(take found.candidates, sifted.positions)
  proof renumbering.words_stay_accounted_for(candidates, bare, spans.words, sifted.positions)

  question = @question(found.best, options.max_choices)
  Answer {
    words: texts,
    candidates,
    unused: take found.unused,
    best: take found.best,
    confident: found.confident,
    rivals: take found.rivals,
    question,
    ignored: sifted.ignored,
    details: take found.details,
  }
}
