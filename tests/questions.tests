import locate { Hierarchy, Options, Question }
import ./atlas { atlas, label }

fn show(question: Question?) -> Text {
  asked = question else return "none"
  choices = asked.choices.map(choice => "{choice.name else "-"} {choice.places.size}")
  "{asked.level}: {choices.join(", ")}"
}

fn asked(query: Str) -> Text {
  show(atlas().resolve(query, Options { max_candidates: 1 }).question)
}

test "the question is at the level where the names differ" {
  expect asked("main street") == "1: Illinois 1, Missouri 1"
  expect asked("mazple") == "3: Maple Street 1, Marple Street 1"
}

test "a deeper level is chosen if it separates more" {
  expect asked("street") == "3: Main Street 2, Maple Street 1, Marple Street 1, State Street 1"
}

test "a place with nothing at that level is a choice without a name" {
  expect asked("new york") == "2: - 1, New York 1"
  expect asked("washington") == "0: USA 1, Canada 1"
}

test "nothing is asked without a tie" {
  expect asked(each("chicago", "springfield il", "narnia", "")) == "none"
}

test "a reply leads to the next question, and then to one place" {
  places = atlas()
  first = try places.resolve("street").question
  second = try places.question(first.choices[0].places)
  expect show(second) == "1: Illinois 1, Missouri 1"
  left = second.choices[1].places
  expect places.question(left) is none
  expect label(places, places.shared_ancestor(left)) == "USA/Missouri/Springfield/Main Street"
}

test "twins that no reply could tell apart get no question" {
  var places = Hierarchy.new()
  state = places.add("Minnesota")
  twins = [places.add("St. Paul", state), places.add("ST PAUL", state)]
  answer = places.resolve("st paul")
  expect answer.best == twins and answer.confident == state and answer.question is none
}

test "a branch that skips a level is still compared city with city" {
  var places = Hierarchy.new()
  state = places.add("Virginia")
  county = places.add("Fairfax County", state)
  for city in [
    places.add("Vienna", county),
    places.add("Reston", county),
    places.add("Salem", state, level: 2),
  ] {
    _ = places.add("Main Street", city)
  }

  expect show(places.resolve("main").question) == "2: Vienna 1, Reston 1, Salem 1"
}

// Asks which of some cities is meant, each of which is a root.
fn asked_among(names: [Text]) -> Text {
  var places = Hierarchy.new()
  for name in names {
    city = places.add(name)
    _ = places.add("Main Street", city)
  }

  show(places.resolve("main street").question)
}

test "the choice that leaves the most places comes first" {
  expect asked_among(["Salem", "Dover", "Paris", "Paris", "Dover", "Paris"])
    == "0: Paris 3, Dover 2, Salem 1"
}

test "names that differ only in case, accents, punctuation or gaps are one choice" {
  expect asked_among(["New York", "Newyork", "NEW-YÖRK", "Salem"]) == "0: New York 3, Salem 1"
  expect asked_among(["New York", "Newyork"]) == "none"
}

test "a gap between digits makes a different choice" {
  expect asked_among(["Bay 1 2", "Bay 12"]) == "0: Bay 1 2 1, Bay 12 1"
}

test "different names that have no words are different choices" {
  expect asked_among(["🌲", "🌲", "🌵", "?"]) == "0: 🌲 2, 🌵 1, ? 1"
}
