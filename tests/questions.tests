import locate { Hierarchy }
import ./atlas { asked, atlas, best, label, show, tree_of, verdict }

test "the question is at the level where the names differ" {
  expect asked("main street", atlas()) == "1: Illinois(3) Missouri(10)"
  expect asked("mazple", atlas()) == "3: Maple Street(4) Marple Street(5)"
}

test "a deeper level is chosen if it separates more" {
  expect asked("street", atlas())
    == "3: Main Street(3 10) Maple Street(4) Marple Street(5) State Street(7)"
}

test "a place with nothing at that level is a choice without a name" {
  expect asked("new york", atlas()) == "2: (11) New York(12)"
  expect asked("washington", atlas()) == "0: USA(13) Canada(18)"
}

test "nothing is asked without a tie" {
  expect asked(each("chicago", "springfield il", "narnia", ""), atlas()) == "none"
}

test "a reply leads to the next question, and then to one place" {
  places = atlas()
  first = try places.resolve("street").question
  second = try places.question(first.choices[0].places)
  expect show(second) == "1: Illinois(3) Missouri(10)"
  left = second.choices[1].places
  expect places.question(left) is none
  expect label(places, places.shared_ancestor(left)) == "USA/Missouri/Springfield/Main Street"
}

test "twins that no reply could tell apart get no question" {
  twins: List<Text> = ["Minnesota/St. Paul", "Minnesota/ST PAUL"]
  places = tree_of(twins)
  expect best("st paul", places) == twins and verdict("st paul", places) == ["Minnesota"]
  expect asked("st paul", places) == "none"
}

test "a branch that skips a level is still compared city with city" {
  var places = Hierarchy.new()
  state = places.add("Virginia")
  county = places.add("Fairfax County", state)
  for city in [
    places.add("Vienna", county),
    places.add("Reston", county),
    places.add("Salem", state, level: 2),
  ] {
    _ = places.add("Main Street", city)
  }

  expect asked("main", places) == "2: Vienna(5) Reston(6) Salem(7)"
}

// Asks which of some cities is meant, each of which is a root.
fn asked_among(names: [Text]) -> Text {
  var places = Hierarchy.new()
  for name in names {
    city = places.add(name)
    _ = places.add("Main Street", city)
  }

  asked("main street", places)
}

test "the choice that leaves the most places comes first" {
  expect asked_among(["Salem", "Dover", "Paris", "Paris", "Dover", "Paris"])
    == "0: Paris(5 7 11) Dover(3 9) Salem(1)"
}

test "names that differ only in case, accents, punctuation or gaps are one choice" {
  expect asked_among(["New York", "Newyork", "NEW-YÖRK", "Salem"]) == "0: New York(1 3 5) Salem(7)"
  expect asked_among(["New York", "Newyork"]) == "none"
}

test "a gap between digits makes a different choice" {
  expect asked_among(["Bay 1 2", "Bay 12"]) == "0: Bay 1 2(1) Bay 12(3)"
}

test "different names that have no words are different choices" {
  expect asked_among(["🌲", "🌲", "🌵", "?"]) == "0: 🌲(1 3) 🌵(5) ?(7)"
}
