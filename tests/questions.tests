import locate { Hierarchy, Options, Question }
import ./atlas { atlas, label }

fn show(question: Question?) -> Text {
  asked = question else return "none"
  choices = asked.choices.map(choice => "{choice.name else "-"} {choice.places.size}")
  "{asked.level}: {choices.join(", ")}"
}

fn asked(query: Str) -> Text {
  show(atlas().resolve(query, Options { max_candidates: 1 }).question)
}

test "the question is at the level where the names differ" {
  expect asked("main street") == "1: Illinois 1, Missouri 1"
  expect asked("mazple") == "3: Maple Street 1, Marple Street 1"
}

test "a deeper level is chosen if it separates more" {
  expect asked("street") == "3: Main Street 2, Maple Street 1, Marple Street 1, State Street 1"
}

test "a place with nothing at that level is a choice without a name" {
  expect asked("new york") == "2: - 1, New York 1"
  expect asked("washington") == "0: USA 1, Canada 1"
}

test "nothing is asked without a tie" {
  expect asked(each("chicago", "springfield il", "narnia", "")) == "none"
}

test "a reply leads to the next question, and then to one place" {
  places = atlas()
  first = try places.resolve("street").question
  second = try places.question(first.choices[0].places)
  expect show(second) == "1: Illinois 1, Missouri 1"
  left = second.choices[1].places
  expect places.question(left) is none
  expect label(places, places.shared_ancestor(left)) == "USA/Missouri/Springfield/Main Street"
}

test "twins that no reply could tell apart get no question" {
  var places = Hierarchy.new()
  state = places.add("Minnesota")
  twins = [places.add("St. Paul", state), places.add("ST PAUL", state)]
  answer = places.resolve("st paul")
  expect answer.best == twins and answer.confident == state and answer.question is none
}

test "a branch that skips a level is still compared city with city" {
  var places = Hierarchy.new()
  state = places.add("Virginia")
  county = places.add("Fairfax County", state)
  for city in [
    places.add("Vienna", county),
    places.add("Reston", county),
    places.add("Salem", state, level: 2),
  ] {
    _ = places.add("Main Street", city)
  }

  expect show(places.resolve("main").question) == "2: Vienna 1, Reston 1, Salem 1"
}
