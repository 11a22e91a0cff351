import locate { Hierarchy, Options, TooMuchWork, Vocabulary }
import ./atlas { postal, postal_candidate, postal_verdict, postal_words }

const chicago = "USA/Illinois/Chicago"

fn score(synonyms: [(Text, Text)], name: Str, query: Str) -> Int? {
  var places = Hierarchy.new(Vocabulary.new(synonyms))
  _ = places.add(name)
  places.resolve(query).candidates.first()?.score
}

test "a synonym earns what the same word does" {
  expect postal_verdict("42 elm ct") == ["{chicago}/Elm Court"]
  expect postal_candidate("42 elm ct", "Elm Court").score == 225
  expect postal_candidate("42 elm ct", "Elm Street").score == 210
  expect postal_verdict("fifth ave") == ["{chicago}/5th Avenue"]
  expect postal_candidate("fifth ave", "5th Avenue").score == 205
  expect score([("CAFÉ", "Bistró")], "bistro", "Cafe") == 100
}

test "a pair works one way, and pairs don't chain" {
  expect postal_candidate("elm court", "Elm Street").score == 90
  expect score([("lift", "hoist"), ("hoist", "crane")], "Crane", "lift") is none
  expect score([("lift", "hoist"), ("crane", "hoist")], "Crane", "lift") is none
}

test "a word that has synonyms matches only itself and those" {
  summit = postal_candidate("oak st chicago", "Oak Summit")
  expect postal().resolve("oak st chicago").best == [summit.place]
  expect summit.score == 190 and summit.unused == ["st"]
  expect postal_candidate("oak st chicago", "Chicago/Main Street").score == 130
  expect postal_verdict("oak st chicago") == [chicago]

  expect score([("port", "harbor")], each("Port", "Harbor"), "port") == 100
  expect score([("port", "harbor")], each("Portland", "Fort"), "port") is none
}

test "matching with other gaps uses the letters as typed" {
  expect score([("st", "saint")], "Stjohn", "st john") == 200 - 15
  expect score([("st", "saint")], "Saintjohn", "st john") is none
}

test "a synonym makes a rival" {
  court = postal_candidate("42 elm court st john", "Elm Court")
  expect postal().resolve("42 elm court st john").best == [court.place] and court.score == 225
  expect postal_verdict("42 elm court st john") == ["USA", "USA/Indiana/Saint John"]
  expect postal_verdict("42 elm court {each("john st", "st jon")}") == ["{chicago}/Elm Court"]
}

test "every name that a run stands for is a rival, unless one is on the path" {
  var places = Hierarchy.new(postal_words())
  root = places.add("Canada")
  towns = ["Saint John", "St. John"].map(name => places.add(name, root))
  _ = places.add("Old Mill Pond", root)
  expect places.resolve("old mill pond st john").rivals == towns
  expect places.resolve("old mill pond saint john").rivals == towns[..1]

  wharf = places.add("Long Wharf", towns[each(0, 1)])
  expect places.resolve("st john long wharf st john").confident == wharf
}

test "a word's synonyms count toward the limit" {
  var places = Hierarchy.new(Vocabulary.new(List.filled_by(1000, at => (copy "bin", "box{at}"))))
  box = places.add("box7")
  expect places.resolve("box7", Options { max_steps: 500 }).confident == box
  expect places.resolve("bin", Options { max_steps: 500 }) fails TooMuchWork { .. }
  expect places.resolve("bin", Options { max_steps: 1500 }).confident == box
}
