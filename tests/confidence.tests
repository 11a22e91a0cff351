import locate { Hierarchy, Options }
import ./atlas { atlas, label, tree_of, verdict }

fn confident(query: Str, max_candidates: Size = 10) -> Text {
  places = atlas()
  label(places, places.resolve(query, Options { max_candidates }).confident)
}

test "a place that fits better than any other is the confident answer" {
  expect confident("springfield mo") == "USA/Missouri/Springfield"
  expect confident("7 main") == "USA/Illinois/Springfield/Main Street"
  expect confident("500") == "USA/Illinois/Chicago/State Street"
  expect confident("new york new york") == "USA/New York/New York"
}

test "a tie stops at the shared ancestor, however few candidates are listed" {
  listed = each(0, 1, 10)
  expect confident("springfield", listed) == "USA"
  expect confident("60 main street", listed) == "USA"
  expect confident("mazple", listed) == "USA/Illinois/Springfield"
  expect confident("illinois street", listed) == "USA/Illinois"
  expect atlas().resolve("illinois street", Options { max_candidates: listed }).best.size == 4
}

test "the last of many ties counts, though only ten are listed" {
  var places = Hierarchy.new()
  house = places.add("House")
  attic = places.add("Attic", house)
  for _ in 0..300 { _ = places.add("Box", attic) }
  _ = places.add("Box", house)

  answer = places.resolve("box")
  expect answer.candidates.size == 10 and answer.best.size == 301 and answer.confident == house
}

test "a tie between a place and one inside it stops at the outer one" {
  expect confident("new york") == "USA/New York"
}

test "words that disagree evenly stop at what they share" {
  expect confident("chicago missouri") == "USA"
}

test "there's no confident answer across roots, or without a match" {
  expect confident(each("washington", "narnia", "")) == "none"
}

test "a street that the tree lacks isn't taken for another" {
  expect confident(each("elm street chicago", "500 elm chicago", "500 elm street chicago"))
    == "USA/Illinois/Chicago"
  expect confident("500 elm") == "none"
  expect confident("near state street") == "USA/Illinois/Chicago/State Street"
}

test "a place is named in full even if part of another of its names fits as well" {
  // Two prefixes out of order earn 140, as do a word and a double typo in part of a name.
  (whole, partial) = ("Oakland Portlandia", "Oak Purtlend Road")
  (name, alias) = each((whole, partial), (partial, whole))
  (places, query) = (tree_of(["Salem/{name}={alias}"]), "portland oak salem please")
  expect places.resolve(query).candidates[0].score == 140 + 100
  expect verdict(query, places) == ["Salem/{name}"]
}
