import locate { Hierarchy, Options, TooMuchWork, Vocabulary }
import ./atlas { postal, postal_candidate, postal_words, score, tree_of, verdict }

const chicago = "USA/Illinois/Chicago"

test "a synonym earns what the same word does" {
  expect verdict("42 elm ct", postal()) == ["{chicago}/Elm Court"]
  expect postal_candidate("42 elm ct", "Elm Court").score == 225
  expect postal_candidate("42 elm ct", "Elm Street").score == 210
  expect verdict("fifth ave", postal()) == ["{chicago}/5th Avenue"]
  expect postal_candidate("fifth ave", "5th Avenue").score == 205
  expect score("bistro", "Cafe", [("CAFÉ", "Bistró")]) == 100
}

test "a pair works one way, and pairs don't chain" {
  expect postal_candidate("elm court", "Elm Street").score == 90
  expect score("Crane", "lift", [("lift", "hoist"), ("hoist", "crane")]) is none
  expect score("Crane", "lift", [("lift", "hoist"), ("crane", "hoist")]) is none
}

test "a word that has synonyms matches only itself and those" {
  summit = postal_candidate("oak st chicago", "Oak Summit")
  expect postal().resolve("oak st chicago").best == [summit.place]
  expect summit.score == 190 and summit.unused == ["st"]
  expect postal_candidate("oak st chicago", "Chicago/Main Street").score == 130
  expect verdict("oak st chicago", postal()) == [chicago]

  expect score(each("Port", "Harbor"), "port", [("port", "harbor")]) == 100
  expect score(each("Portland", "Fort"), "port", [("port", "harbor")]) is none
}

test "matching with other gaps uses the letters as typed" {
  expect score("Stjohn", "st john", [("st", "saint")]) == 200 - 15
  expect score("Saintjohn", "st john", [("st", "saint")]) is none
}

test "a synonym makes a rival" {
  court = postal_candidate("42 elm court st john", "Elm Court")
  expect postal().resolve("42 elm court st john").best == [court.place] and court.score == 225
  expect verdict("42 elm court st john", postal()) == ["USA", "USA/Indiana/Saint John"]
  expect verdict("42 elm court {each("john st", "st jon")}", postal()) == ["{chicago}/Elm Court"]
}

test "every name that a run stands for is a rival, unless one is on the path" {
  towns: List<Text> = ["Canada/Saint John", "Canada/St. John"]
  places = tree_of(towns + ["Canada/Old Mill Pond"], postal_words())
  expect verdict("old mill pond st john", places) == ["Canada", towns[0], towns[1]]
  expect verdict("old mill pond saint john", places) == ["Canada", towns[0]]

  wharf = "{towns[each(0, 1)]}/Long Wharf"
  expect verdict("st john long wharf st john", tree_of(towns + [wharf], postal_words())) == [wharf]
}

test "a word's synonyms count toward the limit" {
  var places = Hierarchy.new(Vocabulary.new(List.filled_by(1000, at => (copy "bin", "box{at}"))))
  box = places.add("box7")
  expect places.resolve("box7", Options { max_steps: 500 }).confident == box
  expect places.resolve("bin", Options { max_steps: 500 }) fails TooMuchWork { .. }
  expect places.resolve("bin", Options { max_steps: 1500 }).confident == box
}
