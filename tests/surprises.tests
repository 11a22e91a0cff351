// Answers that follow the rules but may surprise a caller, so README.md lists them as limits.
import locate { Detail, Vocabulary }
import ./atlas { all_best, atlas, candidate, label, sole_best, tree_of, verdict }

test "the exact name of one place may be corrected into another's" {
  places = tree_of(["World/Ireland/Dublin", "World/Iceland"])
  expect sole_best("Dublin, Iceland", places) == ("World/Ireland/Dublin", 170, [])
  expect verdict("Dublin, Iceland", places) == ["World/Ireland/Dublin"]
  expect verdict("Iceland", places) == ["World/Iceland"]
}

test "punctuation doesn't end a span, so a place's own path may lead to another" {
  (places, query) = (tree_of(["Shop/Garden/Tools", "Shop/Garden Tools"]), "Shop > Garden > Tools")
  expect sole_best(query, places) == ("Shop/Garden Tools", 305, [])
  expect candidate(query, "Garden/Tools", places).score == 300
  expect verdict(query, places) == ["Shop/Garden Tools"]

  expect all_best("tools garden", places)
    == [("Shop/Garden/Tools", 200, []), ("Shop/Garden Tools", 200, [])]
  expect verdict("tools garden", places) == ["Shop"]
}

test "a label owns just the next word, so an apartment and a house can be confused" {
  places = tree_of(["Town/Main Street*"], Vocabulary.new(labels: ["apt", "unit"]))
  cases: List<(Text, Int?, List<Detail>, List<Text>)> = [
    ("apt B-12 main street", 12, [Detail { label: "apt", value: "B" }], []),
    ("Apt# 5, main street", 5, [], ["Apt#"]),
    ("unit 5/42 main street", none, [Detail { label: "unit", value: "5/42" }], []),
  ]

  (query, number, details, unused) = each(cases)
  answer = places.resolve(query)
  expect verdict(query, places) == ["Town/Main Street"]
  expect (answer.candidates[0].number, answer.details, answer.unused) == (number, details, unused)
}

test "a swap across a dropped letter is more than two typos" {
  places = tree_of(["Springfield"])
  expect sole_best("sprigfeld", places) == ("Springfield", 50, [])
  expect places.resolve("sprgifield").candidates.is_empty()
}

test "names that differ only in a symbol are one choice" {
  places = tree_of(["Shop/<5 kg/Box", "Shop/≥5 kg/Box", "Shop/Pallet/Box"])
  question = places.resolve("box").question else panic("the boxes tie")
  expect verdict("box", places) == ["Shop"] and question.level == 1
  expect question.choices.map(choice => choice.name) == ["<5 kg", "Pallet"]
  expect question.choices[0].places.map(id => label(places, id))
    == ["Shop/<5 kg/Box", "Shop/≥5 kg/Box"]
}

test "a word doesn't match its own abbreviation in a name, unless that's a synonym" {
  (park, city) = ("USA/Saint Louis Park", "USA/St. Louis")
  plain = tree_of([park, city])
  expect verdict("saint louis", plain) == [park]
  expect sole_best("saint louis", plain) == (park, 195, [])
  expect candidate("saint louis", city, plain).score == 90

  with_synonym = tree_of([park, city], Vocabulary.new(synonyms: [("saint", "st")]))
  expect verdict("saint louis", with_synonym) == [city]
  expect sole_best("saint louis", with_synonym) == (city, 205, [])
}

test "a tie is trusted though no place was named" {
  places = tree_of(["USA/Salem/Main Street", "USA/Salem/Elm Street", "USA/Dover/Oak Avenue"])
  expect verdict("pine street boston", places) == ["USA/Salem"]
}

test "part of a name that the tree lacks can break a tie" {
  places = tree_of(["Shop/South Wing/Screws", "Shop/Garage/Screws"])
  expect verdict("screws north", places) == ["Shop"]
  expect verdict("screws north wing", places) == ["Shop/South Wing/Screws"]
  expect places.resolve("screws north wing").unused == ["north"]
}

test "filler in a name can make the rest of it win" {
  places = tree_of(["Shop/Aisle A", "Shop/Aisle B"], Vocabulary.new(filler: ["a"]))
  expect verdict("aisle", places) == ["Shop/Aisle A"]
}

test "a direction can be taken for an abbreviation of Street" {
  places = tree_of(["Town/Main Street", "Town/South Main Street"])
  expect verdict("s main", places) == ["Town/Main Street"]
  expect verdict("s main st", places) == ["Town/South Main Street"]
}

test "a name with other gaps makes no rival" {
  expect verdict("state street chicago NY", atlas()) == ["USA", "USA/New York"]
  expect verdict("state street chicago N.Y.", atlas()) == ["USA/Illinois/Chicago/State Street"]
}
