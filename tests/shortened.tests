// The rivals that a name makes if it's shortened, but has none of its words left out.
import locate { Hierarchy, Vocabulary }
import ./atlas { label, tree_of, verdict }

const capital = "USA/Illinois/Springfield"
const ozarks = "USA/Missouri/Springfield"

// Only Illinois's town has Streets.
fn two_towns(in_missouri: Str = "Springfield") -> Hierarchy {
  var places = Hierarchy.new()
  usa = places.add("USA")
  town = places.add("Springfield", places.add("Illinois", usa, aliases: ["IL"]))
  for street in ["Main Street", "Elm Street"] { _ = places.add(street, town) }

  missouri = places.add("Missouri", usa)
  _ = places.add("Oak Avenue", places.add(in_missouri, missouri))
  places
}

test "streets that tie don't pick one of the towns that a short prefix fits" {
  query = each("pine street spring", "pine street spr", "spr pine street")
  expect verdict(query, two_towns()) == ["USA", ozarks]
}

test "that prefix is only part of a name, and the question is about the streets" {
  places = two_towns()
  answer = places.resolve(each("pine street spring", "pine street spr", "spr pine street"))
  expect answer.best.map(id => label(places, id))
    == ["{capital}/Main Street", "{capital}/Elm Street"]
  for top in answer.candidates[..2] {
    expect top.score == 160 and top.unused == ["pine"]
    expect (label(places, top.matches[0].place), top.matches[0].kind) == (capital, :partial_name)
  }

  question = answer.question else panic("the streets tie")
  expect question.choices.map(choice => choice.name) == ["Main Street", "Elm Street"]
}

test "there's no such rival if no word is left over, or no name is covered" {
  expect verdict(each("street spring", "pine street"), two_towns()) == [capital]
}

test "a short prefix takes the confident answer no deeper" {
  places = two_towns()
  expect verdict("pine avenue spring", places) == ["none"]
  expect verdict("pine avenue spring missouri", places) == ["USA/Missouri"]
  expect verdict("pine street spring il", places) == ["USA/Illinois", "USA/Illinois"]
}

test "a short prefix that fits one town makes no rival" {
  expect verdict("pine street spring", two_towns(in_missouri: "Salem")) == [capital]
}

test "of the towns that it fits, only those outside the settled place are listed" {
  places =
    tree_of(["{capital}/Main Street", "USA/Illinois/Springdale/Elm Street", "{ozarks}/Oak Avenue"])
  expect verdict("pine street spr", places) == ["USA", ozarks]
}

test "the rival may have another name, and filler and details aren't left over" {
  shop: List<Text> = [
    "Shop/East/Electrical/Wood Screws",
    "Shop/East/Electrical/Machine Screws",
    "Shop/West/Electronics/Cables",
  ]

  expect verdict("brass screws elec", tree_of(shop)) == ["Shop", "Shop/West/Electronics"]

  places = tree_of(shop, Vocabulary.new(filler: ["please"], labels: ["size"]))
  expect verdict("brass screws size 8 elec please", places) == ["Shop", "Shop/West/Electronics"]
  expect verdict("screws size 8 elec please", places) == ["Shop/East/Electrical"]
}

test "a name in full keeps its rivals if a short prefix covers one further down" {
  places = tree_of(["World/USA/California/Sanger", "World/Colombia/California"])
  expect verdict("san jose california", places) == ["World", "World/Colombia/California"]
}

test "a name with a word missing makes no such rival" {
  town = "USA/Indiana/Fort Wayne"
  places = tree_of(["{town}/Main Street", "{town}/Elm Street", "USA/Texas/Fort Worth/Oak Avenue"])
  expect verdict("pine street fort", places) == [town]
}
