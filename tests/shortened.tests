// The rivals that a name makes if it's shortened, but has none of its words left out.
import locate { Hierarchy, Range, Vocabulary }
import random
import ./atlas { all_best, candidate, label, tree_of, verdict }

const capital = "USA/Illinois/Springfield"
const ozarks = "USA/Missouri/Springfield"

// Only Illinois's town has Streets.
fn two_towns(in_missouri: Str = "Springfield") -> Hierarchy {
  tree_of([
    "USA/Illinois=IL",
    "{capital}/Main Street",
    "{capital}/Elm Street",
    "USA/Missouri/{in_missouri}/Oak Avenue",
  ])
}

test "streets that tie don't pick one of the towns that a short prefix fits" {
  query = each("pine street spring", "pine street spr", "spr pine street")
  expect verdict(query, two_towns()) == ["USA", ozarks]
}

test "that prefix is only part of a name, and the question is about the streets" {
  places = two_towns()
  answer = places.resolve(each("pine street spring", "pine street spr", "spr pine street"))
  expect answer.best.map(id => label(places, id))
    == ["{capital}/Main Street", "{capital}/Elm Street"]
  for top in answer.candidates[..2] {
    expect top.score == 160 and top.unused == ["pine"]
    expect (label(places, top.matches[0].place), top.matches[0].kind) == (capital, :partial_name)
  }

  question = answer.question else panic("the streets tie")
  expect question.choices.map(choice => choice.name) == ["Main Street", "Elm Street"]
}

test "there's no such rival if no word is left over, or no name is covered" {
  expect verdict(each("street spring", "pine street"), two_towns()) == [capital]
}

test "a short prefix takes the confident answer no deeper" {
  places = two_towns()
  expect verdict("pine avenue spring", places) == ["none"]
  expect verdict("pine avenue spring missouri", places) == ["USA/Missouri"]
  expect verdict("pine street spring il", places) == ["USA/Illinois", "USA/Illinois"]
}

test "a short prefix that fits one town makes no rival" {
  expect verdict("pine street spring", two_towns(in_missouri: "Salem")) == [capital]
}

test "of the towns that it fits, only those outside the settled place are listed" {
  places =
    tree_of(["{capital}/Main Street", "USA/Illinois/Springdale/Elm Street", "{ozarks}/Oak Avenue"])
  expect verdict("pine street spr", places) == ["USA", ozarks]
}

test "the rival may have another name, and filler and details aren't left over" {
  shop: List<Text> = [
    "Shop/East/Electrical/Wood Screws",
    "Shop/East/Electrical/Machine Screws",
    "Shop/West/Electronics/Cables",
  ]

  expect verdict("brass screws elec", tree_of(shop)) == ["Shop", "Shop/West/Electronics"]

  places = tree_of(shop, Vocabulary.new(filler: ["please"], labels: ["size"]))
  expect verdict("brass screws size 8 elec please", places) == ["Shop", "Shop/West/Electronics"]
  expect verdict("screws size 8 elec please", places) == ["Shop/East/Electrical"]
}

test "a name in full keeps its rivals if a short prefix covers one further down" {
  places = tree_of(["World/USA/California/Sanger", "World/Colombia/California"])
  expect verdict("san jose california", places) == ["World", "World/Colombia/California"]
}

test "of the names on a path that are only covered, just the last makes rivals" {
  (california, other) = ("World/USA/California", "World/Colombia/California")
  places = tree_of(["{california}/Sanger", "{california}/Santee", other])
  expect all_best("san jose calif", places)
    == [("{california}/Sanger", 140, ["jose"]), ("{california}/Santee", 140, ["jose"])]
  expect verdict("san jose calif", places) == [california]
  expect verdict("san jose california", places) == ["World", other]
}

const wayne = "USA/Indiana/Fort Wayne"
const worth = "USA/Texas/Fort Worth"
const forts: List<Text> = ["{wayne}/Main Street", "{wayne}/Elm Street", "{worth}/Oak Avenue"]

test "a name with a word missing makes no such rival" {
  expect verdict("pine street fort", tree_of(forts)) == [wayne]
}

test "nor does a name that's covered only on another path" {
  (places, query) = (tree_of(forts), "pine street fort wor")
  expect all_best(query, places)
    == [("{wayne}/Main Street", 180, ["pine", "wor"]), ("{wayne}/Elm Street", 180, ["pine", "wor"])]

  expect verdict(query, places) == [wayne] and candidate(query, worth, places).score == 175
  expect verdict(each("fort wor", "pine street fort worth"), places) == [worth]
}

test "a span covers a name even if part of another of the place's names fits as well" {
  // Two short prefixes out of order earn 140, as do a word and a double typo in part of a name.
  (covered, partial) = ("Oakland Portlandia", "Oak Portlend Road")
  (name, alias) = each((covered, partial), (partial, covered))
  var places = Hierarchy.new()
  root = places.add("Utopia")
  (town, other) = (places.add(name, root, aliases: [alias]), places.add(partial, root))
  for street in ["Main Street", "Elm Street"] { _ = places.add(street, town) }

  answer = places.resolve("pine street portlan oak")
  top = answer.candidates[0]
  expect top.score == 140 + 90 and top.matches[0].kind == :partial_name
  expect answer.confident == root and answer.rivals == [other]
}

// Some of these begin alike, but none can be taken for part of another.
const states: List<Text> = ["Mississippi", "Missouri", "Kentucky"]
const towns: List<Text> = ["Springfield", "Springdale", "Salem", "Salemburg", "Council Bluffs"]
const street_kinds: List<Text> = ["Street", "Avenue"]

// Towns repeat, even in one state, and each has up to two streets of a kind.
fn draw_country(edit rng: random.Rng) -> Hierarchy {
  var places = Hierarchy.new()
  root = places.add("Utopia")
  state_ids = states.map(name => places.add(name, root))
  for name in towns + towns + towns.filter(_ => rng.chance(0.5)) {
    names: List<Text> = if rng.chance(0.2) { ["Dover", name] } else { [name] }
    town = places.add(names[0], rng.choice(state_ids), names[1..])
    for kind in street_kinds {
      for first_word in ["Oak", "Elm"][..rng.below(3)] {
        ranges = [Range { first: 1, last: rng.between(1, 9) }]
        _ = places.add("{first_word} {kind}", town, ranges: ranges)
      }
    }
  }

  places
}

// Types one of `names`, with three letters or more of each of its words.
fn draw_shortened(edit rng: random.Rng, names: [Text]) -> Text {
  name = names[rng.below(names.size)]
  name.words().map(word => word[..rng.between(3, word.size)]).join(" ")
}

test "a street that the tree lacks never rules out a town that a shortened name fits best" {
  for seed in 0..2000 {
    var rng = random.new(u32(seed))
    places = draw_country(edit rng)
    var parts: List<Text> = [draw_shortened(edit rng, towns)]
    if rng.chance(0.3) { parts.push(draw_shortened(edit rng, states)) }

    // If the state has no such town, the words contradict each other.
    meant = places.resolve(parts.join(" "))
    if not meant.unused.is_empty() { continue }

    parts.push("Pine {if rng.chance(0.7) { street_kinds[rng.below(2)] } else { "" }}")
    if rng.chance(0.5) { parts.push("{rng.between(1, 12)}") }
    rng.shuffle(edit parts)

    confident = places.resolve(parts.join(" ")).confident else continue
    expect meant.best.all(town => places.path(town).has(confident))
  }
}
