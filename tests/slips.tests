// Types a known name loosely, and checks where it leads. These say nothing about points, so they
// can find a fault in the table of scores, which model.tests takes as given.
import locate { Hierarchy, Id, Range, Vocabulary }
import random
import ./atlas { tree_of }
import ./worlds { draw_alike }

const street_words: List<Text> = ["north", "main", "street", "road", "fort", "drive", "улица"]

test "a short abbreviation stays with its name, whatever else has it as a word" (seed: u32) {
  var rng = random.new(seed), words = copy street_words
  rng.shuffle(edit words)
  words.truncate(rng.between(2, 4))
  letters = words[0].char_list()
  short = "{letters[0]}{if rng.chance(0.5) { "" } else { "{letters[rng.between(1, 3)]}" }}"

  var typed = [short] + words[1..rng.between(2, words.size)]
  rng.shuffle(edit typed)
  rng.shuffle(edit words)

  // Both cities have the street. The abbreviation is also a word above one, and below the other.
  var places = Hierarchy.new()
  cities = [places.add("{short} Louis"), places.add("Quincy")]
  streets = cities.map(city => places.add(words.join(" "), city))
  _ = places.add("Clinic {short}", streets[1])

  answer = places.resolve(typed.join(" "))
  expect answer.best == streets and answer.unused.is_empty()
}

// It's none unless one span has all of `typed`.
fn score_for_all(places: Hierarchy, typed: [Text]) -> Int? {
  top = try places.resolve(typed.join(" ")).candidates.first()
  if top.unused.is_empty() { top.score } else { none }
}

test "the order of a name's words changes nothing but the bonus for neighbors" {
  for seed in 0..2000 {
    var rng = random.new(u32(seed))
    size = rng.between(2, 4)
    name = draw_alike(edit rng, size + rng.below(2))
    places = tree_of([name.join(" ")])

    var typed = draw_alike(edit rng, size)
    before = score_for_all(places, typed)
    rng.shuffle(edit typed)
    after = score_for_all(places, typed)
    expect (before is none) == (after is none)
    expect ((before else 0) - (after else 0)).abs() <= 5 * (size - 1)
  }
}

// No word of one of these resembles a word of another.
const unlike_names: List<Text> = [
  "Peru", "Costa Rica", "Québec", "New South Wales", "Kyoto", "Addis Ababa", "Москва", "Fiji",
]

test "words that name two places never settle on just one of them" {
  for seed in 0..1000 {
    var rng = random.new(u32(seed)), places = Hierarchy.new(), ids = List<Id>()
    for name in unlike_names {
      parent = if rng.chance(0.2) { none } else { rng.choice(ids) }
      ids.push(places.add(name, parent))
    }

    (meant, other) = (ids[rng.below(ids.size)], ids[rng.below(ids.size)])
    named = places.path(meant).filter(id => id == meant or rng.chance(0.5)) + [other]
    var typed = Set.of(named).map(id => copy places.place(id).name)
    if rng.chance(0.5) { typed.push("please") }
    rng.shuffle(edit typed)

    shared = places.shared_ancestor([meant, other])
    expected = if shared == meant { other } else if shared == other { meant } else { shared }
    expect places.resolve(typed.join(" ")).confident == expected
  }
}

// The first of each pair can take some of the second's words.
const overlapping_names: List<(Text, Text)> = [
  ("Aisle 1", "Aisle 2"),
  ("Aisle A", "Aisle B"),
  ("Dock 7", "Gate 7"),
  ("New Jersey", "New York"),
  ("South Wing", "North Wing"),
  ("Virginia", "West Virginia"),
  ("Old Mill Road", "Old Mill Lane"),
  ("Portland Heights", "Port Arthur"),
  ("Saint Vincent", "Saint Lucia"),
  ("Isle of Man", "Isle of Wight"),
]

test "a place that's named exactly is never ruled out by another that borrows some of its words" {
  vocabulary = Vocabulary.new(synonyms: [("st", "saint")], filler: ["of"], labels: ["apt"])
  (borrower, named) = each(overlapping_names)
  for seed in 0..100 {
    var rng = random.new(u32(seed))
    item = ["Crates*", "Brass Screws", "Brass Screws*"][rng.below(3)]
    var paths: List<Text> = ["Utopia/{borrower}/Kyoto/{item}", "Utopia/{named}"]
    if rng.chance(0.3) { paths.push("Utopia/{borrower}/Fiji/{item}") }
    if rng.chance(0.3) { paths.push("Utopia/Peru/{named}") }
    rng.shuffle(edit paths)

    var typed: List<Text> = [item]
    for aside in ["kyoto", "please", "42", "apt 5"] {
      if rng.chance(0.3) { typed.push(aside) }
    }

    has_vocabulary = rng.chance(0.5)
    typed.push(if has_vocabulary { named.replace("Saint", "st") } else { named })
    rng.shuffle(edit typed)

    places = if has_vocabulary { tree_of(paths, vocabulary) } else { tree_of(paths) }
    expect places.resolve(typed.join(" ")).confident.map(id => places.full_name(id)) == "Utopia"
  }
}

test "a street that the tree lacks never makes the answer surer of its town" {
  towns: List<Text> = ["Salem", "Dover", "Fort Wayne"]
  kinds: List<Text> = ["Street", "Avenue", "Road"]
  for seed in 0..1000 {
    var rng = random.new(u32(seed)), places = Hierarchy.new()
    root = places.add("Utopia")
    for state_name in unlike_names[..3] {
      state = places.add(state_name, root)
      for town_name in towns.filter(_ => rng.chance(0.7)) {
        town = places.add(town_name, state)
        for kind in kinds.filter(_ => rng.chance(0.4)) {
          _ = places.add("Oak {kind}", town, ranges: [Range { first: 1, last: rng.between(1, 9) }])
        }
      }
    }

    known = "{towns[rng.below(3)]} {if rng.chance(0.3) { unlike_names[rng.below(3)] } else { "" }}"
    lacking = "{rng.between(1, 12)} Pine {if rng.chance(0.7) { kinds[rng.below(3)] } else { "" }}"
    before = places.resolve(known).confident else continue
    after = places.resolve("{lacking} {known}").confident else continue
    expect places.path(before).has(after)
  }
}

test "the number beside a street is its house, whatever other numbers are further off" {
  places = tree_of(["Salem/Main Street*"])
  for seed in 0..500 {
    var rng = random.new(u32(seed)), numbers = List.filled_by(99, at => at + 1)
    rng.shuffle(edit numbers)
    street = ["main street", "main st", "mian"][rng.below(3)]
    address = if rng.chance(0.5) { "{numbers[0]} {street}" } else { "{street} {numbers[0]}" }
    var parts: List<Text> = [address, "salem", "the {numbers[1]} floor", "door {numbers[2]} left"]
    rng.shuffle(edit parts)
    expect places.resolve(parts.join(", ")).candidates[0].number == numbers[0]
  }
}
