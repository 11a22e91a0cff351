import locate { Hierarchy, Options, Range }
import ./atlas { atlas, best, label, midwest, tree_of, verdict }

fn ranked(query: Str, max_candidates: Size = 10) -> List<Text> {
  places = atlas()
  places.resolve(query, Options { max_candidates }).candidates
    .map(each => label(places, each.place))
}

test "order, skipped levels, aliases and typos all lead to the same path" {
  query = each(
    "42 Main Street, Springfield, Illinois",
    "illinois main street",
    "IL sprngfeild mian st",
    "street main united states ilinois",
    "mainstreet spring field illi",
  )

  expect ranked(query, 1) == ["USA/Illinois/Springfield/Main Street"]
  expect atlas().resolve(query).unused.is_empty()
}

test "each of a place's aliases finds it" {
  places = tree_of(["New York=NYC=Gotham=?=Big Apple=Nueva York"])
  query = each("new york", "nyc", "gotham", "big apple", "nueva york")
  expect verdict(query, places) == ["New York"] and places.resolve(query).unused.is_empty()
}

test "the parts that agree settle the part that's ambiguous" {
  expect ranked("springfield mo")
    == ["USA/Missouri/Springfield", "USA/Illinois/Springfield", "USA/Missouri"]
  expect ranked("150 main street", 1) == ["USA/Missouri/Springfield/Main Street"]
  expect ranked("7 mazple", 1) == ["USA/Illinois/Springfield/Maple Street"]
  expect ranked("8 mazple", 1) == ["USA/Illinois/Springfield/Marple Street"]
}

test "words from different branches are never combined" {
  answer = atlas().resolve("Chicago, Missouri")
  expect answer.candidates.map(each => each.unused.join(" ")) == ["Missouri", "Chicago"]
  expect answer.candidates.all(each => each.matches.size == 1)
}

test "a number finds its leaf without a name, but only inside a range" {
  expect ranked("500") == ["USA/Illinois/Chicago/State Street"]
  expect ranked(each("0", "1000", "-5", "1,200", "2.5", "99999999999999999999")).is_empty()
}

test "a number that nobody typed matches neither a range nor a name" {
  var places = Hierarchy.new()
  _ = places.add("56", aliases: ["102"], ranges: [Range { first: 1, last: 999 }])
  expect places.resolve(each("5'6", "10²")).candidates.is_empty()
}

test "a floor below the ground isn't taken for one above it" {
  var places = Hierarchy.new()
  _ = places.add("Offices", ranges: [Range { first: 1, last: 9 }])
  parking = places.add("Parking", ranges: [Range { first: -3, last: -1 }])
  query = each(`"-1"`, "“-1”", "#-1", "\u{2011}1", "楼层：-1", "floor|-1")
  expect places.resolve(query).best == [parking]
  expect places.resolve(each(`".5"`, "-①", "⁻¹", "¹\u{2044}₂")).best.is_empty()
}

test "a number doesn't outweigh a name that's spelled right" {
  answer = atlas().resolve("8 maple street")
  expect ranked("8 maple street", 1) == ["USA/Illinois/Springfield/Maple Street"]
  expect answer.candidates[0].number is none and answer.unused == ["8"]
}

test "a query that matches nothing has all of its words unused" {
  answer = atlas().resolve("Narnia, please")
  expect answer.candidates.is_empty() and answer.unused == ["Narnia", "please"]
  expect atlas().resolve(each("", " ?! ")).words.is_empty()
  expect Hierarchy.new().resolve("chicago 7").unused == ["chicago", "7"]
}

test "the unused words don't depend on how many candidates are listed" {
  options = Options { max_candidates: each(0, 1, 9) }
  expect atlas().resolve("near MONTREAL", options).unused == ["near"]
  expect atlas().resolve("MONTREAL or Quebec please", options).unused == ["or", "please"]
}

test "the st of a street isn't taken for St. Louis" {
  (st_louis, springfield) = ("Missouri/St. Louis", "Missouri/Springfield")
  places = tree_of([
    "{st_louis}/Main Street",
    "{springfield}/Main Street",
    "{st_louis}/Oak Avenue",
    "{springfield}/Oak Street",
  ])

  expect verdict("main st", places) == ["Missouri"]
  expect verdict("oak st missouri", places) == ["{springfield}/Oak Street"]
  expect verdict("main st st louis", places) == ["{st_louis}/Main Street"]
}

test "a shortened word doesn't take the word of a name that a later one needs" {
  (west, tools) = ("Washington Avenue West", "Screwdrivers & Screws")
  places = tree_of([west, "Washington Avenue East", tools])
  expect verdict(each("washington ave w", "w washington ave"), places) == [west]
  expect verdict(each("screwdrivers screw", "screw screwdrivers"), places) == [tools]
}

test "a tatweel that's used as a dash earns nothing" {
  places = tree_of(["Garage", "Garage Shelves"])
  expect best(each("garage shelv", "\u{640} garage shelv"), places) == ["Garage Shelves"]
}

fn number_for(query: Str) -> Int? { midwest().resolve(query).candidates[0].number }

test "the apartment isn't taken for the house" {
  top = midwest().resolve("apt 5, 42 main street").candidates[0]
  expect top.score == 225 and top.number == 42 and top.unused == ["apt", "5"]
  expect number_for("main street 42 apt 5") == 42
}

test "the earlier number is taken if two are as near, or the name isn't matched" {
  expect number_for("5 main street 42") == 5
  top = midwest().resolve("chicago 5 42").candidates[0]
  expect label(midwest(), top.place) == "USA/Illinois/Chicago/Wacker Drive" and top.number == 5
}
