// What the words that a best place doesn't explain do to the confident answer.
import ./atlas { atlas, best, midwest, sole_best, tree_of, verdict }

const elm_street = "USA/Illinois/Springfield/Elm Street"
const capital = "USA/Illinois/Springfield"
const ozarks = "USA/Missouri/Springfield"

test "a word that names a place elsewhere holds the confident answer back" {
  expect best("elm street springfield mo") == [elm_street]
  top = midwest().resolve("elm street springfield mo").candidates[0]
  expect top.score == 305 and top.unused == ["mo"]

  expect verdict("elm street springfield mo") == ["USA", "USA/Missouri"]
  expect verdict("elm street chicago") == ["USA/Illinois", "USA/Illinois/Chicago"]
  expect verdict("elm street canada") == ["none", "Canada"]
}

test "every place of that name counts" {
  expect verdict("wacker drive springfield") == ["USA", capital, ozarks]
}

test "a stray word, a misspelled name or a name on the path holds nothing back" {
  query = each("elm street please", "elm street chicgo", "springfield elm street springfield")
  expect verdict(query) == [elm_street]
}

test "a name is found among other unused words, but only word for word" {
  street = "USA/Illinois/Chicago/State Street"
  expect verdict("state street chicago near MONTREAL please", atlas())
    == ["none", "Canada/Québec/Montréal"]
  expect verdict("state street chicago illinois in new york or ny", atlas())
    == ["USA", "USA/New York", "USA/New York/New York"]

  name = each("york", "york new", "newyork", "new big york", "mont real")
  expect verdict("state street chicago {name}", atlas()) == [street]
}

test "rivals are only listed outside a place that the best ones settle" {
  expect verdict("chicago missouri") == ["USA"]
  expect verdict("chicago missouri canada") == ["none"]
  expect verdict("chicago springfield il") == ["USA", ozarks]
}

test "a match that isn't trusted doesn't break a tie" {
  query = each("pine avenue springfield", "150 pine springfield")
  expect best(query) == ["{ozarks}/Oak Avenue"]
  expect verdict(query) == ["USA", capital]
}

test "nor do several that tie with each other" {
  expect best("pine street springfield") == ["{capital}/Main Street", elm_street]
  expect verdict("pine street springfield") == ["USA", ozarks]
  expect verdict("pine street springfield il") == [capital]
}

test "a number is trusted if every word is used, or its place is named in full" {
  query = each("150 springfield", "150 oak avenue please")
  expect verdict(query) == ["{ozarks}/Oak Avenue"]
  expect midwest().resolve(query).candidates[0].number == 150

  // Only the number tells the two Main Streets apart.
  expect verdict("150 main street please", atlas()) == ["{ozarks}/Main Street"]
}

const shop: List<Text> = ["Shop/Aisle 1/Bins*", "Shop/Aisle 1/Wood Screws", "Shop/Aisle 2"]

test "a name that's split between another place and a range is a rival" {
  places = tree_of(shop)
  expect sole_best("aisle 2 bins", places) == ("Shop/Aisle 1/Bins", 210, [])
  expect places.resolve("aisle 2 bins").candidates[0].number == 2
  expect verdict("aisle 2 bins", places) == ["Shop", "Shop/Aisle 2"]
  expect verdict(each("aisle 1 bins 2", "aisle 9"), places) == ["Shop/Aisle 1/Bins"]
}

test "a name that lends a word to part of another is a rival" {
  (places, screws) = (tree_of(shop), "Shop/Aisle 1/Wood Screws")
  expect sole_best("wood screws aisle 2", places) == (screws, 295, ["2"])
  expect verdict("wood screws aisle 2", places) == ["Shop", "Shop/Aisle 2"]
  expect verdict("wood screws aisle", places) == [screws]
}

test "a word of a contradicting name doesn't break a tie" {
  places = tree_of([
    "USA/New Jersey/Springfield/Elm Street",
    "USA/Virginia/Springfield/Elm Street",
    "USA/New York",
    "USA/West Virginia",
  ])

  expect verdict("elm street springfield new york", places) == ["USA", "USA/New York"]
  expect verdict("elm street springfield west virginia", places) == ["USA", "USA/West Virginia"]
}

test "a name is no rival within one match, or if whole names and the number have all its words" {
  places = tree_of([
    "Shop/Garden/Tools/Rake",
    "Shop/Garden Tools",
    "Shop/Garage/Small Wood Screws",
    "Shop/Wood Screws",
  ])

  expect verdict("rake garden tools", places) == ["Shop/Garden/Tools/Rake"]
  expect verdict("garage wood screws", places) == ["Shop/Garage/Small Wood Screws"]
  expect verdict("rake garden tools please", places) == ["Shop/Garden/Tools/Rake"]
  expect verdict("shed bay 2", tree_of(["Big Shed/Bay*", "Bay 2"])) == ["Big Shed/Bay"]
}

test "part of a name still breaks a tie if no word is left over" {
  expect verdict("avenue springfield") == ["{ozarks}/Oak Avenue"]
}
