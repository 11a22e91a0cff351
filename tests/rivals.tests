// What the words that a best place leaves over do to the confident answer.
import ./atlas { atlas, label, midwest, verdict }

const elm_street = "USA/Illinois/Springfield/Elm Street"
const capital = "USA/Illinois/Springfield"
const ozarks = "USA/Missouri/Springfield"

fn best(query: Str) -> List<Text> {
  places = midwest()
  places.resolve(query).best.map(id => label(places, id))
}

test "a word that names a place elsewhere holds the confident answer back" {
  expect best("elm street springfield mo") == [elm_street]
  top = midwest().resolve("elm street springfield mo").candidates[0]
  expect top.score == 305 and top.unused == ["mo"]

  expect verdict("elm street springfield mo") == ["USA", "USA/Missouri"]
  expect verdict("elm street chicago") == ["USA/Illinois", "USA/Illinois/Chicago"]
  expect verdict("elm street canada") == ["none", "Canada"]
}

test "every place of that name counts" {
  expect verdict("wacker drive springfield") == ["USA", capital, ozarks]
}

test "a stray word, a misspelled name or a name on the path holds nothing back" {
  query = each("elm street please", "elm street chicgo", "springfield elm street springfield")
  expect verdict(query) == [elm_street]
}

test "a name is found among other unused words, but only word for word" {
  street = "USA/Illinois/Chicago/State Street"
  expect verdict("state street chicago near MONTREAL please", atlas())
    == ["none", "Canada/Québec/Montréal"]
  expect verdict("state street chicago illinois in new york or ny", atlas())
    == ["USA", "USA/New York", "USA/New York/New York"]

  name = each("york", "york new", "newyork", "new big york", "mont real")
  expect verdict("state street chicago {name}", atlas()) == [street]
}

test "rivals are only listed outside a place that the best ones settle" {
  expect verdict("chicago missouri") == ["USA"]
  expect verdict("chicago missouri canada") == ["none"]
  expect verdict("chicago springfield il") == ["USA", ozarks]
}

test "a match that isn't trusted doesn't break a tie" {
  query = each("pine avenue springfield", "150 pine springfield")
  expect best(query) == ["{ozarks}/Oak Avenue"]
  expect verdict(query) == ["USA", capital]
}

test "nor do several that tie with each other" {
  expect best("pine street springfield") == ["{capital}/Main Street", elm_street]
  expect verdict("pine street springfield") == ["USA", ozarks]
  expect verdict("pine street springfield il") == [capital]
}

test "a number is trusted if every word is used, or its place is named in full" {
  query = each("150 springfield", "150 oak avenue please")
  expect verdict(query) == ["{ozarks}/Oak Avenue"]
  expect midwest().resolve(query).candidates[0].number == 150

  // Only the number tells the two Main Streets apart.
  expect verdict("150 main street please", atlas()) == ["{ozarks}/Main Street"]
}
