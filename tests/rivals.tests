// What the words that a best place leaves over do to the confident answer.
import locate { Options }
import ./atlas { label, midwest }

const elm_street = "USA/Illinois/Springfield/Elm Street"

fn best(query: Str) -> List<Text> {
  places = midwest()
  places.resolve(query).best.map(id => label(places, id))
}

fn confident(query: Str) -> Text {
  places = midwest()
  answer = places.resolve(query, Options { max_candidates: each(0, 1, 10) })
  label(places, answer.confident)
}

test "a word that names a place elsewhere holds the confident answer back" {
  expect best("elm street springfield mo") == [elm_street]
  top = midwest().resolve("elm street springfield mo").candidates[0]
  expect top.score == 305 and top.unused == ["mo"]

  expect confident("elm street springfield mo") == "USA"
  expect confident("elm street chicago") == "USA/Illinois"
  expect confident("elm street canada") == "none"
}

test "every place of that name counts" { expect confident("wacker drive springfield") == "USA" }

test "a stray word, a misspelled name or a name on the path holds nothing back" {
  query = each("elm street please", "elm street chicgo", "springfield elm street springfield")
  expect confident(query) == elm_street
}
