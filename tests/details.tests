import locate { Detail, Hierarchy, Options, TooMuchWork, Vocabulary }
import ./atlas { postal, postal_candidate, postal_words, tree_of, verdict }

const in_gary = "USA/Indiana/Gary/Main Street"
const in_chicago = "USA/Illinois/Chicago/Main Street"

fn details(query: Str, places: Hierarchy = postal()) -> Text {
  places.resolve(query).details.map(each => "{each.label}={each.value}").join(" ")
}

test "a label's value isn't taken for the house" {
  query = "apt 5, 150 main street"
  expect verdict(query, postal()) == [in_gary]
  expect postal().resolve(query).details == [Detail { label: "apt", value: "5" }]

  (gary, chicago) = (postal_candidate(query, in_gary), postal_candidate(query, in_chicago))
  expect gary.score == 225 and gary.number == 150
  expect chicago.score == 205 and chicago.number is none and chicago.unused == ["150"]
}

test "details are listed as typed, and aren't left over" {
  query = "main street chicago Apt no 5 unit B"
  street = postal_candidate(query, in_chicago)
  expect verdict(query, postal()) == [in_chicago]
  expect street.score == 305 and street.number is none and street.unused.is_empty()
  expect postal().resolve(query).ignored == ["no"] and details(query) == "Apt=5 unit=B"

  expect verdict("summit apt 5", postal()) == ["USA/Illinois/Chicago/Oak Summit"]
  expect postal().resolve("apt 5 narnia").unused == ["narnia"] and details("apt 5") == "apt=5"
}

test "a value has a digit or is a single letter" {
  value = each("5", "5B", "3.5", "-1", "⑫", "٤", "b", "É", "e\u{301}", "ß", "Б", "가")
  expect details("ÄPT {value}") == "ÄPT={value}"
}

test "a label with no value is an ordinary word" {
  street = postal_candidate("apt main street gary", in_gary)
  expect street.score == 305 and street.unused == ["apt"]
  expect details(each("apt main street gary", "gary apt", "apt ab", "apt fifth", "apts 5")) == ""
  expect details("apt unit 5") == "unit=5"
  expect postal_candidate("unit", "Unit 4 Road").score == 90
}

test "the query is read from the left" {
  vocabulary = Vocabulary.new(labels: ["row", "b"])
  expect details("row b 5 b 6", tree_of([], vocabulary)) == "row=b b=6"
  expect details("row b 5 b 6", tree_of(["Row B"], vocabulary)) == "b=6"
}

test "a detail ends a span" {
  expect postal_candidate("main apt 5 street gary", in_gary).score == 190
  expect postal().resolve("ga apt 5 ry").candidates.is_empty()
  expect verdict("42 elm court saint apt 5 john", postal()) == ["USA/Illinois/Chicago/Elm Court"]
}

test "a detail stands between a number and a name" {
  expect postal_candidate("7 chicago main street apt 5 42", in_chicago).number == 7
}

test "a detail doesn't let a nearer number make the answer surer" {
  // "purtlend 7" earns 120 as part of the name, as "5 n purtlend" does as part of the alias.
  places = tree_of(["7 Big Purtlend=Big 5 North Portland/Storage Bins*"], postal_words())
  answer = places.resolve("5 n purtlend 7 storage {each("", "apt 9")}")
  expect answer.candidates[0].number == 5 and answer.unused == ["n"] and answer.confident is none
}

test "neither word of a detail matches anything or makes a rival" {
  names: List<Text> = ["Apt", "B", "Aptb", "Bend", "B End", "Road Apt", "Old Mill Road"]
  places = tree_of(names, postal_words())
  expect places.resolve("apt b").candidates.is_empty()
  expect verdict("old mill road apt b end", places) == ["Old Mill Road"]
}

test "a label and its value are no detail inside a whole name" {
  answer = postal().resolve("unit 4 road")
  road = postal_candidate("unit 4 road", "Unit 4 Road")
  expect answer.details.is_empty() and answer.candidates == [road]
  expect road.score == 240 and road.number is none

  house = postal_candidate("7 unit 4 road", "Unit 4 Road")
  expect house.score == 260 and house.number == 7

  expect postal_candidate("unit 4 main street gary", in_gary).score == 305
  expect details(each("unit 4 main street gary", "unit 4 raod", "road unit 4", "unit 4 ro ad"))
    == "unit=4"
}

test "that name may be an alias, and be typed with synonyms and filler" {
  places = tree_of(["Depot=The Unit 4 Street*"], postal_words())
  answer = places.resolve("unit no 4 st")
  expect answer.details.is_empty() and answer.candidates.map(each => each.score) == [240]
}

test "looking for a name around a label counts toward the limit" {
  places = tree_of(List.filled_by(1000, at => "Unit 4 r{at}"), postal_words())
  options = Options { max_steps: 10_000 }
  expect places.resolve("unit 4 ".repeat(10), options) fails TooMuchWork { .. }
  expect places.resolve("unit 5 ".repeat(10), options).details.size == 10
}
