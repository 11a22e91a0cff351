import locate { Hierarchy, Options, TooMuchWork, Vocabulary }
import ./atlas { postal, postal_candidate, postal_words, verdict }

const chicago = "USA/Illinois/Chicago"

test "filler is listed, and isn't left over" {
  query = "42 main st in chicago please"
  street = postal_candidate(query, "Chicago/Main Street")
  expect verdict(query, postal()) == ["{chicago}/Main Street"]
  expect street.score == 325 and street.number == 42 and street.unused.is_empty()
  expect postal().resolve(query).ignored == ["in", "please"]

  expect verdict("the summit please", postal()) == ["{chicago}/Oak Summit"]
  expect postal_candidate("the summit please", "Oak Summit").score == 90
}

test "filler matches nothing, and is recognized exactly" {
  alone = postal().resolve("in")
  expect alone.candidates.is_empty() and alone.unused.is_empty() and alone.words == ["in"]

  answer = postal().resolve("THÉ pleas In the")
  expect answer.ignored == ["THÉ", "In", "the"] and answer.unused == ["pleas"]
}

test "filler doesn't keep a number from its street" {
  court = postal_candidate("42 in the elm court 7", "Elm Court")
  expect court.number == 42 and court.unused == ["7"]
}

test "filler is passed over in names, and a match may enclose it" {
  (query, size, start, end) = each(
    ("avenue americas", 2, 0, 2),
    ("the avenue of americas", 4, 1, 4),
    ("avenue please americas in", 4, 0, 3),
  )

  avenue = postal_candidate(query, "Avenue of the Americas")
  expect avenue.score == 205 and postal().resolve(query).words.size == size
  expect avenue.matches.map(each => (each.start, each.end, each.kind))
    == [(start, end, :whole_name)]
}

test "a name matches with other gaps if it has all of its filler or none" {
  query = each("avenueoftheamericas", "avenueamericas")
  expect postal_candidate(query, "Avenue of the Americas").score == 85
  expect postal().resolve("avenueofamericas").candidates.is_empty()
}

test "names that differ only in filler tie, but are different choices and spellings" {
  var places = Hierarchy.new(postal_words())
  towns = [places.add("The Dalles"), places.add("Dalles")]
  answer = places.resolve("the dalles")
  expect answer.best == towns and answer.candidates.map(each => each.score) == [100, 100]

  question = answer.question else panic("the names differ")
  expect question.choices.filter_map(choice => choice.name) == ["The Dalles", "Dalles"]
  expect places.resolve("thedalles").candidates.map(each => each.place) == towns[..1]
}

test "names that differ only in filler are one name for rivals" {
  var places = Hierarchy.new(postal_words())
  towns = [places.add("The Dalles"), places.add("Dalles")]
  dam = places.add("Old Dam", towns[each(0, 1)])
  _ = places.add("Mount Hood")
  expect places.resolve("mount hood dalles").rivals == towns
  expect places.resolve("dalles old dam dalles").confident == dam
}

test "a name that's all filler never matches, though its children do" {
  var places = Hierarchy.new(Vocabulary.new(filler: ["the", "please"]))
  song = places.add("Misery", places.add("Please Please", aliases: ["The"]))
  expect places.resolve(each("please please", "pleaseplease", "pleas", "t he")).best.is_empty()
  expect places.resolve("please please misery").confident == song
}

test "filler counts toward the limit" {
  options = Options { max_steps: 500 }
  expect postal().resolve("the gary", options) succeeds
  expect postal().resolve("the ".repeat(500) + "gary", options) fails TooMuchWork { .. }
}
