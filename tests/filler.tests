import locate { Options, TooMuchWork, Vocabulary }
import ./atlas { all_best, asked, label, postal, postal_candidate, postal_words, tree_of, verdict }

const chicago = "USA/Illinois/Chicago"

test "filler is listed, and isn't left over" {
  query = "42 main st in chicago please"
  street = postal_candidate(query, "Chicago/Main Street")
  expect verdict(query, postal()) == ["{chicago}/Main Street"]
  expect street.score == 325 and street.number == 42 and street.unused.is_empty()
  expect postal().resolve(query).ignored == ["in", "please"]

  expect verdict("the summit please", postal()) == ["{chicago}/Oak Summit"]
  expect postal_candidate("the summit please", "Oak Summit").score == 90
}

test "filler matches nothing, and is recognized exactly" {
  alone = postal().resolve("in")
  expect alone.candidates.is_empty() and alone.unused.is_empty() and alone.words == ["in"]

  answer = postal().resolve("THÉ pleas In the")
  expect answer.ignored == ["THÉ", "In", "the"] and answer.unused == ["pleas"]
}

test "filler doesn't keep a number from its street" {
  court = postal_candidate("42 in the elm court 7", "Elm Court")
  expect court.number == 42 and court.unused == ["7"]
}

test "filler is passed over in names, and a match may enclose it" {
  (query, size, start, end) = each(
    ("avenue americas", 2, 0, 2),
    ("the avenue of americas", 4, 1, 4),
    ("avenue please americas in", 4, 0, 3),
  )

  avenue = postal_candidate(query, "Avenue of the Americas")
  expect avenue.score == 205 and postal().resolve(query).words.size == size
  expect avenue.matches.map(each => (each.start, each.end, each.kind))
    == [(start, end, :whole_name)]
}

test "a name matches with other gaps if it has all of its filler or none" {
  query = each("avenueoftheamericas", "avenueamericas")
  expect postal_candidate(query, "Avenue of the Americas").score == 85
  expect postal().resolve("avenueofamericas").candidates.is_empty()
}

test "names that differ only in filler tie, but are different choices and spellings" {
  places = tree_of(["The Dalles", "Dalles"], postal_words())
  expect all_best("the dalles", places) == [("The Dalles", 100, []), ("Dalles", 100, [])]
  expect asked("the dalles", places) == "0: The Dalles(0) Dalles(1)"
  expect places.resolve("thedalles").candidates.map(each => label(places, each.place))
    == ["The Dalles"]
}

test "names that differ only in filler are one name for rivals" {
  dam = "{each("The Dalles", "Dalles")}/Old Dam"
  places = tree_of(["The Dalles", "Dalles", dam, "Mount Hood"], postal_words())
  expect verdict("mount hood dalles", places) == ["none", "The Dalles", "Dalles"]
  expect verdict("dalles old dam dalles", places) == [dam]
}

test "a name that's all filler never matches, though its children do" {
  places = tree_of(["Please Please=The/Misery"], Vocabulary.new(filler: ["the", "please"]))
  expect places.resolve(each("please please", "pleaseplease", "pleas", "t he")).best.is_empty()
  expect verdict("please please misery", places) == ["Please Please/Misery"]
}

test "filler counts toward the limit" {
  options = Options { max_steps: 500 }
  expect postal().resolve("the gary", options) succeeds
  expect postal().resolve("the ".repeat(500) + "gary", options) fails TooMuchWork { .. }
}
