// Which vocabularies are accepted.
import locate { AddError, Answer, Hierarchy, Vocabulary, VocabularyError }

type Spot = typed | meant | filler | label

// Returns why a vocabulary with these entries is refused, or none if it isn't.
fn refusal(entries: [(Spot, Text)]) -> VocabularyError? {
  var synonyms = List<(Text, Text)>(), filler = List<Text>(), labels = List<Text>()
  for (spot, entry) in entries {
    match spot {
      :typed => synonyms.push((entry, "other"))
      :meant => synonyms.push(("other", entry))
      :filler => filler.push(entry)
      :label => labels.push(entry)
    }
  }

  _ = Vocabulary.new(synonyms, filler, labels) catch error { return error }
  none
}

test "a refusal gives the entry and the reason" {
  expect Vocabulary.new(filler: ["next to"]) fails VocabularyError {
    entry: "next to",
    reason: :not_one_word,
  }

  expect Vocabulary.new(labels: [""]) fails VocabularyError { entry: "", reason: :not_one_word }
  expect Vocabulary.new(synonyms: [("five", "5")]) fails VocabularyError {
    entry: "5",
    reason: :whole_number,
  }

  expect Vocabulary.new(filler: ["in"], labels: ["IN"]) fails VocabularyError {
    entry: "IN",
    reason: :in_two_lists,
  }

  expect Vocabulary.new(synonyms: [("st", "street")], filler: ["street"]) fails VocabularyError {
    entry: "street",
    reason: :in_two_lists,
  }

  error = refusal([(:filler, "next to")]) else panic("it's two words")
  expect "{error}" == `the vocabulary's entry "next to" isn't exactly one word`
}

test "an entry has to be exactly one word" {
  entry: Text = each("", " ", "#", "\u{301}", "next to", "p.o.", "a-7")
  expect refusal([(each(Spot.all), entry)]) == VocabularyError { entry, reason: :not_one_word }
}

test "an entry can't be a whole number, however it's written" {
  entry: Text = each("5", "007", "-1", "⑫", "٤٢", "99999999999999999999")
  expect refusal([(each(Spot.all), entry)]) == VocabularyError { entry, reason: :whole_number }
}

test "any other word is accepted" {
  entry: Text = each("apt.", " the ", "5th", "3.5", "o'clock", "C++", "Ул")
  expect refusal([(each(Spot.all), entry)]) is none
}

test "a word may be repeated in one list, but can't be in two" {
  expect Vocabulary.new(filler: ["the", "the"]) succeeds

  (first, second) = (each(Spot.all), each(Spot.all))
  found = refusal([(first, "pres"), (second, "PRÈS")])
  if first == second or [first, second].all(spot => spot is :typed | :meant) {
    expect found is none
  } else {
    entry: Text = if Int(first) < Int(second) { "PRÈS" } else { "pres" }
    expect found == VocabularyError { entry, reason: :in_two_lists }
  }
}

// This stops compiling if `Hierarchy.new` can fail.
fn one_place(name: Str) -> Hierarchy fails AddError {
  var places = Hierarchy.new()
  _ = places.add(name)
  places
}

test "a caller with no vocabulary needn't know that there's such a thing" {
  words: List<Text> = ["the", "apt", "5"]
  expect one_place("Salem").resolve("the apt 5") == Answer {
    words,
    candidates: [],
    unused: words,
    best: [],
    confident: none,
    rivals: [],
    question: none,
  }
}
