// Which words are taken for an abbreviation of a longer one.
import locate { Vocabulary }
import ./atlas { sole_best, tree_of, verdict }
import ./plain_scores

test "a street in another town isn't taken for an abbreviation of one in this town" {
  places = tree_of(["USA/Springfield/Madison Street*", "USA/Salem/Main Street*"])
  query = "42 main street springfield"
  expect verdict(query, places) == ["USA", "USA/Springfield"]
  expect sole_best(query, places) == ("USA/Salem/Main Street", 225, ["springfield"])
  expect places.resolve(query).candidates[1].score == 210

  madison = "USA/Springfield/Madison Street"
  expect verdict("42 mdsn street springfield", places) == [madison]
  expect sole_best("42 mdsn street springfield", places) == (madison, 265, [])
}

test "an abbreviation has no vowel between its first and last letters" {
  places = tree_of(["Town/Kensington Street", "Town/Sunset Boulevard", "Town/Toy Department"])
  expect verdict("king street", places) == ["none"]
  expect sole_best("king street", places) == ("Town/Kensington Street", 90, ["king"])
  expect verdict("sunset blvd", places) == ["Town/Sunset Boulevard"]
  expect sole_best("sunset blvd", places) == ("Town/Sunset Boulevard", 145, [])
  expect sole_best("toy dept", places) == ("Town/Toy Department", 90, ["dept"])
  expect sole_best(each("old rte", "old apt"), tree_of(["Old Route", "Old Apartment"])).1 == 145
  expect verdict("elm street", tree_of(["Eltham Street"])) == ["Eltham Street"]
}

test "a synonym may have any vowels" {
  places = tree_of(["Town/Toy Department"], Vocabulary.new(synonyms: [("dept", "department")]))
  expect sole_best("toy dept", places) == ("Town/Toy Department", 205, [])
}

// Returns each word that's the first letter of `long` and some of its others, in order.
fn shortenings(long: Str) -> List<Text> {
  var all: List<Text> = [long[..1]]
  for c in long[1..].chars { all = all + all.map(word => "{word}{c}") }
  all
}

test "of all that a street's letters can spell, only a prefix, a typo or a skeleton leads to it" {
  long = each("madison", "kensington", "patrick", "prince", "mitchell", "boulevard")
  places = tree_of(["Salem/{long} street"])
  for word in shortenings(long) {
    is_prefix = word.size >= 3 and long.starts_with(word)
    is_typo = long.size - word.size <= if long.size >= 8 { 2 } else { 1 }
    is_meant = is_prefix or is_typo or plain_scores.is_skeleton(word)
    expect verdict("{word} street salem", places)
      == [if is_meant { "Salem/{long} street" } else { "Salem" }]
  }
}
