// Which spans name a place in full.
import locate { Vocabulary }
import ./atlas { sole_best, tree_of, verdict }

const california: List<Text> = ["USA/California/Sanger", "USA/California/Oak Avenue"]
const sanger = "USA/California/Sanger"

test "a few letters of a name are only part of it, and earn as much as any prefix" {
  (places, query) = (tree_of(california), "san jose california")
  expect verdict(query, places) == ["USA/California"]
  expect sole_best(query, places) == (sanger, 170, ["jose"])
  expect places.resolve(query).candidates[0].matches.map(each => (each.start, each.kind))
    == [(2, :whole_name), (0, :partial_name)]
}

test "a prefix is trusted if no word is left over, it could be a typo, or it's beside a whole word" {
  places = tree_of(california)
  query = each("san california", "sange california please", "sangre california please")
  expect verdict(query, places) == [sanger]
  expect verdict("oak ave california please", places) == ["USA/California/Oak Avenue"]
}

test "a name with other gaps is named in full, though it begins with a prefix" {
  expect verdict("san ger california please", tree_of(california)) == [sanger]
}

// A way to type a word, and whether it's that word, a synonym for it or within the typos allowed.
data Typing { text: Text, is_close: Bool }

fn typings(word: Str) -> List<Typing> {
  typos = if word.size >= 8 { 2 } else if word.size >= 4 { 1 } else { 0 }
  beginnings = List.filled_by(word.size, dropped => {
    Typing { text: word[..word.size - dropped], is_close: dropped <= typos }
  })

  slips = List.filled_by(typos, at => "x".repeat(at + 1) + word[at + 1..])
  beginnings + (slips + ["aka{word.size}"]).map(text => Typing { text, is_close: true })
}

test "with a word left over, a place is settled just if some word of its name is typed closely" {
  words: List<Text> = ["elm", "bays", "chicago", "portland", "springfield"]
  vocabulary = Vocabulary.new(synonyms: words.map(word => ("aka{word.size}", word)))
  (first, second) = (each(words), each(words))
  name = if first == second { first } else { "{first} {second}" }
  places = tree_of(["Utopia/{name}"], vocabulary)
  for one in typings(first) {
    others = if first == second { [Typing { text: "", is_close: false }] } else { typings(second) }
    for other in others {
      expect verdict("{one.text} {other.text} utopia zzz", places)
        == [if one.is_close or other.is_close { "Utopia/{name}" } else { "Utopia" }]
    }
  }
}
