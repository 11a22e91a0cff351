// Which spans name a place in full.
import ./atlas { sole_best, tree_of, verdict }

const california: List<Text> = ["USA/California/Sanger", "USA/California/Oak Avenue"]
const sanger = "USA/California/Sanger"

test "a few letters of a name are only part of it, and earn as much as any prefix" {
  (places, query) = (tree_of(california), "san jose california")
  expect verdict(query, places) == ["USA/California"]
  expect sole_best(query, places) == (sanger, 170, ["jose"])
  expect places.resolve(query).candidates[0].matches.map(each => (each.start, each.kind))
    == [(2, :whole_name), (0, :partial_name)]
}

test "a prefix is trusted if no word is left over, it could be a typo, or it's beside a whole word" {
  places = tree_of(california)
  query = each("san california", "sange california please", "sangre california please")
  expect verdict(query, places) == [sanger]
  expect verdict("oak ave california please", places) == ["USA/California/Oak Avenue"]
}

test "a name with other gaps is named in full, though it begins with a prefix" {
  expect verdict("san ger california please", tree_of(california)) == [sanger]
}
