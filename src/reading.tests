import ./names { Index }
import ./tree { Range }

// Reads `query` as the last of `names`, each of which is inside the one before. It holds 1 to 99.
fn read_chain(names: [Str], query: Str) -> Candidate {
  var places = Tree.new(), index = Index.new(), last: Id? = none, budget = Budget(10_000)
  for at, name in names {
    ranges: List<Range> = if at == names.size - 1 { [Range { first: 1, last: 99 }] } else { [] }
    id = places.add(name, last, none, ranges)
    for alias in name.split('=') { index.add(alias, id) }
    last = id
  }

  found = Evidence(places, index, words.split(query), edit budget)
  read_as(places, found, last else panic("there's a name"), edit budget).candidate
}

test "spans are combined along the path, in any order and with levels skipped" {
  found = read_chain(["Illinois", "Springfield", "Main Street"], "main, Near ilinois 42")
  expect found.matches.map(each => (Int(each.place), each.start, each.end, each.kind))
    == [(0, 2, 3, :whole_name), (2, 0, 1, :partial_name), (2, 3, 4, :number)]
  expect found.path.size == 3 and found.number == 42 and found.unused == ["Near"]
  expect found.score == 70 + 90 + 20
}

test "a word serves one level, and a level takes one of its names" {
  expect read_chain(["New York", "New York"], "new york").score == 205
  expect read_chain(["New York", "New York"], "new york new york").score == 410
  expect read_chain(["Illinois=IL"], "ilinois IL").unused == ["ilinois"]
}

test "a number is used once, and only inside a range" {
  expect read_chain(["Route 66"], "route 66").number is none
  expect read_chain(["Route 66"], "66 route 66").number == 66
  expect read_chain(["Main"], "100 main 0 99").number == 99
  expect read_chain(["Main"], "100 main").unused == ["100"]
}

test "a name further up gives way to the nearest number, if that costs nothing" {
  // Part of a name and a range both earn 20 for a number.
  expect read_chain(["Aisle 5", "Bay 7", "Bins"], "5 7 bins").number == 7
  expect read_chain(["Aisle 5", "Bay 7", "Bins"], "5 bay 7 bins").number == 5
}

test "a nearer number is passed over if it would make the answer surer" {
  // "zone 7" earns 125 as part of a name, as "mian purtlend" does as the whole of another.
  names: List<Str> = ["Big Zone 7=Main Portland", "Storage Bins"]
  expect read_chain(names, "5 zone 7 storage mian purtlend").number == 5
  expect read_chain(names, "5 zone 7 storage bins mian purtlend").number == 7
}
