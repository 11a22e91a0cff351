import locate { Hierarchy, Id, Options, TooMuchWork }
import ./atlas { atlas, chain }

test "a search that's over its limit fails, and doesn't guess" {
  expect atlas().resolve("main street", Options { max_steps: 3 }) fails TooMuchWork { max_steps: 3 }
}

test "a long name that repeats its words is found, until that's more work than the limit" {
  long = "a r aa r ".repeat(40)
  answer = chain([long]).resolve(long)
  expect answer.confident is not none and answer.unused.is_empty()

  huge = "a ".repeat(3000)
  expect chain([huge]).resolve(huge) fails TooMuchWork { max_steps: 100_000_000 }
}

// Each "west" has to displace a "w", and that search is nearly all of the work.
test "pairing words that are in each other's way counts toward the limit" {
  (count, max_steps) = each((10, 100_000), (60, 100_000_000))
  places = chain(["west ".repeat(count) + "wash ".repeat(count)])
  query = "w ".repeat(count) + "west ".repeat(count)
  expect places.resolve(query, Options { max_steps }) fails TooMuchWork { .. }

  // As many words fit the limit if none is in another's way.
  easy = "west ".repeat(count) + "wash ".repeat(count)
  expect places.resolve(easy, Options { max_steps }).unused.is_empty()
}

test "long names that overlap all along a path are shared out" {
  own = "az zz 0 z a a 9a a z z 9 9 a 0 a"
  places = chain(["az zz 0 z a a 9a a z z 9 9", "az zz 0 z a a 9a z 9", "az zz 0 z 9 a", own])
  answer = places.resolve(own, Options { max_steps: 1_000_000 })
  expect answer.best.map(id => Int(id)) == [3] and answer.unused.is_empty()
}

test "a very long word is found from thousands of pieces" {
  places = chain(["a".repeat(1500)])
  expect places.resolve(".@A".repeat(1500)).candidates.map(each => each.unused.size) == [0]
}

test "a name that's run together thousands of times is used once" {
  expect atlas().resolve("unitedstates ".repeat(5000)).unused.size == 4999
}

// Work that max_steps doesn't count shows up here as a test that runs out of time.
test "texts of any size end promptly under a small limit" (names: List<Text>, query: Text) {
  places = chain(names.first_items(4))
  for text in [query] + names.first_items(4) {
    answer = places.resolve(text, Options { max_steps: 100_000 }) catch TooMuchWork(_) { continue }
    expect answer.candidates.is_empty() == answer.best.is_empty()
  }
}

test "many ties in a deep tree are settled promptly" {
  var places = Hierarchy.new(), last: Id? = none
  for _ in 0..50_000 {
    last = places.add("Level", last)
    _ = places.add("Box", last)
  }

  answer = places.resolve("box", Options { max_steps: 1000 })
  expect answer.best.size == 50_000 and answer.confident.map(id => Int(id)) == 0
  expect answer.question?.level == 25_000
}

// A test's own steps are limited, so work that grows as one size times another can't finish.
test "no shape of tree makes ties cost more than the places on their paths" {
  (trunks, boxes_per_level, boxes_at_end) = each((1, 0, 40_000), (2, 0, 20_000), (2, 1, 0))
  var places = Hierarchy.new(), boxes = List<Id>()
  root = places.add("Root")
  for trunk in 0..trunks {
    var last = root
    for _ in 0..40_000 / trunks {
      last = places.add("Trunk {trunk}", last)
      for _ in 0..boxes_per_level { boxes.push(places.add("Box", last)) }
    }

    for at in 0..boxes_at_end { boxes.push(places.add("Box {at % 2}", last)) }
  }

  // This one comes first, so every other has to be followed up to the root.
  boxes.insert(0, places.add("Box", root))
  expect places.shared_ancestor(boxes) == root and places.question(boxes) is not none
  expect places.resolve("box").confident is not none
}

test "many ties in a deep tree share the search for their rivals" {
  var places = Hierarchy.new(), last: Id? = none
  for _ in 0..50_000 {
    last = places.add("Level", last)
    _ = places.add("Red Box", last)
  }

  shed = places.add("Shed")
  answer = places.resolve("red box shed", Options { max_steps: 200_000 })
  expect answer.best.size == 50_000 and answer.confident is none and answer.rivals == [shed]
  expect places.resolve("red box shed", Options { max_steps: 1000 }) fails TooMuchWork { .. }
}

test "each ranking of the trusted words counts toward the limit" {
  var places = Hierarchy.new()
  root = places.add("Root")
  for at in 0..40 { _ = places.add("Oak Avenue", places.add("t{at}", root)) }
  for _ in 0..5000 { _ = places.add("Unmentioned", root) }

  // Each town's avenue ties, and trusts a different word.
  query = List.filled_by(40, at => "t{at}").join(" ") + " avenue"
  expect places.resolve(query, Options { max_steps: 400_000 }).confident == root
  expect places.resolve(query, Options { max_steps: 100_000 }) fails TooMuchWork { .. }
}

test "so does the ranking for a shortened name, which is only made if a word is left over" {
  var places = Hierarchy.new()
  root = places.add("Root")
  town = places.add("Springfield", root)
  for street in ["Main Street", "Elm Street"] { _ = places.add(street, town) }
  for _ in 0..5000 { _ = places.add("Springfield", root) }

  tight = Options { max_steps: 100_000 }
  expect places.resolve("pine street spr", Options { max_steps: 200_000 }).rivals.size == 5000
  expect places.resolve("pine street spr", tight) fails TooMuchWork { .. }
  expect places.resolve("street spr", tight).confident == town
}
