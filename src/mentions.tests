import random
import /tests/plain_scores
import /tests/worlds { draw_alike }

// Returns the spans of `query` that resemble `name`, with their points. A partial one ends in "~".
fn spans(name: Str, query: Str) -> Text {
  var index = Index.new(), places = tree.Tree.new()
  index.add(name, places.add(name, none, none, []) catch _ { panic("a root is never refused") })
  typed = words.split(query)
  var found = List<Span>(), budget = Budget(100_000_000)
  each_mention(index, typed, edit budget, (_, each_spans, edit _) => found.extend(each_spans))
  found
    .map(span => {
      text = typed[span.start..span.end].map(word => word.text).join(" ")
      "{text} {span.points}{if span.firmness == :whole { "" } else { "~" }}"
    })
    .join(", ")
}

test "a span may be all of a name or a part, in any order" {
  expect spans("Wood Screws", "big wood screws") == "wood 90~, wood screws 205, screws 90~"
  expect spans("Wood Screws", "screws wod") == "screws 90~, screws wod 170, wod 60~"
  expect spans("Wood Screws", "nails") == ""
}

test "a span has no gaps, and uses each word of the name once" {
  expect spans("Main Street", "main big street") == "main 90~, street 90~"
  expect spans("Main Street", "main main") == "main 90~, main 90~"
  expect spans("Bora Bora", "bora bora") == "bora 90~, bora bora 205, bora 90~"
}

test "an abbreviation only counts beside a closer word" {
  expect spans("North Road", "n rd") == ""
  expect spans("North Road", "north rd") == "north 90~, north rd 145"
  expect spans("North Road", "n road") == "n road 145, road 90~"
}

test "gaps may be added or left out, except between digits" {
  expect spans("New York", "newyork") == "newyork 85"
  expect spans("Oakland", "oak land") == "oak 70~, oak land 185"
  expect spans("A-07", "a7") == "a7 85"
  expect spans("12", "1 2") == ""
}

test "a number in a name only matches itself" {
  expect spans("Route 66", "route 66") == "route 90~, route 66 135, 66 20~"
  expect spans("Route 66", "route 67") == "route 90~"
}

test "places with the same name are listed together, once each" {
  var index = Index.new(), places = tree.Tree.new()
  first = places.add("", none, none, [])
  second = places.add("", none, none, [])
  index.add("St. Paul", first)
  index.add("ST PAUL", first)
  index.add("st paul", second)
  index.add("?", second)

  var listed = List<List<Id>>(), budget = Budget(100)
  each_mention(index, words.split("st paul ?"), edit budget, (ids, _, edit _) => listed.push(ids))
  expect listed == [[first, second]]
}

// Comparing a name with itself can take the cube of its words, so tests/limits.tests has longer
// ones.
type ShortText = Text where it.size <= 200

test "any name is a whole match for itself" (name: ShortText) {
  if not words.split(name).is_empty() {
    expect spans(name, name).split(',').any(span => not span.is_empty() and not span.ends_with("~"))
  }
}

test "words that compete for a name's are paired as well as by trying every way" {
  for seed in 0..1000 {
    var rng = random.new(u32(seed)), expected = List<Text>()
    (name_size, typed_size) = (rng.between(2, 6), rng.between(2, 6))
    name = draw_alike(edit rng, name_size).join(" ")
    typed = draw_alike(edit rng, typed_size)
    for start in 0..typed.size {
      for end in start + 1..=typed.size {
        fit = plain_scores.best_fit(typed[start..end], [name]) else continue
        expected.push(
          "{typed[start..end].join(" ")} {fit.points}{if fit.is_whole_name { "" } else { "~" }}"
        )
      }
    }

    expect spans(name, typed.join(" ")) == expected.join(", ")
  }
}
