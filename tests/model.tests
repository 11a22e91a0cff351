// Compares the package with a plain version that tries every reading of every path. The worlds are
// small and have few words, so that names repeat and compete for the same part of the query.
import locate { Answer, Candidate, Hierarchy, Id, Options, Parity, Range }
import random

const name_words: List<Text> = ["oak", "elm", "fir", "3"]
const query_words: List<Text> = ["oak", "elm", "fir", "oaks", "elms", "2", "3", "6", "zzz"]

// `path` has the positions of the place's ancestors and its own, from the root down.
type Node { path: List<Int>, level: Size, names: List<Text>, ranges: List<Range> }
type World { nodes: List<Node>, places: Hierarchy, query: List<Text> }

fn pick_words(edit rng: random.Rng, from: [Text], most: Int) -> List<Text> {
  List.filled_by(rng.between(1, most), _ => from[rng.below(from.size)])
}

fn random_world(seed: u32) -> World {
  var rng = random.new(seed), nodes = List<Node>(), places = Hierarchy.new(), ids = List<Id>()
  for at in 0..rng.between(1, 12) {
    open = List.filled_by(at, i => i).filter(i => nodes[i].ranges.is_empty())
    parent = if rng.chance(0.1) { none } else { rng.choice(open) }
    level = (parent.map(i => nodes[i].level + 1) else 0) + if rng.chance(0.2) { 1 } else { 0 }
    names = List.filled_by(rng.between(1, 2), _ => pick_words(edit rng, name_words, 2).join(" "))
    ranges = List.filled_by(max(rng.between(-2, 2), 0), _ => {
      first = rng.below(5)
      Range { first, last: first + rng.below(4), parity: Parity.all[rng.below(3)] }
    })

    ids.push(places.add(names[0], parent.map(i => ids[i]), names[1..], ranges, level))
    above: List<Int> = if parent is some(i) { nodes[i].path } else { [] }
    nodes.push(Node { path: above + [at], level, names, ranges })
  }

  World { nodes, places, query: pick_words(edit rng, query_words, 5) }
}

// The points that README.md gives, for this file's words. It's none if they don't fit the name.
fn name_points(typed: [Text], name: Str) -> Int? {
  known = name.words().list()
  var used = List<Int>(), points = if typed.size < known.size { -10 } else { 0 }
  for word in typed {
    meant = word.trim_suffix("s")
    at = try List
      .filled_by(known.size, i => i)
      .first_where(i => known[i] == meant and not used.has(i))
    points += if word == "3" { 30 } else if word == meant { 100 } else { 70 }
    if used.last() == at - 1 { points += 5 }
    used.push(at)
  }

  points
}

fn holds_number(node: Node, word: Str) -> Bool {
  number = word.to_int() else return false
  node.ranges.any(range => {
    parity = if number % 2 == 0 { Parity.even } else { Parity.odd }
    range.first <= number <= range.last and (range.parity == :both or range.parity == parity)
  })
}

// The most points that the words from `start` on can earn for `target`. `named` has the places that
// earlier words have named. It's none if nothing of the target's own gets matched.
fn plain_score(world: World, target: Int, start: Int, named: [Int], has_number: Bool) -> Int? {
  if start == world.query.size {
    return if has_number or named.has(target) { 0 } else { none }
  }

  node = world.nodes[target]
  var scores: List<Int?> = [plain_score(world, target, start + 1, named, has_number)]
  if not has_number and holds_number(node, world.query[start]) {
    scores.push(plain_score(world, target, start + 1, named, true).map(rest => rest + 20))
  }

  for place in node.path.filter(each => not named.has(each)) {
    for end in start + 1..=world.query.size {
      typed = world.query[start..end]
      points =
        world.nodes[place].names.filter_map(name => name_points(typed, name)).max() else continue
      scores.push(
        plain_score(world, target, end, named + [place], has_number).map(rest => rest + points)
      )
    }
  }

  scores.filter_map(score => score).max()
}

fn World.answer(self) -> Answer {
  @places.resolve(@query.join(" "), Options { max_candidates: 99 })
}

fn expect_sound(world: World, candidate: Candidate) {
  node = world.nodes[Int(candidate.place)]
  expect candidate.path.map(id => Int(id)) == node.path

  var uses = List.filled(world.query.size, 0), points = 0, number: Int? = none
  for each in candidate.matches {
    typed = world.query[each.start..each.end]
    for at in each.start..each.end { uses[at] += 1 }
    expect node.path.has(Int(each.place))
    if each.kind == :number {
      expect each.place == candidate.place and typed.size == 1 and holds_number(node, typed[0])
      number = typed[0].to_int()
      points += 20
    } else {
      fits = world.nodes[Int(each.place)].names.filter_map(name => name_points(typed, name))
      points += fits.max() else panic("a match fits none of its place's names")
    }
  }

  expect uses.all(count => count <= 1)
  expect candidate.unused
    == List.filled_by(uses.size, at => at).filter(at => uses[at] == 0).map(at => world.query[at])
  expect candidate.number == number and candidate.score == points
}

// How many pairs of `ids` would get the same reply to a question about `level`.
fn pairs_left(world: World, ids: [Id], level: Size) -> Int {
  replies = ids.map(id => reply(world, id, level))
  replies.sum(one => replies.count(other => other == one))
}

fn reply(world: World, id: Id, level: Size) -> Text? {
  step = try world.nodes[Int(id)].path.first_where(at => world.nodes[at].level == level)
  world.nodes[step].names[0]
}

fn expect_ranking(world: World, answer: Answer) {
  var expected = List<(Int, Int)>()
  for at in 0..world.nodes.size {
    if plain_score(world, at, 0, [], false) is some(score) { expected.push((at, score)) }
  }

  expected.sort_by(((_, score)) => -score)
  expect answer.candidates.map(each => (Int(each.place), each.score)) == expected
  expect answer.best.map(id => Int(id))
    == expected.filter(each => each.1 == expected[0].1).map(each => each.0)
}

fn expect_confidence(world: World, answer: Answer) {
  paths = answer.best.map(id => world.nodes[Int(id)].path)
  common = paths.flat_map(path => path).filter(at => paths.all(path => path.has(at)))
  confident = answer.confident.map(id => Int(id))
  if paths.size == 1 and not answer.unused.is_empty() {
    named = answer.candidates[0].matches.filter(each => each.kind == :whole_name)
    expect confident == named.map(each => Int(each.place)).max()
  } else {
    expect confident == common.max()
  }
}

fn expect_question(world: World, answer: Answer) {
  left = List.filled_by(world.nodes.size * 2, level => pairs_left(world, answer.best, level))
  least = left.min() else panic("a world has levels")
  if least == answer.best.size * answer.best.size {
    expect answer.question is none
    return
  }

  question = answer.question else panic("a question would have helped")
  expect left.find(least) == question.level
  expect question.choices.flat_map(choice => choice.places).sorted() == answer.best
  expect Set.of(question.choices.map(choice => choice.name)).size == question.choices.size
  for choice in question.choices {
    expect choice.places.all(id => reply(world, id, question.level) == choice.name)
  }
}

test "every part of an answer agrees with the plain version" {
  for seed in 0..3000 {
    world = random_world(u32(seed))
    answer = world.answer()
    expect_ranking(world, answer)
    expect_confidence(world, answer)
    expect_question(world, answer)
    for candidate in answer.candidates { expect_sound(world, candidate) }
  }
}

// Much longer texts can exceed max_steps. limits.tests has those.
type ShortText = Text where it.size <= 60

test "any name finds its place, and any query gets an answer" (
  names: List<ShortText>,
  query: ShortText,
) {
  var places = Hierarchy.new(), last: Id? = none
  for name in names.first_items(4) { last = places.add(name, last) }

  answer = places.resolve(query)
  expect answer.candidates.is_empty() == answer.best.is_empty()
  if last is some(id) {
    found = places.resolve(places.place(id).name)
    expect found.words.is_empty()
      or found.candidates.any(each => each.place == id and each.unused.is_empty())
  }
}
