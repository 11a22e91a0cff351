// Compares the package with a plain version that tries every reading of every path.
import locate { Answer, Candidate, Choice, Hierarchy, Id, Match, Options, Parity, Question }
import random
import ./plain_scores
import ./plain_words { blank }
import ./worlds { Node, World, Wording, random_world }

fn World.fit(self, start: Int, end: Int, place: Int) -> plain_scores.Fit? {
  plain_scores.best_fit(@query[start..end], @nodes[place].names, @glossary)
}

fn World.is_in_range(self, at: Int, node: Node) -> Bool {
  if @values.has(at) { return false }
  number = @query[at].to_int() else return false
  node.ranges.any(range => {
    parity = if number % 2 == 0 { Parity.even } else { Parity.odd }
    range.first <= number <= range.last and (range.parity == :both or range.parity == parity)
  })
}

// The most points that the words from `start` on can earn for `target`. `named` has the places that
// earlier words have named. It's none if nothing of the target's own gets matched.
fn plain_score(world: World, target: Int, start: Int, named: [Int], has_number: Bool) -> Int? {
  if start == world.query.size {
    return if has_number or named.has(target) { 0 } else { none }
  }

  node = world.nodes[target]
  var scores: List<Int?> = [plain_score(world, target, start + 1, named, has_number)]
  if not has_number and world.is_in_range(start, node) {
    scores.push(plain_score(world, target, start + 1, named, true).map(rest => rest + 20))
  }

  for place in node.path.filter(each => not named.has(each)) {
    for end in start + 1..=world.query.size {
      points = world.fit(start, end, place)?.points else continue
      scores.push(
        plain_score(world, target, end, named + [place], has_number).map(rest => rest + points)
      )
    }
  }

  scores.filter_map(score => score).max()
}

// Checks what the answer says of filler, and returns it with the filler taken out.
fn World.answer(self, max_candidates: Size = 99) -> Answer {
  answer = @places.resolve(@typed.join(" "), Options { max_candidates })
  expect answer.words == @typed
  expect answer.ignored == @typed.filter(word => @glossary.filler.has(word))

  candidates = answer.candidates.map(candidate => {
    Candidate { ..candidate, matches: candidate.matches.map(each => @without_filler(each)) }
  })

  Answer { ..answer, candidates, words: @glossary.without_filler(@typed), ignored: [] }
}

fn World.without_filler(self, found: Match) -> Match {
  expect not [found.start, found.end - 1].any(at => @glossary.filler.has(@typed[at]))
  Match {
    ..found,
    start: @glossary.without_filler(@typed[..found.start]).size,
    end: @glossary.without_filler(@typed[..found.end]).size,
  }
}

fn outside_details(words: [Text]) -> List<Text> { words.filter(word => word != blank) }

fn expect_sound(world: World, candidate: Candidate) {
  node = world.nodes[Int(candidate.place)]
  expect candidate.path.map(id => Int(id)) == node.path

  var uses = List.filled(world.query.size, 0), points = 0, number: Int? = none
  for each in candidate.matches {
    typed = world.query[each.start..each.end]
    for at in each.start..each.end { uses[at] += 1 }
    expect node.path.has(Int(each.place))
    if each.kind == :number {
      expect each.place == candidate.place
        and typed.size == 1
        and world.is_in_range(each.start, node)
      number = typed[0].to_int()
      points += 20
    } else {
      fit = world.fit(each.start, each.end, Int(each.place)) else panic("a match fits no name")
      expect (each.kind == :whole_name) == fit.is_whole_name
      points += fit.points
    }
  }

  expect candidate.matches.map(each => Int(each.place)).is_sorted()
  expect uses.all(count => count <= 1)
  unmatched = List.filled_by(uses.size, at => at).filter(at => uses[at] == 0)
  expect candidate.unused == outside_details(unmatched.map(at => world.query[at]))
  expect candidate.number == number and candidate.score == points
}

// No number that's nearer the place's own name, or as near and earlier, would earn the same score.
fn expect_nearest_number(world: World, candidate: Candidate) {
  taken = candidate.matches.first_where(each => each.kind == :number) else return
  own = candidate.matches.filter(each => each.place == candidate.place and each.kind != :number)
  named = own.flat_map(each => List.filled_by(each.end - each.start, at => each.start + at))
  place = Int(candidate.place)
  name_points = own.sum(each => {
    fit = world.fit(each.start, each.end, place)
    fit?.points else panic("a match fits no name")
  })

  for at in 0..world.query.size {
    if named.has(at) or not world.is_in_range(at, world.nodes[place]) { continue }
    if (distance(at, named), at) >= (distance(taken.start, named), taken.start) { continue }

    var query = copy world.query
    for used in named + [at] { query[used] = blank }
    above = plain_score(World { ..world, query }, place, 0, [place], true) else panic("it's named")
    expect above + name_points + 20 < candidate.score
  }
}

fn distance(position: Int, others: [Int]) -> Int {
  others.map(other => (other - position).abs()).min() else 0
}

// How many pairs of `ids` would get the same reply to a question about `level`.
fn pairs_left(world: World, ids: [Id], level: Size) -> Int {
  replies = ids.map(id => reply(world, id, level))
  replies.sum(one => replies.count(other => other == one))
}

fn reply(world: World, id: Id, level: Size) -> Text? {
  step = try world.nodes[Int(id)].path.first_where(at => world.nodes[at].level == level)
  as_spoken(world.nodes[step].names[0])
}

// Names that are spoken alike are one choice. A name with no words is only like itself.
fn as_spoken(name: Str) -> Text {
  words = plain_scores.words_of(name)
  if words.is_empty() { name } else { plain_scores.without_gaps(words) }
}

// Each place that matches, and its score.
fn plain_ranking(world: World) -> List<(Int, Int)> {
  var ranking = List<(Int, Int)>()
  for at in 0..world.nodes.size {
    if plain_score(world, at, 0, [], false) is some(score) { ranking.push((at, score)) }
  }

  ranking.sort_by(((_, score)) => -score)
  ranking
}

fn plain_best(ranking: [(Int, Int)]) -> List<Int> {
  ranking.filter(each => each.1 == ranking[0].1).map(each => each.0)
}

fn expect_ranking(world: World, answer: Answer) {
  expected = plain_ranking(world)
  expect answer.candidates.map(each => (Int(each.place), each.score)) == expected
  expect answer.best.map(id => Int(id)) == plain_best(expected)
}

fn World.all_places(self) -> List<Int> { List.filled_by(@nodes.size, at => at) }

fn plain_ancestor(world: World, places: [Int]) -> Int? {
  paths = places.map(at => world.nodes[at].path)
  paths.flat_map(path => path).filter(at => paths.all(path => path.has(at))).max()
}

fn last_named_in_full(candidate: Candidate) -> Int? {
  candidate.matches.filter(each => each.kind == :whole_name).map(each => Int(each.place)).max()
}

fn last_covered(world: World, candidate: Candidate) -> Int? {
  covering = candidate.matches.filter(each => {
    each.kind != :number and world.fit(each.start, each.end, Int(each.place))?.covers_name == true
  })

  covering.map(each => Int(each.place)).max()
}

// Whether the run lies within one match, or each of its words is in a whole name or is the number.
fn is_excused(candidate: Candidate, start: Int, end: Int) -> Bool {
  owners = List.filled_by(end - start, at => {
    candidate.matches.find_where(each => each.start <= start + at < each.end)
  })

  matches = owners.filter_map(owner => owner).map(at => candidate.matches[at])
  if matches.size < owners.size { return false }
  matches.all(each => each == matches[0]) or matches.all(each => each.kind is :whole_name | :number)
}

// The places that any other run names exactly, if none of them is on the candidate's path.
fn named_elsewhere(world: World, candidate: Candidate) -> List<Int> {
  var rivals = List<Int>()
  for start in 0..world.query.size {
    for end in start + 1..=world.query.size {
      if is_excused(candidate, start, end) { continue }
      named = world.all_places().filter(at => {
        world.nodes[at].names.any(name => {
          world.glossary.is_exactly(world.query[start..end], plain_scores.words_of(name))
        })
      })

      if not candidate.path.any(id => named.has(Int(id))) { rivals.append(named) }
    }
  }

  rivals
}

// The places that would be best if only the words that matched at `last` or above matched anything.
fn best_for_words_down_to(world: World, candidate: Candidate, last: Int) -> List<Int> {
  var query: List<Text> = world.query.map(_ => blank)
  for each in candidate.matches.filter(each => world.nodes[last].path.has(Int(each.place))) {
    for at in each.start..each.end { query[at] = world.query[at] }
  }

  plain_best(plain_ranking(World { ..world, query }))
}

fn plain_rivals(world: World, candidate: Candidate) -> List<Int> {
  var rivals = named_elsewhere(world, candidate)
  if candidate.unused.is_empty() { return rivals }

  for last in [last_named_in_full(candidate), last_covered(world, candidate)] {
    rivals.append(best_for_words_down_to(world, candidate, last else continue))
  }

  rivals
}

fn expect_confidence(world: World, answer: Answer) {
  tops = answer.candidates[..answer.best.size]
  settled = if tops is [top] and not top.unused.is_empty() {
    last_named_in_full(top)
  } else {
    plain_ancestor(world, tops.map(top => Int(top.place)))
  }

  place = settled else {
    expect answer.confident is none and answer.rivals.is_empty()
    return
  }

  rivals = tops.flat_map(top => plain_rivals(world, top))
  expect answer.confident.map(id => Int(id)) == plain_ancestor(world, rivals + [place])
  expect answer.rivals.map(id => Int(id))
    == world.all_places().filter(at => rivals.has(at) and not world.nodes[at].path.has(place))
}

fn expect_question(world: World, answer: Answer) {
  left = List.filled_by(world.nodes.size * 2, level => pairs_left(world, answer.best, level))
  least = left.min() else panic("a world has levels")
  if least == answer.best.size * answer.best.size {
    expect answer.question is none
    return
  }

  question = answer.question else panic("a question would have helped")
  expect left.find(least) == question.level
  expect question.choices.flat_map(choice => choice.places).sorted() == answer.best
  expect question.choices.map(choice => -choice.places.size).is_sorted()

  replies = question.choices.map(choice => choice.name.map(name => as_spoken(name)))
  expect Set.of(replies).size == replies.size
  for at, choice in question.choices {
    expect choice.places.all(id => reply(world, id, question.level) == replies[at])
  }
}

// The choices that a question about `level` would show, given room for at least one.
fn plain_choices(world: World, ids: [Id], level: Size, limit: Size) -> List<Choice> {
  var choices = List<Choice>()
  for id in ids {
    if choices.any(choice => choice.places.has(id)) { continue }
    step = world.nodes[Int(id)].path.first_where(at => world.nodes[at].level == level)
    places = ids.filter(other => reply(world, other, level) == reply(world, id, level))
    choices.push(Choice { name: step.map(at => world.nodes[at].names[0]), places })
  }

  choices.sort_by(choice => -choice.places.size)
  if choices.size <= limit { return choices }

  shown = choices[..limit - 1]
  places = ids.filter(id => not shown.any(choice => choice.places.has(id)))
  shown + [Choice { name: none, places, is_other: true }]
}

// Tries every level, and keeps the first whose choices leave the fewest of `ids`, if any helps.
fn plain_question(world: World, ids: [Id], limit: Size) -> Question? {
  if limit == 0 { return none }

  var best: Question? = none, least = ids.size * ids.size
  for level in 0..world.nodes.size * 2 {
    choices = plain_choices(world, ids, level, limit)
    left = choices.sum(choice => choice.places.size * choice.places.size)
    if left < least {
      best = Question { level, choices }
      least = left
    }
  }

  best
}

test "every part of an answer agrees with the plain version" {
  set_time_limit(120s)
  wording = each(Wording.all)
  for seed in 0..3000 {
    world = random_world(u32(seed), wording)
    answer = world.answer()
    expect_ranking(world, answer)
    expect_confidence(world, answer)
    expect_question(world, answer)
    for candidate in answer.candidates {
      expect_sound(world, candidate)
      expect_nearest_number(world, candidate)
    }

    expect answer.details.map(each => (each.label, each.value)) == world.details
    expect answer.unused == (answer.candidates.first()?.unused else outside_details(world.query))

    // Listing fewer candidates changes nothing else.
    listed = seed % 3
    expect world.answer(listed)
      == Answer { ..answer, candidates: answer.candidates.first_items(listed) }
  }
}

test "a limited question agrees with the plain version, for a query and for any list" {
  set_time_limit(120s)
  wording = each(Wording.all)
  for seed in 0..1000 {
    world = random_world(u32(seed), wording)
    query = world.typed.join(" ")
    unlimited = world.places.resolve(query)
    var rng = random.new(u32(seed))
    ids = List.filled_by(rng.below(16), _ => world.ids[rng.below(world.ids.size)])

    for limit in 0..=5 {
      expect world.places.resolve(query, Options { max_choices: limit })
        == Answer { ..unlimited, question: plain_question(world, unlimited.best, limit) }
      expect world.places.question(ids, limit) == plain_question(world, ids, limit)
    }
  }
}

test "filler anywhere in a query changes nothing but the positions of its words" {
  set_time_limit(120s)
  for seed in 0..3000 {
    world = random_world(u32(seed), :trade)
    var rng = random.new(u32(seed)), typed = copy world.typed
    for word in world.glossary.filler {
      for _ in 0..rng.below(4) { typed.insert(rng.between(0, typed.size), word) }
    }

    bare = world.glossary.without_filler(typed).join(" ")
    expect World { ..world, typed }.answer()
      == world.places.resolve(bare, Options { max_candidates: 99 })
  }
}

// Much longer texts can exceed max_steps. limits.tests has those.
type ShortText = Text where it.size <= 60

test "any name finds its place, and any query gets an answer" (
  names: List<ShortText>,
  query: ShortText,
) {
  var places = Hierarchy.new(), last: Id? = none
  for name in names.first_items(4) { last = places.add(name, last) }

  answer = places.resolve(query)
  expect answer.candidates.is_empty() == answer.best.is_empty()
  if last is some(id) {
    found = places.resolve(places.place(id).name)
    expect found.words.is_empty()
      or found.candidates.any(each => each.place == id and each.unused.is_empty())
  }
}
