// Chooses the level to ask about, to tell some places apart.
import ./tree { Id, Tree }
import ./words

// One possible reply, and the places that it would leave. `name` is none for "none of these", which
// leaves the places whose paths skip the level or end above it. It's also none for the other
// choice, which has the places of all the choices that there was no room for.
pub data Choice { name: Text?, places: List<Id>, is_other: Bool = false }

// There are at least two choices, with the one that leaves the most places first. But the other
// choice is last, however many it leaves.
pub data Question { level: Size, choices: List<Choice> }

// Returns the question that leaves the fewest of `ids` on average, and of those the one nearest the
// root. It's none if no level tells them apart, or there's no room for two choices.
//
// A person replies with a name, so places are grouped by name and not by identity. Asking "which
// street?" is no help when they're all Main Street.
pub fn best_question(tree: Tree, ids: [Id], max_choices: Size?) -> Question? {
  claim if result is some(question) { narrows_down(question, ids) }
  claim if result is some(question) { keeps_to_limit(question.choices, ids, max_choices) }

  // "Other" by itself would narrow nothing down.
  if max_choices is some(limit) and limit < 2 { return none }

  steps = steps_to(tree, ids)
  var held = Map<Id, Int>()
  for id in ids { held.increment(id) }

  var replies = Replies {}
  var counts = Map<(Size, Reply), Int>()
  for step in reverse steps {
    place = tree.places[step]
    count = held[step]
    counts.get_or_insert((place.level, replies.for_name(place.name)), 0) += count
    if place.parent is some(parent) { held.get_or_insert(parent, 0) += count }
  }

  var group_sizes = Map<Size, List<Int>>()
  for (level, _), count in counts { group_sizes.get_or_insert(level, []).push(count) }

  levels = group_sizes.keys()
  level = try levels.min_by(each => (places_left(group_sizes[each], ids.size, max_choices), each))
  choices = choices_by(tree, ids, holders_at(tree, steps, level), edit replies)
  if choices.size < 2 { return none }
  Question { level, choices: within_limit(choices, ids, max_choices) }
}

// Returns each place that's on a path to one of `ids`, just once and after its parent.
fn steps_to(tree: Tree, ids: [Id]) -> List<Id> {
  var steps = Set<Id>()
  for id in ids {
    var next: Id? = id
    while next is some(step) and not steps.has(step) {
      steps.add(step)
      next = tree.places[step].parent
    }
  }

  steps.keys().sorted()
}

// Returns the place at `level` on the path to each of `steps` that has one.
fn holders_at(tree: Tree, steps: [Id], level: Size) -> Map<Id, Id> {
  var holders = Map<Id, Id>()
  for step in steps {
    place = tree.places[step]
    if place.level == level {
      holders[step] = step
    } else if place.parent is some(parent) and holders.get(parent) is some(holder) {
      holders[step] = holder
    }
  }

  holders
}

// Adds up, over all `total` places, how many would be left if that place were the one meant. Those
// in none of the named groups make one more group, and the groups that don't fit count as one.
fn places_left(named_sizes: [Int], total: Size, max_choices: Size?) -> Int {
  unnamed = total - named_sizes.sum()
  limit = max_choices else return named_sizes.sum(size => size * size) + unnamed * unnamed

  var sizes = named_sizes + [unnamed]
  sizes.sort_by_int(size => -size)
  sizes.truncate(limit - 1)
  rest = total - sizes.sum()
  sizes.sum(size => size * size) + rest * rest
}

fn choices_by(tree: Tree, ids: [Id], holders: Map<Id, Id>, edit replies: Replies) -> List<Choice> {
  claim shares_out(result, ids) and is_largest_first(result)
  claim every choice in result { not choice.is_other }

  var by_reply = Map<Reply?, Choice>()
  for at, id in ids {
    invariant shares_out(by_reply.values(), ids[..at])
    invariant every key, choice in by_reply {
      every done in choice.places { replies.gave(key, done, tree, holders) }
    }

    invariant every done in ids[..at] {
      any _, choice in by_reply { choice.places.has(done) }
    }

    name = holders.get(id).map(holder => tree.places[holder].name)
    reply = name.map(text => replies.for_name(text))
    by_reply.get_or_insert_by(reply, () => Choice { name, places: [] }).places.push(id)
  }

  var choices = by_reply.values()
  choices.sort_by_int(choice => -choice.places.size)
  choices
}

// If there are too many `choices`, the last that fits and all after it become the other choice.
fn within_limit(take choices: List<Choice>, ids: [Id], max_choices: Size?) -> List<Choice> {
  proved require shares_out(choices, ids) and is_largest_first(choices)
  proved require every choice in choices { not choice.is_other }
  proved require if max_choices is some(limit) { limit >= 2 }
  claim shares_out(result, ids) and is_largest_first(result)
  claim keeps_to_limit(result, ids, max_choices)
  claim if max_choices is some(limit) and (old choices).size > limit {
    result.size == limit
      and result[..limit - 1] == (old choices)[..limit - 1]
      and result[limit - 1].is_other
  } else {
    result == old choices
  }

  limit = max_choices else return choices
  if choices.size <= limit { return choices }

  rest = choices.split_off(limit - 1)
  other = other_choice(rest, ids)
  proof other_choice_shares_out(choices, rest, other, ids)
  choices.push(other)
  choices
}

fn other_choice(rest: [Choice], ids: [Id]) -> Choice {
  claim result.is_other and result.name is none
  claim result.places == ids.filter(id => result.places.has(id))
  claim has_places_of(result, rest, ids)

  var left = Set<Id>()
  for at, choice in rest {
    invariant every id: Id {
      left.has(id) == any done in rest[..at] { done.places.has(id) }
    }

    left.extend(choice.places)
  }

  Choice { name: none, places: ids.filter(id => left.has(id)), is_other: true }
}

// Names that differ only in case, accents, punctuation or spacing are the same reply.
type Reply = Size

type Replies { by_name: Map<Text, Reply> = Map(), by_key: Map<Text, Reply> = Map() }

fn Replies.for_name(edit self, name: Str) -> Reply {
  claim @by_name.get(name) == result
  claim every other, known in old @by_name { @by_name.get(other) == known }

  if @by_name.get(name) is some(known) { return known }

  // A name with no words, such as an emoji, can still be shown as a choice of its own.
  name_words = words.split(name)
  key = if name_words.is_empty() { copy name } else { words.run_together(name_words) }
  fresh = @by_key.size
  reply = @by_key.get_or_insert(key, fresh)
  @by_name[name] = reply
  reply
}

// Whether `reply` is the one that was worked out for the name of the place that holds `id`.
spec fn Replies.gave(self, reply: Reply?, id: Id, tree: Tree, holders: Map<Id, Id>) -> Bool {
  holder = holders.get(id) else return reply is none
  reply is not none
    and tree.places.get(Int(holder)) is some(place)
    and @by_name.get(place.name) == reply
}

// Whatever the reply is, it leaves some of `ids` and rules out some others.
pub spec fn narrows_down(question: Question, ids: [Id]) -> Bool {
  question.choices.size >= 2
    and shares_out(question.choices, ids)
    and is_largest_first(question.choices)
}

// There are no more choices than the limit. Only the last that fits may be the other choice, which
// has no name, and has its places in the order of `ids`.
pub spec fn keeps_to_limit(choices: [Choice], ids: [Id], max_choices: Size?) -> Bool {
  (if max_choices is some(limit) { choices.size <= limit }) and every at, choice in choices {
    if choice.is_other {
      max_choices is some(limit)
        and at == limit - 1
        and choice.name is none
        and choice.places == ids.filter(id => choice.places.has(id))
    }
  }
}

// Each of `ids` is in just one choice, even if it's repeated. No choice is empty, or has any other
// place.
spec fn shares_out(choices: [Choice], ids: [Id]) -> Bool {
  (every choice in choices {
    choice.places.size > 0
      and every id in choice.places { choice.places.count_of(id) == ids.count_of(id) }
  })
    and every id: Id {
      choices.sum(choice => choice.places.count_of(id)) == ids.count_of(id)
    }
}

// The other choice may be larger than those before it.
spec fn is_largest_first(choices: [Choice]) -> Bool {
  every i in 0..choices.size {
    every j in 0..i {
      choices[i].is_other or choices[j].places.size >= choices[i].places.size
    }
  }
}

// Whether `other` has just those of `ids` that are in one of `rest`.
spec fn has_places_of(other: Choice, rest: [Choice], ids: [Id]) -> Bool {
  every id: Id {
    other.places.count_of(id)
      == if (any choice in rest { choice.places.has(id) }) { ids.count_of(id) } else { 0 }
  }
}

proof fn other_choice_shares_out(shown: [Choice], rest: [Choice], other: Choice, ids: [Id]) {
  require shares_out(shown + rest, ids), rest.size > 0, has_places_of(other, rest, ids)
  claim shares_out(shown + [other], ids)

  prove every id: Id {
    other.places.count_of(id) == rest.sum(choice => choice.places.count_of(id))
  }
}
