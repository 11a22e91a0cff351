// Chooses the level to ask about, to tell some places apart.
import ./tree { Id, Tree }
import ./words

// One possible reply, and the places that it would leave. `name` is none for "none of these", which
// leaves the places whose paths skip the level or end above it. It's also none for the other
// choice, which has the places of all the choices that there was no room for.
pub data Choice { name: Text?, places: List<Id>, is_other: Bool = false }

// There are at least two choices, with the one that leaves the most places first. But the other
// choice is last, however many it leaves.
pub data Question { level: Size, choices: List<Choice> }

// Returns the question that leaves the fewest of `ids` on average, and of those the one nearest the
// root. It's none if no level tells them apart, or there's no room for two choices.
//
// A person replies with a name, so places are grouped by name and not by identity. Asking "which
// street?" is no help when they're all Main Street.
pub fn best_question(tree: Tree, ids: [Id], max_choices: Size?) -> Question? {
  claim if result is some(question) { narrows_down(question, ids) }

  // "Other" by itself would narrow nothing down.
  if max_choices is some(limit) and limit < 2 { return none }

  steps = steps_to(tree, ids)
  var held = Map<Id, Int>()
  for id in ids { held.increment(id) }

  var replies = Replies {}
  var counts = Map<(Size, Reply), Int>()
  for step in reverse steps {
    place = tree.places[step]
    count = held[step]
    counts.get_or_insert((place.level, replies.for_name(place.name)), 0) += count
    if place.parent is some(parent) { held.get_or_insert(parent, 0) += count }
  }

  var group_sizes = Map<Size, List<Int>>()
  for (level, _), count in counts { group_sizes.get_or_insert(level, []).push(count) }

  levels = group_sizes.keys()
  level = try levels.min_by(each => (places_left(group_sizes[each], ids.size, max_choices), each))
  choices = choices_by(tree, ids, holders_at(tree, steps, level), edit replies)
  if choices.size < 2 { return none }
  Question { level, choices: folded(choices, ids, max_choices) }
}

// Returns each place that's on a path to one of `ids`, just once and after its parent.
fn steps_to(tree: Tree, ids: [Id]) -> List<Id> {
  var steps = Set<Id>()
  for id in ids {
    var next: Id? = id
    while next is some(step) and not steps.has(step) {
      steps.add(step)
      next = tree.places[step].parent
    }
  }

  steps.keys().sorted()
}

// Returns the place at `level` on the path to each of `steps` that has one.
fn holders_at(tree: Tree, steps: [Id], level: Size) -> Map<Id, Id> {
  var holders = Map<Id, Id>()
  for step in steps {
    place = tree.places[step]
    if place.level == level {
      holders[step] = step
    } else if place.parent is some(parent) and holders.get(parent) is some(holder) {
      holders[step] = holder
    }
  }

  holders
}

// Adds up, over all `total` places, how many would be left if that place were the one meant. Those
// in none of the named groups make one more group, and the groups that don't fit count as one.
fn places_left(named_sizes: [Int], total: Size, max_choices: Size?) -> Int {
  unnamed = total - named_sizes.sum()
  limit = max_choices else return named_sizes.sum(size => size * size) + unnamed * unnamed

  var sizes = named_sizes + [unnamed]
  sizes.sort_by_int(size => -size)
  sizes.truncate(limit - 1)
  rest = total - sizes.sum()
  sizes.sum(size => size * size) + rest * rest
}

fn choices_by(tree: Tree, ids: [Id], holders: Map<Id, Id>, edit replies: Replies) -> List<Choice> {
  claim shares_out(result, ids) and is_largest_first(result)

  var by_reply = Map<Reply?, Choice>()
  for at, id in ids {
    invariant shares_out(by_reply.values(), ids[..at])

    name = holders.get(id).map(holder => tree.places[holder].name)
    reply = name.map(text => replies.for_name(text))
    by_reply.get_or_insert_by(reply, () => Choice { name, places: [] }).places.push(id)
  }

  var choices = by_reply.values()
  choices.sort_by_int(choice => -choice.places.size)
  choices
}

// If there are too many `choices`, the last that fits and all after it become the other choice.
fn folded(take choices: List<Choice>, ids: [Id], max_choices: Size?) -> List<Choice> {
  limit = max_choices else return choices
  if choices.size <= limit { return choices }

  rest = Set.of(choices.split_off(limit - 1).flat_map(choice => choice.places))
  choices.push(Choice { name: none, places: ids.filter(id => rest.has(id)), is_other: true })
  choices
}

// Names that differ only in case, accents, punctuation or spacing are the same reply.
type Reply = Size

type Replies { by_name: Map<Text, Reply> = Map(), by_key: Map<Text, Reply> = Map() }

fn Replies.for_name(edit self, name: Str) -> Reply {
  if @by_name.get(name) is some(known) { return known }

  // A name with no words, such as an emoji, can still be shown as a choice of its own.
  name_words = words.split(name)
  key = if name_words.is_empty() { copy name } else { words.run_together(name_words) }
  fresh = @by_key.size
  reply = @by_key.get_or_insert(key, fresh)
  @by_name[name] = reply
  reply
}

// Whatever the reply is, it leaves some of `ids` and rules out some others.
pub spec fn narrows_down(question: Question, ids: [Id]) -> Bool {
  question.choices.size >= 2
    and shares_out(question.choices, ids)
    and is_largest_first(question.choices)
}

// Each of `ids` is in just one choice. No choice is empty, or has any other place.
spec fn shares_out(choices: [Choice], ids: [Id]) -> Bool {
  (every choice in choices { choice.places.size > 0 }) and every id: Id {
    choices.sum(choice => choice.places.count_of(id)) == ids.count_of(id)
  }
}

// The other choice may be larger than those before it.
spec fn is_largest_first(choices: [Choice]) -> Bool {
  every i in 0..choices.size {
    every j in 0..i {
      choices[i].is_other or choices[j].places.size >= choices[i].places.size
    }
  }
}
