// Resolves ordinary and hostile queries in a million places, checks the answers and prints the
// times.
import locate { Answer, Hierarchy, Id, Options, Range, TooMuchWork, Vocabulary }
import random

const syllables: List<Text> = [
  "al", "ber", "cas", "dor", "el", "fen", "gar", "hol", "is", "jun", "kel", "lan", "mor", "nor",
  "os", "pen", "quin", "ros", "sal", "tor", "ul", "ven", "wes", "yar", "zan", "by", "ton", "ley",
]

const street_kinds: List<Text> = ["Street", "Avenue", "Road", "Lane"]

fn made_up_name(edit rng: random.Rng) -> Text {
  List.filled_by(rng.between(2, 4), _ => syllables[rng.below(syllables.size)]).join("")
}

// 50 states have 200 cities each. Every city has a Main Street and 99 others.
fn country(vocabulary: Vocabulary = Vocabulary.empty()) -> Hierarchy {
  var rng = random.new(1), places = Hierarchy.new(vocabulary)
  root = places.add("Utopia")
  for state_number in 0..50 {
    state = places.add(if state_number == 7 { "Illinois" } else { made_up_name(edit rng) }, root)
    for city_number in 0..200 {
      city =
        places.add(if city_number == 3 { "Springfield" } else { made_up_name(edit rng) }, state)
      _ = places.add("Main Street", city, ranges: [Range { first: 1, last: 99 }])
      for _ in 0..99 {
        name = "{made_up_name(edit rng)} {street_kinds[rng.below(street_kinds.size)]}"
        _ = places.add(name, city, ranges: [Range { first: 1, last: rng.between(1, 500) }])
      }
    }
  }

  places
}

// Far more than max_steps should allow, even on a slow machine.
const longest_query = 20s

data TooSlow { query: Text, seconds: Int }

// Prints how long the query takes, and fails if that's over the limit. It's none if it's refused.
fn timed(
  places: Hierarchy,
  query: Str,
  options: Options = Options {},
  limit: Duration = longest_query,
) -> Answer? {
  start = Clock.monotonic()
  answer = some(places.resolve(query, options)) catch TooMuchWork(_) { none }
  time = Clock.monotonic() - start

  outcome = answer.map(each => "{each.words.size} words, {each.best.size} best") else "refused"
  Console.print("{time.ms()} ms, {outcome}: {query.first_bytes(50)}")
  if time > limit {
    fail TooSlow { query: query.first_bytes(50), seconds: time.seconds() }
  }

  answer
}

data WrongAnswer { query: Text, found: Text }

fn answered(places: Hierarchy, query: Str, options: Options = Options {}) -> Answer {
  timed(places, query, options)
    else fail WrongAnswer { query: query.first_bytes(50), found: "a refusal" }
}

fn check(places: Hierarchy, query: Str, confident: Str, best_count: Int) {
  answer = answered(places, query)
  found = answer.confident.map(id => places.full_name(id)) else "none"
  if found != confident or answer.best.size != best_count { fail WrongAnswer { query, found } }
}

fn check_refused(places: Hierarchy, query: Str, limit: Duration = longest_query) {
  if timed(places, query, limit: limit) is not none {
    fail WrongAnswer { query: query.first_bytes(50), found: "an answer" }
  }
}

// Checks a question that has too many choices, and how many places its other choice is left with.
fn check_other_choice(places: Hierarchy, query: Str, max_choices: Size, level: Size, left: Size) {
  answer = answered(places, query, Options { max_choices })
  question = answer.question else fail WrongAnswer { query, found: "no question" }
  others = question.choices.filter(choice => choice.is_other).sum(choice => choice.places.size)
  found = (question.choices.size, question.level, others)
  if found != (max_choices, level, left) { fail WrongAnswer { query, found: "{found}" } }
  if places.question(answer.best, max_choices) != question {
    fail WrongAnswer { query, found: "another question about the same places" }
  }
}

fn check_wide_tree() {
  start = Clock.monotonic()
  places = country()
  Console.print("{(Clock.monotonic() - start).ms()} ms to add the places")

  city = "Utopia > Illinois > Springfield"
  check(places, "sprngfield ilinois", city, 1)
  check(places, "42 main st springfield illinois", "{city} > Main Street", 1)
  _ = places.resolve("42 main street springfield illinois", Options { max_steps: 5_000_000 })
  check(places, "main street", "Utopia", 10_000)
  check(places, "1", "Utopia", 1_000_000)
  check(places, "42 main street springfield illinois ".repeat(40), "{city} > Main Street", 1)

  check(places, "1 please", "Utopia", 1_000_000)
  check(places, "zzz avenue springfield illinois", city, 21)
  check(places, "42 main street springfield illinois utopia please", "{city} > Main Street", 1)

  // Part of a name starts a search for rivals, though no word is left over.
  check(places, "42 main springfield illinois", "{city} > Main Street", 1)
  check(places, "main spr", "Utopia", 50)

  // With a word left over, the tree is ranked again for a shortened town, and for a state in full.
  check(places, "zzz avenue spr illin", city, 21)
  check(places, "zzz avenue spr illinois", "Utopia > Illinois", 21)

  // Three of the 50 states are shown.
  check_other_choice(places, "42 main street", max_choices: 4, level: 1, left: 9400)
  check_other_choice(places, "1", max_choices: 4, level: 1, left: 940_000)

  var rng = random.new(2)
  _ = answered(places, List.filled_by(50, _ => made_up_name(edit rng)).join(" ") + " street 12 400")
  check_refused(places, "street ".repeat(10_000))
  check_refused(places, "1 ".repeat(10_000))
  check_refused(places, List.filled_by(10_000, _ => made_up_name(edit rng)).join(" "))
  check(places, "x".repeat(1_000_000), "none", 0)
}

// It has 500 entries.
fn postal_words() -> Vocabulary {
  Vocabulary.new(
    synonyms: List.filled_by(298, at => ("s{at}", "m{at}")) + [("st", "street"), ("st", "saint")],
    filler: List.filled_by(98, at => "f{at}") + ["in", "please"],
    labels: List.filled_by(98, at => "l{at}") + ["apt", "unit"],
  )
}

// The least of several runs, which a busy machine affects less.
fn best_time(places: Hierarchy, query: Str) -> Duration {
  var best = longest_query
  for _ in 0..7 {
    start = Clock.monotonic()
    _ = places.resolve(query)
    best = min(best, Clock.monotonic() - start)
  }

  Console.print("{best.ms()} ms at best: {query}")
  best
}

fn check_vocabulary() {
  places = country(postal_words())
  street = "Utopia > Illinois > Springfield > Main Street"
  query = "apt 5, 42 main st in springfield illinois please"
  check(places, query, street, 1)
  _ = places.resolve(query, Options { max_steps: 5_000_000 })

  time = best_time(places, query)
  if time > best_time(places, "42 main street springfield illinois") * 3 {
    fail TooSlow { query, seconds: time.seconds() }
  }

  check(places, "{query} zzz", street, 1)
  check(places, "42 main st spr illinois", street, 1)
  check(places, "{query} ".repeat(40), street, 1)
  check(places, "in ".repeat(1_000_000) + query, street, 1)
  check(places, "apt 5 ".repeat(10_000) + query, street, 1)
  check_refused(places, "st ".repeat(10_000))
}

// A label is a word of every name.
fn check_labels_in_names() {
  var places = Hierarchy.new(postal_words())
  depot = places.add("Depot")
  for at in 0..300_000 { _ = places.add("Unit 4 r{at}", depot) }

  check(places, "depot unit 5", "Depot", 1)
  check(places, "depot unit 4", "Depot", 1)
  check(places, "unit 4 r77", "Depot > Unit 4 r77", 1)
  check_refused(places, "unit 4 ".repeat(10_000))
}

// Every aisle but the one that's named has bins, so half a million of them tie.
fn check_borrowed_name() {
  var places = Hierarchy.new()
  depot = places.add("Depot")
  stores = places.add("Stores", depot)
  for at in 100..500_100 {
    _ = places.add("Bins", places.add("Aisle {at}", stores), ranges: [Range { first: 1, last: 99 }])
  }

  _ = places.add("Aisle 2", depot)
  check(places, "aisle 2 bins", "Depot", 500_000)
  check(places, "aisle 100 bins 2", "Depot > Stores > Aisle 100 > Bins", 1)
  check(places, "c++c#".repeat(100_000), "none", 0)
}

// Each of a million places is a choice of its own.
fn check_many_choices() {
  var places = Hierarchy.new()
  for at in 0..1_000_000 { _ = places.add("Box b{at}") }

  check_other_choice(places, "box", max_choices: 2, level: 0, left: 999_999)
  check_other_choice(places, "box", max_choices: 999_999, level: 0, left: 2)
}

fn check_deep_tree() {
  var places = Hierarchy.new(), last: Id? = none
  for depth in 0..100_000 { last = places.add("d{depth}", last) }
  answer = answered(places, "d99999 d5 d70000")
  if answer.confident != last {
    fail WrongAnswer { query: "d99999", found: "{answer.best.size} best" }
  }
}

// Every level wants every word, and there are too many sets of levels to compare.
fn check_tangled_tree() {
  var places = Hierarchy.new(), last: Id? = none
  for depth in 0..40 {
    last = places.add(if depth % 4 == 0 { "oak" } else { "oak elm" }, last)
  }

  check_refused(places, "oak ".repeat(25))
}

// Each place has a run of names of its own, so each is scored afresh, with a huge word left over.
fn check_varied_tree() {
  var places = Hierarchy.new()
  var parents: List<Id?> = [places.add("Forest")]
  for _ in 0..17 {
    parents = parents.flat_map(id => [some(places.add("oak", id)), some(places.add("elm", id))])
  }

  check(places, "oak elm {"x".repeat(8_000_000)}", "Forest", 2.pow(18) - 2 - 2 * 17)
}

// Each town's avenue ties and trusts a word of its own, so a million places are ranked for each.
fn check_many_doubts() {
  var places = Hierarchy.new()
  root = places.add("Utopia")
  for at in 0..200 { _ = places.add("Oak Avenue", places.add("t{at}", root)) }
  for _ in 0..1_000_000 { _ = places.add("Unmentioned", root) }

  towns = List.filled_by(200, at => "t{at}")
  check(places, "{towns[..3].join(" ")} avenue", "Utopia", 3)
  check_refused(places, "{towns.join(" ")} avenue")
}

// Each "west" finds its words of the name taken by a "w".
fn check_tangled_name() {
  var places = Hierarchy.new()
  _ = places.add("west ".repeat(60) + "wash ".repeat(60))
  check_refused(places, "w ".repeat(60) + "west ".repeat(60), limit: 10s)
}

fn main() {
  check_wide_tree()
  check_vocabulary()
  check_labels_in_names()
  check_borrowed_name()
  check_many_choices()
  check_deep_tree()
  check_tangled_tree()
  check_tangled_name()
  check_varied_tree()
  check_many_doubts()
}
