// Small hierarchies that the tests share, and short ways to read their answers.
import locate { Candidate, Hierarchy, Id, Options, Question, Range, Vocabulary }

pub fn atlas() -> Hierarchy {
  var places = Hierarchy.new()
  usa = places.add("USA", aliases: ["United States"])

  illinois = places.add("Illinois", usa, aliases: ["IL"])
  capital = places.add("Springfield", illinois)
  _ = places.add("Main Street", capital, ranges: [Range { first: 1, last: 99 }])
  _ = places.add("Maple Street", capital, ranges: [Range { first: 1, last: 49, parity: :odd }])
  _ = places.add("Marple Street", capital, ranges: [Range { first: 2, last: 50, parity: :even }])
  chicago = places.add("Chicago", illinois)
  _ = places.add("State Street", chicago, ranges: [Range { first: 1, last: 999 }])

  missouri = places.add("Missouri", usa, aliases: ["MO"])
  ozarks = places.add("Springfield", missouri)
  _ = places.add("Main Street", ozarks, ranges: [Range { first: 50, last: 199 }])

  new_york = places.add("New York", usa, aliases: ["NY"])
  _ = places.add("New York", new_york, aliases: ["NYC"])
  _ = places.add("Washington", usa, level: 2)

  canada = places.add("Canada")
  quebec = places.add("Québec", canada)
  _ = places.add("Montréal", quebec)
  ontario = places.add("Ontario", canada)
  _ = places.add("Washington", ontario)
  places
}

// Its two Springfields have different streets.
pub fn midwest() -> Hierarchy {
  var places = Hierarchy.new()
  usa = places.add("USA")

  illinois = places.add("Illinois", usa, aliases: ["IL"])
  capital = places.add("Springfield", illinois)
  _ = places.add("Main Street", capital, ranges: [Range { first: 1, last: 99 }])
  _ = places.add("Elm Street", capital, ranges: [Range { first: 1, last: 99 }])
  chicago = places.add("Chicago", illinois)
  _ = places.add("Wacker Drive", chicago, ranges: [Range { first: 1, last: 99 }])

  missouri = places.add("Missouri", usa, aliases: ["MO"])
  ozarks = places.add("Springfield", missouri)
  _ = places.add("Oak Avenue", ozarks, ranges: [Range { first: 1, last: 199 }])

  _ = places.add("Canada")
  places
}

pub fn postal_words() -> Vocabulary {
  Vocabulary.new(
    synonyms: [
      ("st", "street"),
      ("st", "saint"),
      ("ct", "court"),
      ("ave", "avenue"),
      ("fifth", "5th"),
    ],
    filler: ["in", "of", "the", "no", "please"],
    labels: ["apt", "unit"],
  )
}

// Its names and aliases clash with everyday words, and it has a vocabulary for those.
pub fn postal() -> Hierarchy {
  var places = Hierarchy.new(postal_words())
  usa = places.add("USA")
  ranges = [Range { first: 1, last: 99 }]

  illinois = places.add("Illinois", usa, aliases: ["IL"])
  chicago = places.add("Chicago", illinois)
  streets = [
    "Main Street",
    "Elm Court",
    "5th Avenue",
    "Oak Summit",
    "Avenue of the Americas",
    "Unit 4 Road",
  ]

  for street in streets { _ = places.add(street, chicago, ranges: ranges) }

  indiana = places.add("Indiana", usa, aliases: ["IN"])
  _ = places.add("Saint John", indiana)
  gary = places.add("Gary", indiana)
  _ = places.add("Main Street", gary, ranges: [Range { first: 1, last: 199 }])

  connecticut = places.add("Connecticut", usa, aliases: ["CT"])
  hartford = places.add("Hartford", connecticut)
  _ = places.add("Elm Street", hartford, ranges: ranges)
  places
}

// Returns the candidate whose full name ends with `name`.
pub fn candidate(query: Str, name: Str, places: Hierarchy) -> Candidate {
  places.resolve(query).candidates.first_where(each => label(places, each.place).ends_with(name))
    else panic("it isn't a candidate")
}

pub fn postal_candidate(query: Str, name: Str) -> Candidate { candidate(query, name, postal()) }

// Builds a tree from paths such as "Shop/Aisle 1=A1/Bins*". An = comes before each alias, where a
// place is first mentioned. A star gives a leaf the numbers 1 to 99.
pub fn tree_of(paths: [Text], vocabulary: Vocabulary = Vocabulary.empty()) -> Hierarchy {
  var places = Hierarchy.new(vocabulary), ids = Map<(Id?, Text), Id>()
  for path in paths {
    var parent: Id? = none
    for step in path.split('/') {
      names = step.trim_suffix("*").split('=').map(name => copy name)
      ranges: List<Range> = if step.ends_with("*") { [Range { first: 1, last: 99 }] } else { [] }
      key: (Id?, Text) = (parent, names[0])
      if not ids.has(key) { ids[key] = places.add(names[0], parent, names[1..], ranges) }
      parent = ids[key]
    }
  }

  places
}

// Puts each place inside the one before. Unlike `tree_of`, it takes any text as a name.
pub fn chain(names: [Text]) -> Hierarchy {
  var places = Hierarchy.new(), last: Id? = none
  for name in names { last = places.add(name, last) }
  places
}

pub fn best(query: Str, places: Hierarchy = midwest()) -> List<Text> {
  places.resolve(query).best.map(id => label(places, id))
}

// Each best place, its score and the words that it leaves over.
pub fn all_best(query: Str, places: Hierarchy) -> List<(Text, Int, List<Text>)> {
  answer = places.resolve(query)
  tops = answer.candidates[..answer.best.size]
  expect answer.best == tops.map(top => top.place)
  tops.map(top => (label(places, top.place), top.score, top.unused))
}

pub fn sole_best(query: Str, places: Hierarchy) -> (Text, Int, List<Text>) {
  tops = all_best(query, places)
  expect tops.size == 1
  tops[0]
}

// The confident answer and then the rivals, however few candidates are listed.
pub fn verdict(query: Str, places: Hierarchy = midwest()) -> List<Text> {
  answer = places.resolve(query, Options { max_candidates: 0 })
  listed = places.resolve(query)
  expect listed.confident == answer.confident and listed.rivals == answer.rivals
  [label(places, answer.confident)] + answer.rivals.map(id => label(places, id))
}

// The level, and then each choice's name and the ids of its places.
pub fn show(question: Question?) -> Text {
  Question { level, choices } = question else return "none"
  shown = choices.map(choice => {
    flag = if choice.is_other { "other" } else { "" }
    "{choice.name else ""}{flag}({choice.places.map(id => "{Int(id)}").join(" ")})"
  })

  "{level}: {shown.join(" ")}"
}

// Shows the query's question, however few candidates are listed.
pub fn asked(query: Str, places: Hierarchy, max_choices: Size? = none) -> Text {
  question = places.resolve(query, Options { max_choices }).question
  expect places.resolve(query, Options { max_candidates: 1, max_choices }).question == question
  show(question)
}

// What the query earns for a lone place, which has the numbers 500 to 599.
pub fn score(name: Str, query: Str, synonyms: [(Text, Text)] = []) -> Int? {
  var places = Hierarchy.new(Vocabulary.new(synonyms))
  _ = places.add(name, ranges: [Range { first: 500, last: 599 }])
  places.resolve(query).candidates.first()?.score
}

pub fn label(places: Hierarchy, id: Id?) -> Text { places.full_name(id else return "none", "/") }
