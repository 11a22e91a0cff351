// README.md's table of scores, worked out in the plainest way, for ASCII words with spaces between
// them. It shares no code and no constants with the package.
import ./plain_words { Glossary }

pub data Fit { points: Int, covers_name: Bool, is_whole_name: Bool }

const abbreviation_points = 40

// The best that `typed` does with any of a place's names. At equal points, a whole name is best,
// and then one that's covered.
pub fn best_fit(typed: [Text], names: [Text], glossary: Glossary = Glossary {}) -> Fit? {
  all = names.flat_map(name => fits(typed, name, glossary))
  all.max_by(fit => (fit.points, fit.is_whole_name, fit.covers_name))
}

// Returns each way that all of `typed` can stand for `name`.
fn fits(typed: [Text], name: Str, glossary: Glossary) -> List<Fit> {
  spelled = words_of(name)
  known = glossary.without_filler(spelled)
  if known.is_empty() { return [] }

  respaced = with_other_gaps(typed, known) else with_other_gaps(typed, spelled)
  [word_by_word(typed, known, glossary), respaced].filter_map(fit => fit)
}

pub fn words_of(name: Str) -> List<Text> {
  lower = name.lower_ascii()
  lower.words().filter(word => word[0].is_letter() or word[0].is_digit()).map(word => copy word)
}

// Closes every gap, except one between two digits.
pub fn without_gaps(words: [Text]) -> Text {
  var text = ""
  for word in words {
    if has_digit(text.last_bytes(1)) and word[0].is_digit() { text.add(" ") }
    text.add(word)
  }

  text
}

fn word_by_word(typed: [Text], known: [Text], glossary: Glossary) -> Fit? {
  way = try ways_to_pair(typed, known, glossary).max_by(each => each.sum(pair => pair.points))
  if way.all(pair => pair.points == abbreviation_points) { return none }

  var points = way.sum(pair => pair.points)
  for at in 1..way.size {
    if way[at - 1].offset + 1 == way[at].offset { points += 5 }
  }

  if typed is [word] and word.size <= 2 and not has_digit(word) and known.size > 1 { points = 40 }
  if typed.size < known.size {
    return Fit { points: points - 10, covers_name: false, is_whole_name: false }
  }

  closeness = List.filled_by(way.size, at => is_close(glossary, typed[at], known[way[at].offset]))
  Fit { points, covers_name: true, is_whole_name: closeness.has(true) }
}

// Whether a word that resembles `known` is that word, a synonym for it or within the typos allowed.
fn is_close(glossary: Glossary, typed: Str, known: Str) -> Bool {
  if glossary.is_same(typed, known) { return true }

  size = max(typed.size, known.size)
  typos = distance(typed, known)
  (typos == 1 and size >= 4) or (typos == 2 and size >= 8)
}

data Pair { offset: Int, points: Int }

// Returns every way to give each typed word a known one of its own, those with the earliest first.
fn ways_to_pair(typed: [Text], known: [Text], glossary: Glossary) -> List<List<Pair>> {
  var ways: List<List<Pair>> = [[]]
  for word in typed {
    offers = List.filled_by(known.size, at => {
      Pair { offset: at, points: points_with(glossary, word, known[at]) }
    })

    ways = ways.flat_map(way => {
      free =
        offers.filter(offer => offer.points > 0 and way.all(pair => pair.offset != offer.offset))
      free.map(offer => way + [offer])
    })
  }

  ways
}

fn with_other_gaps(typed: [Text], known: [Text]) -> Fit? {
  if typed == known or without_gaps(typed) != without_gaps(known) { return none }
  points = typed.sum(word => word_points(word, word)) - 15
  Fit { points, covers_name: true, is_whole_name: true }
}

fn points_with(glossary: Glossary, typed: Str, known: Str) -> Int {
  if glossary.synonyms.all(pair => pair.0 != typed) { return word_points(typed, known) }
  if glossary.is_same(typed, known) { 100 } else { 0 }
}

// Returns 0 if the words aren't alike.
pub fn word_points(typed: Str, known: Str) -> Int {
  if typed == known {
    return if typed.to_int() is none { 100 } else { 30 }
  }

  if has_digit(typed) or has_digit(known) { return 0 }
  if typed.size >= 3 and known.starts_with(typed) { return 70 }

  size = max(typed.size, known.size)
  typos = distance(typed, known)
  if typos == 1 and size >= 4 { return 70 }
  if typos == 2 and size >= 8 { return 50 }

  // The distance is the difference in size only if dropping letters is enough.
  is_shortened = typed[0] == known[0] and typos == known.size - typed.size
  if is_shortened and is_skeleton(typed) { abbreviation_points } else { 0 }
}

// Whether only the word's first and last letters may be vowels.
pub fn is_skeleton(word: Str) -> Bool {
  word.size <= 2 or "aeiou".bytes.all(vowel => not word[1..word.size - 1].has(vowel))
}

fn has_digit(word: Str) -> Bool { word.bytes.any(byte => byte.is_digit()) }

// The textbook table of edit distances, with swaps.
pub fn distance(a: Str, b: Str) -> Int {
  var cost = List.filled_by(a.size + 1, i => List.filled_by(b.size + 1, j => i + j))
  for i in 1..=a.size {
    for j in 1..=b.size {
      change = if a[i - 1] == b[j - 1] { 0 } else { 1 }
      cost[i][j] = min(min(cost[i - 1][j], cost[i][j - 1]) + 1, cost[i - 1][j - 1] + change)
      if i > 1 and j > 1 and a[i - 1] == b[j - 2] and a[i - 2] == b[j - 1] {
        cost[i][j] = min(cost[i][j], cost[i - 2][j - 2] + 1)
      }
    }
  }

  cost[a.size][b.size]
}
