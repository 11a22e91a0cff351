// Random trees and queries. They're small and have few words, so that names repeat and compete for
// the same part of the query.
import locate { Hierarchy, Id, Parity, Range, Vocabulary }
import random
import ./plain_scores
import ./plain_words { Glossary }

// A simple world has the most ties. In a loose one, the words of different names resemble each
// other, and the query has every kind of slip. Only a trade's world has a vocabulary. A hasty
// query has mostly short prefixes, each of which fits several names.
pub type Wording = simple | loose | trade | hasty

const simple_name_words: List<Text> = ["oak", "elm", "fir", "3"]
const simple_query_words: List<Text> = ["oak", "elm", "fir", "oaks", "elms", "2", "3", "6", "zzz"]
const loose_names: List<Text> = ["Oak Land", "Oakland", "OAKLAND", "3 3", "33", "?", "!"]

const loose_name_words: List<Text> = [
  "oak", "land", "lane", "la", "oakland", "port", "portland", "3",
]

const trade_names: List<Text> = ["Unit 3", "Unit Bay Street", "The Oak", "Saint Street", "Row"]
const trade_asides: List<Text> = ["unit 3", "unit b", "row 2", "unit a 3", "2", "3"]

const trade_name_words: List<Text> = [
  "oak", "st", "street", "saint", "stream", "bay", "b", "unit", "a", "3", "the", "of",
]

// Some pairs would chain or look like slips, and "a" and "b" can be values too.
const trade_words = Glossary {
  synonyms: [("st", "street"), ("st", "saint"), ("saint", "st"), ("street", "oak"), ("b", "bay")],
  filler: ["the", "of"],
  labels: ["unit", "row", "a"],
}

const hasty_names: List<Text> = [
  "Portland", "Portugal", "Oakland", "Oakville", "Oakland Portugal", "Elm Street", "Fir Street",
]

const hasty_query_words: List<Text> = ["port", "oak", "portl", "oakland", "street", "3", "zzz"]

// `path` has the positions of the place's ancestors and its own, from the root down.
pub data Node { path: List<Int>, level: Size, names: List<Text>, ranges: List<Range> }

// `typed` is what to ask. `query`, `values` and `details` are the plain reading of it.
pub data World {
  nodes: List<Node>,
  ids: List<Id>,
  places: Hierarchy,
  glossary: Glossary,
  typed: List<Text>,
  query: List<Text>,
  values: List<Int>,
  details: List<(Text, Text)>,
}

pub fn random_world(seed: u32, wording: Wording) -> World {
  var rng = random.new(seed), nodes = List<Node>(), ids = List<Id>()
  glossary = if wording == :trade { random_glossary(edit rng) } else { Glossary {} }
  var places = Hierarchy.new(Vocabulary.new(glossary.synonyms, glossary.filler, glossary.labels))
  for at in 0..rng.between(1, 12) {
    open = List.filled_by(at, i => i).filter(i => nodes[i].ranges.is_empty())
    parent = if rng.chance(0.1) { none } else { rng.choice(open) }
    level = (parent.map(i => nodes[i].level + 1) else 0) + if rng.chance(0.2) { 1 } else { 0 }
    names = List.filled_by(rng.between(1, 2), _ => random_name(edit rng, wording))
    ranges = List.filled_by(max(rng.between(-2, 2), 0), _ => {
      first = rng.below(5)
      Range { first, last: first + rng.below(4), parity: Parity.all[rng.below(3)] }
    })

    ids.push(places.add(names[0], parent.map(i => ids[i]), names[1..], ranges, level))
    above: List<Int> = if parent is some(i) { nodes[i].path } else { [] }
    nodes.push(Node { path: above + [at], level, names, ranges })
  }

  all_names = nodes.flat_map(node => node.names)
  typed = match wording {
    :simple => pick_words(edit rng, simple_query_words, 5)
    :loose => loose_query(edit rng, all_names)
    :trade => trade_query(edit rng, all_names)
    :hasty => hasty_query(edit rng)
  }

  reading = glossary.reading_of(typed, all_names.map(name => plain_scores.words_of(name)))
  World {
    nodes,
    ids,
    places,
    glossary,
    typed,
    query: reading.words,
    values: reading.values,
    details: reading.details,
  }
}

fn random_glossary(edit rng: random.Rng) -> Glossary {
  Glossary {
    synonyms: trade_words.synonyms.filter(_ => rng.chance(0.7)),
    filler: trade_words.filler.filter(_ => rng.chance(0.8)),
    labels: trade_words.labels.filter(_ => rng.chance(0.8)),
  }
}

// Each of these resembles some of the others, as a prefix, a typo or an abbreviation.
const alike_words: List<Text> = ["w", "wl", "wal", "wall", "well", "west", "wallace", "waterfall"]

pub fn draw_alike(edit rng: random.Rng, count: Size) -> List<Text> {
  List.filled_by(count, _ => alike_words[rng.below(alike_words.size)])
}

fn pick_words(edit rng: random.Rng, from: [Text], most: Int) -> List<Text> {
  List.filled_by(rng.between(1, most), _ => from[rng.below(from.size)])
}

fn random_name(edit rng: random.Rng, wording: Wording) -> Text {
  if wording == :simple { return pick_words(edit rng, simple_name_words, 2).join(" ") }
  if wording == :hasty { return hasty_names[rng.below(hasty_names.size)] }
  if wording == :trade {
    if rng.chance(0.3) { return trade_names[rng.below(trade_names.size)] }
    return pick_words(edit rng, trade_name_words, 3).join(" ")
  }

  if rng.chance(0.4) { return loose_names[rng.below(loose_names.size)] }
  pick_words(edit rng, loose_name_words, 3).join(" ")
}

// Types some of `names` carelessly, and perhaps a number or a stray word.
fn loose_query(edit rng: random.Rng, names: [Text]) -> List<Text> {
  var query = List<Text>()
  for name in pick_words(edit rng, names + ["2", "6", "zzz"], 3) {
    var words = plain_scores.words_of(name)
    if rng.chance(0.2) { rng.shuffle(edit words) }
    typed = if rng.chance(0.2) {
      words.join("")
    } else {
      words.map(word => with_slip(edit rng, word)).join(" ")
    }

    query.append(plain_scores.words_of(typed))
  }

  query.truncate(5)
  query
}

// Types some of `names` and perhaps a detail, with synonyms, slips and filler.
fn trade_query(edit rng: random.Rng, names: [Text]) -> List<Text> {
  var query = List<Text>()
  for name in pick_words(edit rng, names + trade_asides, 4) {
    words = plain_scores.words_of(name)
    typed = if rng.chance(0.1) {
      words.join("")
    } else {
      words.map(word => in_other_words(edit rng, word)).join(" ")
    }

    query.append(plain_scores.words_of(typed))
  }

  query.truncate(7)
  query
}

fn hasty_query(edit rng: random.Rng) -> List<Text> {
  var query = hasty_query_words.filter(_ => rng.chance(0.6))
  rng.shuffle(edit query)
  query
}

fn in_other_words(edit rng: random.Rng, word: Str) -> Text {
  match rng.below(10) {
    0 => "the {word}"
    1 => with_slip(edit rng, word)
    2..=5 =>
      rng.choice(trade_words.synonyms.filter(pair => pair.1 == word).map(pair => pair.0)) else word
    else => word
  }
}

fn with_slip(edit rng: random.Rng, word: Str) -> Text {
  if word.size < 3 { return word }

  at = rng.between(1, word.size - 1)
  match rng.below(10) {
    0 => ""
    1 => word[..at]
    2 => "{word[..1]}{word[at..at + 1]}"
    3 => "{word[..at]} {word[at..]}"
    4 => with_typo(edit rng, word)
    5 => {
      once = with_typo(edit rng, word)
      with_typo(edit rng, once)
    }
    else => word
  }
}

fn with_typo(edit rng: random.Rng, word: Str) -> Text {
  var letters = copy word.bytes
  at = rng.below(letters.size - 1)
  match rng.below(4) {
    0 => letters.insert(at, 'x')
    1 => _ = letters.remove(at)
    2 => letters[at] = 'x'
    else => letters.swap(at, at + 1)
  }

  letters.utf8_lossy()
}
