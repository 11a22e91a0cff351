// What a vocabulary does to a query, worked out in the plainest way, for lowercase ASCII words.

pub data Glossary {
  synonyms: List<(Text, Text)> = [],
  filler: List<Text> = [],
  labels: List<Text> = [],
}

// Stands in for a word that's set aside, as those of a detail are. It resembles no name.
pub const blank = "qqq"

// `words` has no filler, and blanks for details. `values` says which of them a label owns.
pub data Reading { words: List<Text>, values: List<Int>, details: List<(Text, Text)> }

pub fn Glossary.without_filler(self, words: [Text]) -> List<Text> {
  words.filter(word => not @filler.has(word))
}

pub fn Glossary.is_same(self, typed: Str, known: Str) -> Bool {
  typed == known or @synonyms.any(pair => pair.0 == typed and pair.1 == known)
}

// Whether `run` is the name word for word.
pub fn Glossary.is_exactly(self, run: [Text], name: [Text]) -> Bool {
  known = @without_filler(name)
  run.size == known.size
    and not List.filled_by(run.size, at => @is_same(run[at], known[at])).has(false)
}

pub fn Glossary.reading_of(self, typed: [Text], names: [List<Text>]) -> Reading {
  words = @without_filler(typed)
  var reading = Reading { words, values: [], details: [] }, at = 0
  while words.get(at + 1) is some(next) {
    if not @labels.has(words[at]) or (next.size > 1 and not next.bytes.any(c => c.is_digit())) {
      at += 1
      continue
    }

    reading.values.push(at + 1)
    if not @is_pair_in_name(words, at, names) {
      reading.details.push((words[at], next))
      reading.words[at] = blank
      reading.words[at + 1] = blank
    }

    at += 2
  }

  reading
}

fn Glossary.is_pair_in_name(self, words: [Text], at: Int, names: [List<Text>]) -> Bool {
  for start in 0..=at {
    for end in at + 2..=words.size {
      if names.any(name => @is_exactly(words[start..end], name)) { return true }
    }
  }

  false
}
