// The words that mean something special in a caller's trade.
import ./words { Word }

// It holds the words' keys. `synonyms` has what each typed word may stand for.
pub type Vocabulary {
  synonyms: Map<Text, Set<Text>> = Map(),
  filler: Set<Text> = Set(),
  labels: Set<Text> = Set(),
}

pub type EntryProblem = not_one_word | whole_number | in_two_lists

// `entry` is as the caller wrote it.
pub data VocabularyError { entry: Text, reason: EntryProblem }

VocabularyError is Shown {
  fn text(self) -> Text {
    problem = match @reason {
      :not_one_word => "isn't exactly one word"
      :whole_number => "is a whole number"
      :in_two_lists => "is in two of the lists of synonyms, filler and labels"
    }

    "the vocabulary's entry \"{@entry}\" {problem}"
  }
}

type ListName = synonyms | filler | labels

pub fn Vocabulary.empty() -> Vocabulary { Vocabulary {} }

// A synonym is a typed word and a word of a name that it may stand for, such as ("st", "street").
// Filler, such as "the", is passed over. A label, such as "apt", owns the next word if that has a
// digit or is a single letter.
pub fn Vocabulary.new(
  synonyms: [(Text, Text)] = [],
  filler: [Text] = [],
  labels: [Text] = [],
) -> Vocabulary fails VocabularyError {
  var vocabulary = Vocabulary.empty(), seen = Map<Text, ListName>()
  for (typed, meant) in synonyms {
    typed_key = checked_key(typed, :synonyms, edit seen)
    meant_key = checked_key(meant, :synonyms, edit seen)
    vocabulary.synonyms.get_or_insert(typed_key, Set()).add(meant_key)
  }

  for entry in filler {
    vocabulary.filler.add(checked_key(entry, :filler, edit seen))
  }

  for entry in labels {
    vocabulary.labels.add(checked_key(entry, :labels, edit seen))
  }

  vocabulary
}

// Returns the keys of the words that a typed one may stand for, or none if it has no synonyms.
internal fn Vocabulary.synonyms_of(self, key: Str) -> read Set<Text>? { @synonyms.get(key) }

internal fn Vocabulary.is_label(self, word: Word) -> Bool { @labels.has(word.key) }

internal fn Vocabulary.is_filler(self, word: Word) -> Bool { @filler.has(word.key) }

// Returns the key of an entry that may go in `list`. `seen` has the list that each key is in.
fn checked_key(entry: Str, list: ListName, edit seen: Map<Text, ListName>) -> Text {
  [word] = words.split(entry) else fail VocabularyError { entry, reason: :not_one_word }
  if word.is_number() { fail VocabularyError { entry, reason: :whole_number } }
  if seen.get_or_insert(word.key, list) != list {
    fail VocabularyError { entry, reason: :in_two_lists }
  }

  word.key
}
