// Takes the filler out of a query or a name.
import ./vocabulary { Vocabulary }
import ./words { Word }

// `positions` has where each of the `kept` words was, and `ignored` has the others as written.
pub data Sifted { kept: List<Word>, positions: List<Size>, ignored: List<Text> }

pub fn sift(take all: List<Word>, vocabulary: Vocabulary) -> Sifted {
  claim result.kept == without_filler(old all, vocabulary)
  claim result.ignored == filler_in(old all, vocabulary)
  claim are_found_at(result.kept, result.positions, old all)

  var kept = List<Word>(), positions = List<Size>(), ignored = List<Text>()
  for at, word in take all {
    invariant are_found_at(kept, positions, (old all)[..at])

    if vocabulary.is_filler(word) {
      ignored.push(word.text)
    } else {
      kept.push(word)
      positions.push(at)
    }
  }

  Sifted { kept, positions, ignored }
}

pub spec fn without_filler(all: [Word], vocabulary: Vocabulary) -> [Word] {
  all.filter(word => not vocabulary.is_filler(word))
}

pub spec fn filler_in(all: [Word], vocabulary: Vocabulary) -> [Text] {
  all.filter(word => vocabulary.is_filler(word)).map(word => word.text)
}

// Whether `positions` rises, and has where each of `kept` is in `all`.
pub spec fn are_found_at(kept: [Word], positions: [Size], all: [Word]) -> Bool {
  positions.size == kept.size and every i, at in positions {
    all.get(at) == kept[i] and every j in 0..i { positions[j] < at }
  }
}
