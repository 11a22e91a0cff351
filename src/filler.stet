// Takes the filler out of a query or a name.
import ./vocabulary { Vocabulary }
import ./words { Word }

// `positions` has where each of the `kept` words was, and `ignored` has the others as written.
pub data Sifted { kept: List<Word>, positions: List<Size>, ignored: List<Text> }

pub fn sift(take all: List<Word>, vocabulary: Vocabulary) -> Sifted {
  var kept = List<Word>(), positions = List<Size>(), ignored = List<Text>()
  for at, word in take all {
    if vocabulary.is_filler(word) {
      ignored.push(word.text)
    } else {
      kept.push(word)
      positions.push(at)
    }
  }

  Sifted { kept, positions, ignored }
}
