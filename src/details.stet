// Finds the labels in a query and the values that they own, as in "apt 5".
import ./budget { Budget }
import ./exact
import ./names { Index }
import ./vocabulary { Vocabulary }
import ./words { Word }

// Both words are as they were typed.
pub data Detail { label: Text, value: Text }

// `words` has the words of `details` marked, and no number for any label's value.
pub data Marked { words: List<Word>, details: List<Detail> }

// Finds the details in a query that has no filler.
pub fn mark(query: [Word], index: Index, edit budget: Budget) -> Marked {
  proved require every word in query { not word.is_in_detail }
  claim if succeeds { result.words.size == query.size }
  claim if succeeds { sets_values_aside(result.words, query, index.vocabulary) }
  claim if succeeds { are_marked(result.details, result.words) }

  values = value_positions(query, index.vocabulary)
  budget.spend(values.size)
  in_names = exact.inside_names(index, query, values, edit budget)

  var marked = List<Word>(), details = List<Detail>()
  for count, at in values {
    invariant marked.size == if count == 0 { 0 } else { values[count - 1] + 1 }
    invariant sets_values_aside(marked, query, index.vocabulary) and are_marked(details, marked)

    is_in_detail = not in_names.has(at)
    marked.extend(query[marked.size..at - 1])
    prove sets_values_aside(marked, query, index.vocabulary) and are_marked(details, marked)
    marked.push(Word { ..query[at - 1], number: none, is_in_detail })
    marked.push(Word { ..query[at], number: none, is_in_detail })
    if is_in_detail {
      details.push(Detail { label: query[at - 1].text, value: query[at].text })
    }
  }

  marked.extend(query[marked.size..])
  Marked { words: marked, details }
}

// Returns where the words are that a label owns. One of those can't be a label too.
fn value_positions(query: [Word], vocabulary: Vocabulary) -> List<Size> {
  claim every at: Size { result.has(at) == is_value(query, at, vocabulary) }
  claim every i, at in result {
    every j in 0..i { result[j] + 1 < at }
  }

  var values = List<Size>()
  for at in 1..query.size {
    invariant every i: Size { values.has(i) == (i < at and is_value(query, i, vocabulary)) }

    prove (values.last() == at - 1) == values.has(at - 1)
    if vocabulary.is_label(query[at - 1]) and values.last() != at - 1 and can_be_value(query[at]) {
      values.push(at)
    }
  }

  values
}

fn can_be_value(word: Word) -> Bool { word.has_digit() or word.is_single_letter() }

// Whether a label owns the word at `at`, reading from the left.
pub spec fn is_value(query: [Word], at: Int, vocabulary: Vocabulary) -> Bool {
  0 < at < query.size
    and vocabulary.is_label(query[at - 1])
    and (query[at].has_digit() or query[at].is_single_letter())
    and not is_value(query, at - 1, vocabulary)
}

// Whether `marked` has the first words of `query`, changed only where a label owns a value. Those
// two have no number, and may be in a detail.
pub spec fn sets_values_aside(marked: [Word], query: [Word], vocabulary: Vocabulary) -> Bool {
  marked.size <= query.size and every at, word in marked {
    if is_value(query, at, vocabulary) or is_value(query, at + 1, vocabulary) {
      word.text == query[at].text and word.key == query[at].key and word.number is none
    } else {
      word == query[at]
    }
  }
}

// Whether `details` has exactly the words that are marked, in order.
pub spec fn are_marked(details: [Detail], marked: [Word]) -> Bool {
  details.flat_map(each => [each.label, each.value])
    == marked.filter(word => word.is_in_detail).map(word => word.text)
}
