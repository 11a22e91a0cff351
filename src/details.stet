// Finds the labels in a query and the values that they own, as in "apt 5".
import ./budget { Budget }
import ./names { Index }
import ./vocabulary { Vocabulary }
import ./words { Word }

// Both words are as they were typed.
pub data Detail { label: Text, value: Text }

// `words` has the words of `details` marked, and no number for any label's value.
pub data Marked { words: List<Word>, details: List<Detail> }

// Finds the details in a query that has no filler.
pub fn mark(query: [Word], index: Index, edit budget: Budget) -> Marked {
  values = value_positions(query, index.vocabulary)
  budget.spend(values.size)
  in_names = index.inside_names(query, values, edit budget)

  var marked = copy query, details = List<Detail>()
  for at in values {
    marked[at].number = none
    if in_names.has(at) { continue }

    marked[at - 1].is_in_detail = true
    marked[at].is_in_detail = true
    details.push(Detail { label: query[at - 1].text, value: query[at].text })
  }

  Marked { words: marked, details }
}

// Returns where the words are that a label owns. One of those can't be a label too.
fn value_positions(query: [Word], vocabulary: Vocabulary) -> List<Size> {
  var values = List<Size>()
  for at in 1..query.size {
    if vocabulary.is_label(query[at - 1]) and values.last() != at - 1 and can_be_value(query[at]) {
      values.push(at)
    }
  }

  values
}

fn can_be_value(word: Word) -> Bool { word.has_digit() or word.is_single_letter() }
