import ./scores
import /tests/plain_scores

fn compare(typed: Str, known: Str) -> Likeness? { likeness(Spelling(typed), Spelling(known)) }

test "each kind of likeness" {
  expect compare("springfield", "springfield") == :same
  expect compare(each("spr", "springfi"), "springfield") == :short_prefix
  expect compare(each("springfie", "springfiel"), "springfield") == :long_prefix
  expect compare(each("sprngfield", "springfeild", "springfields", "zpringfield"), "springfield")
    == :one_typo
  expect compare("sprngfeild", "springfield") == :two_typos
  expect compare(each("b", "bo", "blvd"), "boulevard") == :abbreviation
  expect compare(each("", "lvd", "bdv", "avenue"), "boulevard") is none
}

test "a short word has less room for typos" {
  expect compare("elk", "elm") is none
  expect compare("man", "main") == :one_typo
  expect compare("chikako", "chicago") is none
  expect compare("purtlend", "portland") == :two_typos
}

test "a word with a digit has to be exact" {
  expect compare("1234", each("1235", "12345", "1243", "123")) is none
  expect compare("142nd", "143nd") is none and compare("bay", "bay1") is none
  expect compare("142nd", "142nd") == :same
}

// Returns every word of up to `longest` of the letters, with the empty one first.
fn all_words(letters: [Str], longest: Size) -> List<Text> {
  var all: List<Text> = [""], at = 0
  while all[at].size < longest {
    for letter in letters { all.push(all[at] + letter) }
    at += 1
  }

  all
}

test "typos are counted as the textbook does, for all short words of three letters" {
  all = all_words(["a", "b", "c"], 4)
  for a in all {
    for b in all {
      typos = plain_scores.distance(a, b)
      for limit in 0..=2 {
        expect is_within_typos(a.char_list(), b.char_list(), limit) == (typos <= limit)
      }
    }
  }
}

test "words earn what the table of scores says, on both sides of each limit on size" {
  (before, after) = each(("", ""), ("stone", ""), ("", "stone"))
  all = all_words(["a", "b", "c"], 4)[1..].map(word => "{before}{word}{after}")
  for typed in all {
    for known in all {
      points = compare(typed, known).map(each => scores.for_likeness(each)) else 0
      expect points == plain_scores.word_points(typed, known)
    }
  }
}
