fn compare(typed: Str, known: Str) -> Likeness? { likeness(Spelling(typed), Spelling(known)) }

test "each kind of likeness" {
  expect compare("springfield", "springfield") == :same
  expect compare("spr", "springfield") == :prefix
  expect compare(each("sprngfield", "springfeild", "springfields", "zpringfield"), "springfield")
    == :one_typo
  expect compare("sprngfeild", "springfield") == :two_typos
  expect compare(each("b", "bo", "blvd"), "boulevard") == :abbreviation
  expect compare(each("", "lvd", "bdv", "avenue"), "boulevard") is none
}

test "a short word has less room for typos" {
  expect compare("elk", "elm") is none
  expect compare("man", "main") == :one_typo
  expect compare("chikako", "chicago") is none
  expect compare("purtlend", "portland") == :two_typos
}

test "a word with a digit has to be exact" {
  expect compare("1234", each("1235", "12345", "1243", "123")) is none
  expect compare("142nd", "143nd") is none and compare("bay", "bay1") is none
  expect compare("142nd", "142nd") == :same
}

// The textbook table of edit distances, with swaps.
fn distance(a: [Char], b: [Char]) -> Int {
  var cost = List.filled_by(a.size + 1, i => List.filled_by(b.size + 1, j => i + j))
  for i in 1..=a.size {
    for j in 1..=b.size {
      change = if a[i - 1] == b[j - 1] { 0 } else { 1 }
      cost[i][j] = min(min(cost[i - 1][j], cost[i][j - 1]) + 1, cost[i - 1][j - 1] + change)
      if i > 1 and j > 1 and a[i - 1] == b[j - 2] and a[i - 2] == b[j - 1] {
        cost[i][j] = min(cost[i][j], cost[i - 2][j - 2] + 1)
      }
    }
  }

  cost[a.size][b.size]
}

test "typos are counted as the textbook does, for all short words of three letters" {
  var all: List<Text> = [""]
  for at in 0..40 {
    for letter in ["a", "b", "c"] { all.push(all[at] + letter) }
  }

  spellings = all.map(word => word.char_list())
  for a in spellings {
    for b in spellings {
      typos = distance(a, b)
      for limit in 0..=2 { expect is_within_typos(a, b, limit) == (typos <= limit) }
    }
  }
}
