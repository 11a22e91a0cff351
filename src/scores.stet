// What a span earns. This is all of README.md's table of points, in the same order.
import ./span { Firmness, Pairing }
import ./spelling { Likeness }
import ./words { Word }

table points_of(likeness: Likeness) -> Int {
  :same                                      => 100
  :long_prefix or :short_prefix or :one_typo => 70
  :two_typos                                 => 50
  :abbreviation or :bare_letter              => 40
}

// The "st" of "main st" has to earn less as a part of St. Louis than it does beside Main Street.
const lone_short_word = 40

// A number says less than a word does, since many places share it.
const number_in_name = 30

// Less than a typo costs, so that "150 maple street" isn't sent to a Marple Street that has a 150.
pub const number_in_range = 20

const neighbor_bonus = 5
const partial_name_penalty = 10
const other_gaps_penalty = 15

// Pairing a span's words asks this in its inner loop, where a list is faster than the table.
pub fn for_likeness(likeness: Likeness) -> Int { points_by_likeness[Int(likeness)] }

const points_by_likeness: List<Int> = Likeness.all.map(points_of)

// `pairings` has one for each of a span's words, in order.
pub fn for_span(pairings: [Pairing], firmness: Firmness, query: [Word]) -> Int {
  var points = 0
  for at, each in pairings {
    points += for_word(query[each.position], each.likeness)
    if at > 0 and pairings[at - 1].offset + 1 == each.offset { points += neighbor_bonus }
  }

  if firmness != :partial { return points }

  is_weak = pairings is [only] and spelling.looks_abbreviated(query[only.position].key)
  (if is_weak { lone_short_word } else { points }) - partial_name_penalty
}

pub fn for_other_gaps(typed: [Word]) -> Int {
  typed.sum(word => for_word(word, :same)) - other_gaps_penalty
}

fn for_word(word: Word, likeness: Likeness) -> Int {
  if word.is_number() { number_in_name } else { for_likeness(likeness) }
}
