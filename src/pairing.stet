// Gives each word of a span a different word of one name, for the most points.
import ./budget { Budget }
import ./scores
import ./span { Pairing }

// Trying a pairing makes a new list, which costs far more than a comparison.
const steps_per_try = 20

// `chosen` has a pairing for each word of a span so far, and no other set of them is closer.
pub type Assignment { pub readonly chosen: List<Pairing>, is_taken: List<Bool> }

pub fn Assignment.new(name_size: Size) -> Assignment {
  Assignment { chosen: [], is_taken: List.filled(name_size, false) }
}

// Adds the span's next word, or returns false if there's no way to fit it in. `by_word` has the
// pairings for each word from the span's first on, the closest first and then in the name's order.
pub fn Assignment.add_word(edit self, by_word: [[Pairing]], edit budget: Budget) -> Bool {
  own = by_word[@chosen.size]
  if own.first_where(each => not @is_taken[each.offset]) is some(free)
      and scores.for_likeness(free.likeness) == scores.for_likeness(own[0].likeness) {
    @chosen.push(free)
    @is_taken[free.offset] = true
    return true
  }

  // An earlier word is in the way, as "w" is if it has taken Washington in "w washington ave".
  @chosen = rearranged(@chosen, by_word, edit budget) else return false
  for each in @chosen { @is_taken[each.offset] = true }
  true
}

// Returns the best pairings for one more word than `chosen` has. That word may displace another,
// which may displace a third, until one of them takes a word of the name that was free.
fn rearranged(chosen: [Pairing], by_word: [[Pairing]], edit budget: Budget) -> List<Pairing>? {
  var best: List<Pairing>? = none

  // For each word that can be displaced, this has the best pairings of all the others.
  var best_without = Map<Size, List<Pairing>>(), displaced = Deque<Size>()
  best_without[chosen.size] = copy chosen
  displaced.push_back(chosen.size)
  while displaced.pop_front() is some(word) {
    budget.spend(by_word[word].size * (chosen.size + steps_per_try))
    for pairing in by_word[word] {
      var next = copy best_without[word]
      next.insert(word, pairing)
      holder = next.find_where(each => each.offset == pairing.offset and each != pairing) else {
        if best is not some(known) or is_better(next, known) { best = next }
        continue
      }

      _ = next.remove(holder)
      if best_without.get(holder) is not some(known) or is_better(next, known) {
        best_without[holder] = next
        displaced.push_back(holder)
      }
    }
  }

  best
}

// At equal points, the earlier words of the span get the earlier words of the name.
fn is_better(a: [Pairing], b: [Pairing]) -> Bool {
  (-points_of(a), a.map(each => each.offset)) < (-points_of(b), b.map(each => each.offset))
}

fn points_of(pairings: [Pairing]) -> Int {
  pairings.sum(each => scores.for_likeness(each.likeness))
}
