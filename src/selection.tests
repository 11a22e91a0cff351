import random
import ./budget { TooMuchWork }

fn span(start: Size, end: Size, points: Int) -> Span { Span { start, end, points } }

fn best_total(slots: [List<Span>], leading: Size, max_steps: Size = 100_000) -> Int {
  var budget = Budget(max_steps)
  best_picks(slots, leading, edit budget).sum(pick => pick.span.points)
}

test "a slot gives up its best span when another needs the word" {
  expect best_total([[span(0, 1, 100), span(1, 2, 70)], [span(0, 1, 100)]], 1) == 170
}

test "a leading slot is filled, even at a cost" {
  slots: List<List<Span>> = [[span(0, 1, 20)], [span(0, 2, 205)]]
  expect best_total(slots, 1) == 20 and best_total(slots, 2) == 205
  expect best_total([[], [span(0, 1, 100)]], 1) == 0
}

test "many slots that all want the same words are settled quickly" {
  slots = List.filled(40, List.filled_by(25, at => span(at, at + 1, 100)))
  expect best_total(slots, 1) == 2500
  expect best_total(slots, 1, max_steps: 1500) fails TooMuchWork { max_steps: 1500 }
}

// Tries every span in every slot. `used` has a bit for each word.
fn plain_best(slots: [List<Span>], used: Int, must_fill: Int?) -> Int? {
  if must_fill == 0 { return none }
  spans = slots.first() else return 0
  var best = plain_best(slots[1..], used, must_fill.map(left => left - 1))
  for each_span in spans {
    bits = (1 << each_span.end) - (1 << each_span.start)
    if (used & bits) == 0 and plain_best(slots[1..], used | bits, none) is some(rest) {
      best = max(best else 0, each_span.points + rest)
    }
  }

  best
}

test "the search finds as many points as trying everything does" (seed: u32) {
  var rng = random.new(seed)
  slots = List.filled_by(rng.between(2, 6), _ => List.filled_by(rng.below(4), _ => {
    start = rng.below(5)
    span(start, start + rng.between(1, 3), rng.between(1, 30))
  }))

  leading = rng.between(1, 2)
  expect best_total(slots, leading) == (plain_best(slots, 0, leading) else 0)
}
