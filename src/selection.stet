// Shares a query's words among the parts of one path, for the most points.
//
// A slot is one part, such as a place's name, and lists the spans that could fill it. Taking each
// slot's best span won't do, since two slots may want the same word. The problem is NP-hard, so
// this is a branch-and-bound search with a limit on its work.
import ./budget { Budget }
import ./names { Span }

pub data Pick { slot: Size, span: Span }

// Upper bounds on what's still to be won. `from_slot[i]` is the total of the best spans of slot i
// and those after it. `per_word` is the most that each word earns in any span, rounded up.
type Ceilings { from_slot: List<Int>, per_word: Map<Size, Int> }

type Best { picks: List<Pick> = [], points: Int = 0 }

// Returns the picks with the most points, in the order of their slots, among those that fill at
// least one of the first `leading` slots. It's empty if none of those has a span. The search is
// fastest if each slot lists its best spans first.
pub fn best_picks(slots: [List<Span>], leading: Size, edit budget: Budget) -> List<Pick> {
  require leading <= slots.size
  claim if succeeds { is_selection(slots, result) }

  budget.spend(slots.sum(spans => spans.sum(span => span.end - span.start)))
  ceilings = ceilings_of(slots)
  var best = Best {}
  search(slots, ceilings, [], 0, leading, edit best, edit budget)
  best.picks
}

fn ceilings_of(slots: [List<Span>]) -> Ceilings {
  var from_slot = List.filled(slots.size + 1, 0), per_word = Map<Size, Int>()
  for slot, spans in reverse slots {
    from_slot[slot] = from_slot[slot + 1] + (spans.max_by(span => span.points)?.points else 0)
    for span in spans {
      share = span.points.ceil_div(span.end - span.start)
      for word in span.start..span.end { per_word[word] = max(per_word.get(word) else 0, share) }
    }
  }

  Ceilings { from_slot, per_word }
}

// Tries each way to go on from `picks` whose next pick is in the slots `first..end`.
fn search(
  slots: [List<Span>],
  ceilings: Ceilings,
  picks: [Pick],
  first: Size,
  end: Size,
  edit best: Best,
  edit budget: Budget,
) {
  proved require end <= slots.size and every pick in picks { pick.slot < first }
  proved require is_selection(slots, picks) and is_selection(slots, best.picks)
  claim is_selection(slots, best.picks)
  decreases slots.size - first

  points = picks.sum(pick => pick.span.points)
  if points > best.points { best = Best { picks, points } }

  budget.spend(ceilings.per_word.size)
  word_ceiling = free_word_points(ceilings, picks)
  for slot in first..end {
    for span in slots[slot] {
      if points + min(word_ceiling, ceilings.from_slot[slot]) <= best.points { return }

      budget.spend(picks.size + 1)
      if picks.any(pick => pick.span.start < span.end and span.start < pick.span.end) { continue }

      // allow(deep-input): Going n deep spends at least n * n / 2 steps of the budget.
      search(
        slots,
        ceilings,
        picks + [Pick { slot, span }],
        slot + 1,
        slots.size,
        edit best,
        edit budget,
      )
    }
  }
}

fn free_word_points(ceilings: Ceilings, picks: [Pick]) -> Int {
  var points = 0
  for _, share in ceilings.per_word { points += share }
  for pick in picks {
    for word in pick.span.start..pick.span.end { points -= ceilings.per_word[word] }
  }

  points
}

// Whether each pick is one of its slot's spans, and no two have a slot or a word in common.
pub spec fn is_selection(slots: [List<Span>], picks: [Pick]) -> Bool {
  (every pick in picks { pick.slot < slots.size and slots[pick.slot].has(pick.span) })
    and every i in 0..picks.size {
      every j in 0..i {
        picks[j].slot < picks[i].slot
          and (picks[j].span.end <= picks[i].span.start or picks[i].span.end <= picks[j].span.start)
      }
    }
}
