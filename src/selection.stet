// Shares a query's words among the parts of one path, for the most points.
//
// A slot is one part, such as a place's name, and lists the spans that could fill it. Taking each
// slot's best span won't do, since two slots may want the same word. So this sweeps the query from
// left to right, and keeps the best picks so far for each set of filled slots. Those sets can be
// exponential in the number of slots, which is why the work has a limit.
import ./budget { Budget }
import ./names { Span }

// Keeping a pick costs far more than comparing one. Charging for it also limits the memory.
const steps_per_kept_pick = 20

pub data Pick { slot: Size, span: Span }

// Upper bounds on what's still to be won. `per_slot` has each slot's best span, and `from_word[i]`
// is what the words from i on would earn if a slot could be filled many times.
type Ceilings { per_slot: List<Int>, all_slots: Int, from_word: List<Int> }

// The best picks that are known for each set of filled slots.
type Frontier = Map<List<Size>, List<Pick>>

// Returns the picks with the most points, in the order of their slots, among those that fill at
// least one of the first `leading` slots. It's empty if none of those has a span. The search is
// fastest if each slot lists its best spans first.
pub fn best_picks(slots: [List<Span>], leading: Size, edit budget: Budget) -> List<Pick> {
  claim if succeeds { is_selection(slots, result) }

  var best = greedy_picks(slots, edit budget)
  if not is_led(best, leading) { return [] }

  starting_at = picks_by_start(slots)
  ceilings = ceilings_of(slots, starting_at)
  var open: Frontier = Map(), ending_at = List.filled(starting_at.size + 1, Frontier())
  open[[]] = []
  for position, choices in starting_at {
    invariant is_selection(slots, best) and has_only_selections(slots, open)
    invariant every frontier in ending_at { has_only_selections(slots, frontier) }

    for _, picks in replace(edit ending_at[position], Map()) { keep_best(edit open, picks) }
    budget.spend(open.size * (choices.size + 1))
    for _, picks in open {
      if ceilings.most_from(picks, position) <= total(best) { continue }
      for choice in choices {
        longer = with_pick(picks, choice) else continue
        budget.spend(longer.size * steps_per_kept_pick)
        if is_led(longer, leading) and total(longer) > total(best) { best = longer }
        keep_best(edit ending_at[choice.span.end], longer)
      }
    }
  }

  best
}

// Gives each slot in turn its first span that's free. That's usually the best there is, and then
// the ceilings leave the sweep nothing to try.
fn greedy_picks(slots: [List<Span>], edit budget: Budget) -> List<Pick> {
  claim if succeeds { is_selection(slots, result) }

  var picks = List<Pick>()
  for slot, spans in slots {
    invariant is_selection(slots, picks) and every pick in picks { pick.slot < slot }

    budget.spend(spans.size * (picks.size + 1))
    span = spans.first_where(each => is_free(picks, each)) else continue
    picks.push(Pick { slot, span })
  }

  picks
}

// Returns every possible pick, listed under its first word, for all the words up to the last that
// a span covers.
fn picks_by_start(slots: [List<Span>]) -> List<List<Pick>> {
  claim every choices in result {
    every pick in choices { is_offered(slots, pick) }
  }

  var starting_at = List<List<Pick>>()
  for slot, spans in slots {
    for span in spans {
      starting_at.grow_to(span.end, [])
      starting_at[span.start].push(Pick { slot, span })
    }
  }

  starting_at
}

fn ceilings_of(slots: [List<Span>], starting_at: [List<Pick>]) -> Ceilings {
  per_slot = slots.map(spans => spans.max_by(span => span.points)?.points else 0)
  var from_word = List.filled(starting_at.size + 1, 0)
  for position, choices in reverse starting_at {
    from_word[position] = from_word[position + 1]
    for choice in choices {
      from_word[position] =
        max(from_word[position], choice.span.points + from_word[choice.span.end])
    }
  }

  Ceilings { per_slot, all_slots: per_slot.sum(), from_word }
}

// The most that `picks` could come to, with more picks from the word at `position` on.
fn Ceilings.most_from(self, picks: [Pick], position: Size) -> Int {
  free_slots = @all_slots - picks.sum(pick => @per_slot[pick.slot])
  total(picks) + min(free_slots, @from_word[position])
}

fn keep_best(edit frontier: Frontier, picks: [Pick]) {
  filled = picks.map(pick => pick.slot)
  if frontier.get(filled) is some(known) and total(known) >= total(picks) { return }
  frontier[filled] = picks
}

// Returns none if the pick's slot or one of its words is taken.
fn with_pick(picks: [Pick], pick: Pick) -> List<Pick>? {
  if picks.any(each => each.slot == pick.slot) or not is_free(picks, pick.span) { return none }

  var longer = copy picks
  longer.insert(picks.find_where(each => each.slot > pick.slot) else picks.size, pick)
  longer
}

fn is_free(picks: [Pick], span: Span) -> Bool {
  picks.all(pick => pick.span.end <= span.start or span.end <= pick.span.start)
}

fn is_led(picks: [Pick], leading: Size) -> Bool {
  picks.first() is some(pick) and pick.slot < leading
}

fn total(picks: [Pick]) -> Int { picks.sum(pick => pick.span.points) }

spec fn is_offered(slots: [List<Span>], pick: Pick) -> Bool {
  pick.slot < slots.size and slots[pick.slot].has(pick.span)
}

spec fn has_only_selections(slots: [List<Span>], frontier: Frontier) -> Bool {
  every _, picks in frontier { is_selection(slots, picks) }
}

// Whether each pick is one of its slot's spans, and no two have a slot or a word in common.
pub spec fn is_selection(slots: [List<Span>], picks: [Pick]) -> Bool {
  (every pick in picks { is_offered(slots, pick) }) and every i in 0..picks.size {
    every j in 0..i {
      picks[j].slot < picks[i].slot
        and (picks[j].span.end <= picks[i].span.start or picks[i].span.end <= picks[j].span.start)
    }
  }
}
