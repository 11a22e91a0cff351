// Shares a query's words among the parts of one path, for the most points.
//
// A slot is one part, such as a place's name, and lists the spans that could fill it. Taking each
// slot's best span won't do, since two slots may want the same word. So this sweeps the query from
// left to right, and keeps the best picks so far for each set of filled slots. Those sets can be
// exponential in the number of slots, which is why the work has a limit.
part proofs/selection

import ./budget { Budget }
import ./span { Span }

// Keeping a pick costs far more than comparing one. Charging for it also limits the memory.
const steps_per_kept_pick = 20

pub data Pick { slot: Size, span: Span }

// Upper bounds on what's still to be won. `per_slot` has each slot's best span, and `from_word[i]`
// is what the words from i on would earn if a slot could be filled many times.
type Ceilings { per_slot: List<Int>, all_slots: Int, from_word: List<Int> }

// The best picks that are known for each set of filled slots.
type Frontier = Map<List<Size>, List<Pick>>

// Returns the picks with the most points, in the order of their slots, among those that fill at
// least one of the first `leading` slots. It's empty if none of those has a span. The search is
// fastest if each slot lists its best spans first.
pub fn best_picks(slots: [List<Span>], leading: Size, edit budget: Budget) -> List<Pick> {
  claim if succeeds { is_selection(slots, result) }
  claim if succeeds and can_lead(slots, leading) { is_best(slots, leading, result) }

  var best = greedy_picks(slots, edit budget)
  if not is_led(best, leading) { return [] }

  starting_at = picks_by_start(slots)
  ceilings = ceilings_of(slots, starting_at)
  var open: Frontier = Map(), ending_at = List.filled(starting_at.size + 1, Frontier())
  open[[]] = []
  proof all_challengers_start_covered(slots, leading, open)
  for position, offers in starting_at {
    invariant is_allowed(slots, leading, best) and are_sound(slots, ending_at)
    invariant is_sound(slots, open, position)
    invariant every challenger: Challenger {
      if challenger.beats(best, slots, leading) {
        challenger.is_followed(open, ending_at, position)
      }
    }

    keep_all(edit open, replace(edit ending_at[position], Map()))
    prove is_sound(slots, open, position)
    prove every challenger: Challenger {
      if challenger.beats(best, slots, leading) {
        challenger.is_covered(open, position) or challenger.is_awaited(ending_at, position + 1)
      }
    }

    budget.spend(open.size * (offers.size + 1))
    for _, picks in open {
      invariant is_allowed(slots, leading, best) and are_sound(slots, ending_at)
      invariant every challenger: Challenger {
        if challenger.beats(best, slots, leading) {
          challenger.is_followed(open, ending_at, position + 1) or any filled, each in open {
            _rest.has(filled) and challenger.is_matched(each, position)
          }
        }
      }

      proof ceilings_bound_challengers(slots, leading, ceilings, picks, position)
      if ceilings.most_from(picks, position) <= total(best) { continue }
      try_offers(
        proof_only(slots),
        proof_only(position),
        picks,
        offers,
        leading,
        edit best,
        edit ending_at,
        edit budget,
      )
      proof challengers_pass_the_word(slots, leading, best, starting_at, ending_at, picks, position)
    }
  }

  proof no_challenger_passes_the_end(slots, starting_at)
  proof unbeaten_is_best(slots, leading, best)
  best
}

// `offers` has the picks that start at one word. Adds each of them to `picks`, and keeps the
// results that improve on what's known.
fn try_offers(
  slots: ProofOnly<List<List<Span>>>,
  position: ProofOnly<Int>,
  picks: [Pick],
  offers: [Pick],
  leading: Size,
  edit best: List<Pick>,
  edit ending_at: List<Frontier>,
  edit budget: Budget,
) {
  proved require is_allowed(slots, leading, best) and are_sound(slots, ending_at)
  proved require is_selection(slots, picks) and every pick in picks { pick.span.end <= position }
  proved require every offer in offers { is_offered(slots, offer) and offer.span.start == position }

  claim is_allowed(slots, leading, best) and are_sound(slots, ending_at)
  claim points_of(best) >= points_of(old best) and improves_on(old ending_at, ending_at)
  claim if succeeds {
    follows_challengers(slots, leading, best, ending_at, picks, offers)
  }

  for at, offer in offers {
    invariant is_allowed(slots, leading, best) and are_sound(slots, ending_at)
    invariant points_of(best) >= points_of(old best) and improves_on(old ending_at, ending_at)
    invariant follows_challengers(slots, leading, best, ending_at, picks, offers[..at])

    longer = with_pick(picks, offer) else continue
    proof longer_picks_keep_up(slots, leading, picks, offer, longer)
    prove is_selection(slots, longer) and every pick in longer { pick.span.end <= offer.span.end }
    budget.spend(longer.size * steps_per_kept_pick)
    if is_led(longer, leading) and total(longer) > total(best) { best = longer }
    keep_best(edit ending_at[offer.span.end], longer)
    prove is_sound(slots, ending_at[offer.span.end], offer.span.end)
  }
}

// Gives each slot in turn its first span that's free. That's usually the best there is, and then
// the ceilings leave the sweep nothing to try.
fn greedy_picks(slots: [List<Span>], edit budget: Budget) -> List<Pick> {
  claim if succeeds { is_selection(slots, result) }
  claim if succeeds {
    every slot, spans in slots {
      spans.is_empty() or (result.size > 0 and result[0].slot <= slot)
    }
  }

  var picks = List<Pick>()
  for slot, spans in slots {
    invariant is_selection(slots, picks) and every pick in picks { pick.slot < slot }

    budget.spend(spans.size * (picks.size + 1))
    span = spans.first_where(each => is_free(picks, each)) else continue
    picks.push(Pick { slot, span })
  }

  picks
}

// Returns every possible pick, listed under its first word, for all the words up to the last that
// a span covers.
fn picks_by_start(slots: [List<Span>]) -> List<List<Pick>> {
  claim lists_by_start(slots, result)

  var starting_at = List<List<Pick>>()
  for slot, spans in slots {
    invariant has_only_offers(slots, starting_at)

    for at, span in spans {
      invariant every pick: Pick {
        if (is_offered(slots, pick) and pick.slot < slot)
            or (pick.slot == slot and spans[..at].has(pick.span)) {
          is_listed(starting_at, pick)
        }
      }

      starting_at.grow_to(span.end, [])
      starting_at[span.start].push(Pick { slot, span })
    }
  }

  starting_at
}

fn ceilings_of(slots: [List<Span>], starting_at: [List<Pick>]) -> Ceilings {
  proved require lists_by_start(slots, starting_at)
  claim result.are_valid(slots) and result.from_word.size == starting_at.size + 1

  per_slot = slots.map(spans => spans.max_by(span => span.points)?.points else 0)
  var from_word = List.filled(starting_at.size + 1, 0)
  for position, offers in reverse starting_at {
    invariant every at in position + 1..from_word.size { from_word[at - 1] >= from_word[at] }
    invariant every pick: Pick {
      if is_offered(slots, pick) and pick.span.start >= position {
        allows_for(from_word, pick.span)
      }
    }

    var most = from_word[position + 1]
    for at, offer in offers {
      invariant every pick in offers[..at] {
        pick.span.end < from_word.size and most >= pick.span.points + from_word[pick.span.end]
      }

      most = max(most, offer.span.points + from_word[offer.span.end])
    }

    from_word[position] = most
  }

  Ceilings { per_slot, all_slots: per_slot.sum(), from_word }
}

// The most that `picks` could come to, with more picks from the word at `position` on.
fn Ceilings.most_from(self, picks: [Pick], position: Size) -> Int {
  claim result == @bound(picks, position)

  free_slots = @all_slots - picks.sum(pick => @per_slot[pick.slot])
  total(picks) + min(free_slots, @from_word[position])
}

fn keep_all(edit frontier: Frontier, arrivals: Frontier) {
  proved require is_keyed_by_slots(frontier)
  claim is_keyed_by_slots(frontier)
  claim every filled, kept in frontier {
    (old frontier).get(filled) == kept or any _, picks in arrivals { picks == kept }
  }

  claim covers_all(frontier, old frontier) and covers_all(frontier, arrivals)

  for _, picks in arrivals { keep_best(edit frontier, picks) }
}

fn keep_best(edit frontier: Frontier, picks: [Pick]) {
  proved require is_keyed_by_slots(frontier)
  claim is_keyed_by_slots(frontier)
  claim every filled, kept in frontier { (old frontier).get(filled) == kept or kept == picks }
  claim covers_all(frontier, old frontier) and covers(frontier, picks)

  filled = picks.map(pick => pick.slot)
  if frontier.get(filled) is some(known) and total(known) >= total(picks) { return }
  frontier[filled] = picks
}

// Returns none if the pick's slot or one of its words is taken.
fn with_pick(picks: [Pick], pick: Pick) -> List<Pick>? {
  claim (result is not none) == has_room(picks, pick)
  claim if result is some(longer) { adds(picks, pick, longer) }
  claim if result is some(longer) and are_apart(picks) { are_apart(longer) }

  if picks.any(each => each.slot == pick.slot) or not is_free(picks, pick.span) { return none }

  var longer = copy picks
  longer.insert(picks.find_where(each => each.slot > pick.slot) else picks.size, pick)
  longer
}

pub fn is_free(picks: [Pick], span: Span) -> Bool {
  picks.all(pick => pick.span.end <= span.start or span.end <= pick.span.start)
}

fn is_led(picks: [Pick], leading: Size) -> Bool {
  picks.first() is some(pick) and pick.slot < leading
}

pub fn total(picks: [Pick]) -> Int { picks.sum(pick => pick.span.points) }

spec fn is_offered(slots: [List<Span>], pick: Pick) -> Bool {
  pick.slot < slots.size and slots[pick.slot].has(pick.span)
}

// Whether each pick is one of its slot's spans, and no two have a slot or a word in common.
pub spec fn is_selection(slots: [List<Span>], picks: [Pick]) -> Bool {
  (every pick in picks { is_offered(slots, pick) }) and are_apart(picks)
}

spec fn are_apart(picks: [Pick]) -> Bool {
  every i in 0..picks.size {
    every j in 0..i {
      picks[j].slot < picks[i].slot
        and (picks[j].span.end <= picks[i].span.start or picks[i].span.end <= picks[j].span.start)
    }
  }
}

// Whether one of the first `leading` slots has a span.
pub spec fn can_lead(slots: [List<Span>], leading: Int) -> Bool {
  any slot, spans in slots { slot < leading and spans.size > 0 }
}

// Whether `picks` is a selection that fills one of the first `leading` slots.
spec fn is_allowed(slots: [List<Span>], leading: Int, picks: [Pick]) -> Bool {
  is_selection(slots, picks) and any pick in picks { pick.slot < leading }
}

// Whether `picks` is allowed, and nothing that's allowed has more points.
pub spec fn is_best(slots: [List<Span>], leading: Int, picks: [Pick]) -> Bool {
  is_allowed(slots, leading, picks) and every other: List<Pick> {
    if is_allowed(slots, leading, other) { points_of(other) <= points_of(picks) }
  }
}

pub spec fn points_of(picks: [Pick]) -> Int { picks.sum(pick => pick.span.points) }
