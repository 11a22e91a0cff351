// Why the sweep finds the most points.
//
// Take any selection that beats the best one so far, and call it a challenger. The sweep always
// holds some picks that match it, which means that they'd do at least as well if they went on as
// the challenger does. None has a pick left after the last word, so by then there are none.
part of selection

data Challenger { picks: List<Pick>, leading: Size }

spec fn Challenger.beats(self, best: [Pick], slots: [List<Span>], leading: Int) -> Bool {
  @leading == leading and is_allowed(slots, leading, @picks) and points_of(@picks) > points_of(best)
}

// Whether the challenger has picks from `position` on, and `held` could add those and do as well as
// it.
spec fn Challenger.is_matched(self, held: [Pick], position: Int) -> Bool {
  opaque

  (any pick in @picks { pick.span.start >= position })
    and (every pick in @picks {
      pick.span.start < position or every each in held { each.slot != pick.slot }
    })
    and points_of(held) + points_from(@picks, position) >= points_of(@picks)
    and ((any each in held { each.slot < @leading })
      or any pick in @picks { pick.span.start >= position and pick.slot < @leading })
}

spec fn Challenger.is_covered(self, frontier: Frontier, position: Int) -> Bool {
  any _, held in frontier { @is_matched(held, position) }
}

// Whether the sweep will come to picks that match the challenger, at `position` or later.
spec fn Challenger.is_awaited(self, ending_at: [Frontier], position: Int) -> Bool {
  any end, frontier in ending_at { end >= position and @is_covered(frontier, end) }
}

spec fn Challenger.is_followed(self, open: Frontier, ending_at: [Frontier], position: Int) -> Bool {
  @is_covered(open, position) or @is_awaited(ending_at, position)
}

// Whether the frontier matches every challenger that `held` does.
spec fn covers(frontier: Frontier, held: [Pick]) -> Bool {
  every challenger: Challenger {
    every position: Size {
      if challenger.is_matched(held, position) { challenger.is_covered(frontier, position) }
    }
  }
}

spec fn covers_all(frontier: Frontier, other: Frontier) -> Bool {
  every challenger: Challenger {
    every position: Size {
      if challenger.is_covered(other, position) { challenger.is_covered(frontier, position) }
    }
  }
}

spec fn improves_on(earlier: [Frontier], ending_at: [Frontier]) -> Bool {
  ending_at.size == earlier.size
    and every end, frontier in ending_at { covers_all(frontier, earlier[end]) }
}

// Whether each challenger that `held` matches, and that goes on with one of `offers`, is matched
// again where that offer ends.
spec fn follows_challengers(
  slots: [List<Span>],
  leading: Int,
  best: [Pick],
  ending_at: [Frontier],
  held: [Pick],
  offers: [Pick],
) -> Bool {
  every offer in offers {
    every challenger: Challenger {
      if challenger.beats(best, slots, leading)
          and challenger.is_matched(held, offer.span.start)
          and challenger.picks.has(offer) {
        offer.span.end < ending_at.size
          and challenger.is_covered(ending_at[offer.span.end], offer.span.end)
      }
    }
  }
}

spec fn points_from(picks: [Pick], position: Int) -> Int {
  picks.sum(pick => if pick.span.start >= position { pick.span.points } else { 0 })
}

spec fn is_keyed_by_slots(frontier: Frontier) -> Bool {
  every filled, picks in frontier { filled == picks.map(pick => pick.slot) }
}

// Whether the frontier has only selections, which use no word from `end` on.
spec fn is_sound(slots: [List<Span>], frontier: Frontier, end: Int) -> Bool {
  is_keyed_by_slots(frontier) and every _, picks in frontier {
    is_selection(slots, picks) and every pick in picks { pick.span.end <= end }
  }
}

spec fn are_sound(slots: [List<Span>], ending_at: [Frontier]) -> Bool {
  every end, frontier in ending_at { is_sound(slots, frontier, end) }
}

spec fn lists_by_start(slots: [List<Span>], starting_at: [List<Pick>]) -> Bool {
  has_only_offers(slots, starting_at) and every pick: Pick {
    if is_offered(slots, pick) { is_listed(starting_at, pick) }
  }
}

spec fn has_only_offers(slots: [List<Span>], starting_at: [List<Pick>]) -> Bool {
  every start, offers in starting_at {
    every pick in offers { is_offered(slots, pick) and pick.span.start == start }
  }
}

spec fn is_listed(starting_at: [List<Pick>], pick: Pick) -> Bool {
  pick.span.start < pick.span.end <= starting_at.size and starting_at[pick.span.start].has(pick)
}

spec fn has_room(picks: [Pick], pick: Pick) -> Bool {
  every each in picks {
    each.slot != pick.slot
      and (each.span.end <= pick.span.start or pick.span.end <= each.span.start)
  }
}

spec fn adds(picks: [Pick], pick: Pick, longer: [Pick]) -> Bool {
  points_of(longer) == points_of(picks) + pick.span.points
    and longer.has(pick)
    and (every each in picks { longer.has(each) })
    and every each in longer { each == pick or picks.has(each) }
}

spec fn Ceilings.are_valid(self, slots: [List<Span>]) -> Bool {
  @all_slots == @per_slot.sum()
    and bounds_slots(slots, @per_slot)
    and bounds_words(slots, @from_word)
}

spec fn bounds_slots(slots: [List<Span>], per_slot: [Int]) -> Bool {
  per_slot.size == slots.size and every slot, spans in slots {
    per_slot[slot] >= 0 and every span in spans { span.points <= per_slot[slot] }
  }
}

spec fn bounds_words(slots: [List<Span>], from_word: [Int]) -> Bool {
  from_word.last() == 0
    and (every at in 1..from_word.size { from_word[at - 1] >= from_word[at] })
    and every pick: Pick {
      if is_offered(slots, pick) { allows_for(from_word, pick.span) }
    }
}

spec fn allows_for(from_word: [Int], span: Span) -> Bool {
  span.start < span.end < from_word.size
    and from_word[span.start] >= span.points + from_word[span.end]
}

proof fn all_challengers_start_covered(slots: [List<Span>], leading: Size, open: Frontier) {
  require open.get([]) is some(held) and held.is_empty()
  claim every challenger: Challenger {
    if challenger.leading == leading and is_allowed(slots, leading, challenger.picks) {
      challenger.is_covered(open, 0)
    }
  }
}

proof fn longer_picks_keep_up(
  slots: [List<Span>],
  leading: Size,
  held: [Pick],
  pick: Pick,
  longer: [Pick],
) {
  require adds(held, pick, longer)
  claim every challenger: Challenger {
    if challenger.leading == leading
        and is_allowed(slots, leading, challenger.picks)
        and challenger.is_matched(held, pick.span.start)
        and challenger.picks.has(pick) {
      challenger.is_matched(longer, pick.span.end)
        or (points_of(longer) >= points_of(challenger.picks)
          and any each in longer { each.slot < leading })
    }
  }
}

// A challenger either leaves the word at `position` alone, or takes one of the offers that were
// tried.
proof fn challengers_pass_the_word(
  slots: [List<Span>],
  leading: Size,
  best: [Pick],
  starting_at: [List<Pick>],
  ending_at: [Frontier],
  held: [Pick],
  position: Size,
) {
  require lists_by_start(slots, starting_at), position < starting_at.size
  require follows_challengers(slots, leading, best, ending_at, held, starting_at[position])
  claim every challenger: Challenger {
    if challenger.beats(best, slots, leading) and challenger.is_matched(held, position) {
      challenger.is_matched(held, position + 1) or challenger.is_awaited(ending_at, position + 1)
    }
  } by {
    if challenger.picks.first_where(each => each.span.start == position) is some(pick) {
      prove is_listed(starting_at, pick)
    }
  }
}

proof fn no_challenger_passes_the_end(slots: [List<Span>], starting_at: [List<Pick>]) {
  require lists_by_start(slots, starting_at)
  claim every challenger: Challenger {
    every frontier: Frontier {
      if is_selection(slots, challenger.picks) {
        not challenger.is_covered(frontier, starting_at.size)
      }
    }
  }
}

proof fn words_bound_points(slots: [List<Span>], from_word: [Int], picks: [Pick], position: Int) {
  require bounds_words(slots, from_word), is_selection(slots, picks), 0 <= position < from_word.size
  claim points_from(picks, position) <= from_word[position]
  decreases from_word.size - position

  if picks.first_where(each => each.span.start == position) is some(pick) {
    words_bound_points(slots, from_word, picks, pick.span.end)
  } else if position + 1 < from_word.size {
    words_bound_points(slots, from_word, picks, position + 1)
  }
}

// The picks that are held and those to come have different slots, so each slot counts only once.
proof fn slots_bound_points(
  per_slot: [Int],
  held: [Pick],
  picks: [Pick],
  position: Int,
  count: Int,
) {
  require 0 <= count <= per_slot.size, every most in per_slot { most >= 0 }
  require are_apart(held), every each in held { each.slot < count }
  require are_apart(picks),
    every pick in picks {
      pick.slot < count and pick.span.points <= per_slot[pick.slot]
    }

  require every pick in picks {
    pick.span.start < position or every each in held { each.slot != pick.slot }
  }

  claim ceiling_of(per_slot, held) + points_from(picks, position) <= per_slot[..count].sum()
  decreases count

  if count > 0 {
    slots_bound_points(
      per_slot,
      without_slot(held, count - 1),
      without_slot(picks, count - 1),
      position,
      count - 1,
    )
  }
}

spec fn ceiling_of(per_slot: [Int], held: [Pick]) -> Int {
  held.sum(each => per_slot.get(each.slot) else 0)
}

spec fn without_slot(picks: [Pick], last_slot: Int) -> [Pick] {
  if picks.last() is some(pick) and pick.slot == last_slot {
    picks[..picks.size - 1]
  } else {
    picks
  }
}

spec fn Ceilings.bound(self, held: [Pick], position: Int) -> Int {
  points_of(held) + min(@all_slots - ceiling_of(@per_slot, held), @from_word.get(position) else 0)
}

proof fn ceilings_bound_challengers(
  slots: [List<Span>],
  leading: Size,
  ceilings: Ceilings,
  held: [Pick],
  position: Int,
) {
  require ceilings.are_valid(slots),
    is_selection(slots, held),
    0 <= position < ceilings.from_word.size
  claim every challenger: Challenger {
    if is_allowed(slots, leading, challenger.picks) and challenger.is_matched(held, position) {
      points_of(challenger.picks) <= ceilings.bound(held, position)
    }
  } by {
    words_bound_points(slots, ceilings.from_word, challenger.picks, position)
    slots_bound_points(ceilings.per_slot, held, challenger.picks, position, slots.size)
  }
}

proof fn unbeaten_is_best(slots: [List<Span>], leading: Size, best: [Pick]) {
  require is_allowed(slots, leading, best),
    every challenger: Challenger { not challenger.beats(best, slots, leading) }
  claim is_best(slots, leading, best)

  prove every picks: List<Pick> {
    not Challenger { picks, leading }.beats(best, slots, leading)
  }
}
