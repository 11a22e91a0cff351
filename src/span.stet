// A run of the query's words that fits one place, and how well it does.
import ./spelling { Likeness }

// How firmly some words name a place, from the least to the most.
pub type Firmness =
  | unnamed  // It's a number in one of the place's ranges.
  | partial  // One of the name's words is left out.
  | covered  // None is left out, but none is typed as more than a short prefix or an abbreviation.
  | whole    // The place is named in full.

pub fn Firmness.is_at_least(self, other: Firmness) -> Bool { Int(self) >= Int(other) }

// It has the words from `start` up to but not including `end`.
pub data Span { start: Size, end: Size, points: Int, firmness: Firmness = :unnamed }
  where start < end and points > 0

// The query's word at `position` could stand for a name's word at `offset`.
pub data Pairing { position: Size, offset: Size, likeness: Likeness }
