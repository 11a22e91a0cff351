// Limits the work that one query may do, so that a hostile one can't keep its caller busy.

pub data TooMuchWork { max_steps: Size }

TooMuchWork is Shown {
  fn text(self) -> Text {
    "the query is too long or too ambiguous to resolve within max_steps ({@max_steps})"
  }
}

pub type Budget { max_steps: Size, spent: Size = 0 }

pub fn Budget.new(max_steps: Size) -> Budget { Budget { max_steps } }

// A step is about the work of one comparison, such as of two words, two spans, or a number and a
// range. Passing over a word, a synonym or a place is one too. Work that makes a list, or ranks a
// place again for rivals, counts as several. Splitting the query, the first pass over the tree and
// choosing the question aren't counted.
pub fn Budget.spend(edit self, steps: Int) {
  require steps >= 0

  if steps > @max_steps - @spent { fail TooMuchWork { max_steps: @max_steps } }
  @spent += steps
}
