// What one query says about each place, before any places are combined.
import ./budget { Budget }
import ./mentions
import ./names { Index }
import ./scores
import ./span { Span }
import ./tree { Id, Range, Tree }
import ./words { Word }

// Stands for a list of spans. Equal lists have the same id, so places that the query says the same
// about can be recognized.
pub type ListId = index of Evidence.lists

pub type Evidence {
  pub readonly words: List<Word>,
  number_positions: List<Size>,
  lists: List<List<Span>>,
  name_lists: SideTable<Id, ListId?>,
}
  claim @number_positions == number_positions_of(@words, @words.size)
  claim every spans in @lists { avoid_details(spans, @words) }

pub fn Evidence.new(tree: Tree, index: Index, query: [Word], edit budget: Budget) -> Evidence {
  claim if succeeds { result.words == query }

  var evidence = Evidence.without_names(tree, query)
  var ids = Map<List<Span>, ListId>()
  mentions.each_mention(index, query, edit budget, (places, spans, edit rest) => {
    // A detail's words resemble no name by themselves, but they can still spell one with other
    // gaps, as "apt b" does Aptb.
    allowed = spans.filter(span => words.are_outside_details(query[span.start..span.end]))
    if not allowed.is_empty() { evidence.add_mention(places, allowed, edit ids, edit rest) }
  })

  evidence
}

// Returns what the query would say if only the words that `is_kept` marks matched anything. It's
// only for ranking, so it leaves out the words' text, which may be huge.
pub fn Evidence.keeping(self, tree: Tree, is_kept: [Bool], edit budget: Budget) -> Evidence {
  budget.spend(@words.size + tree.places.size)
  budget.spend(@lists.sum(spans => spans.sum(span => span.end - span.start)))

  kept_words = List.filled_by(@words.size, at => {
    Word { text: "", key: "", number: if is_kept[at] { @words[at].number } else { none } }
  })

  var evidence = Evidence.without_names(tree, kept_words)
  var ids = Map<List<Span>, ListId>()
  kept_lists = SideTable<ListId, ListId?>.filled_by(@lists, spans => {
    kept = spans.filter(span => not is_kept[span.start..span.end].has(false))
    if kept.is_empty() { none } else { evidence.intern(kept, edit ids) }
  })

  evidence.name_lists.items = @name_lists.items.map(list => kept_lists[try list])
  evidence
}

fn Evidence.without_names(tree: Tree, take query_words: List<Word>) -> Evidence {
  claim result.words == old query_words

  var number_positions = List<Size>()
  for at, word in query_words {
    if word.number is not none { number_positions.push(at) }
  }

  Evidence {
    words: query_words,
    number_positions,
    lists: [],
    name_lists: SideTable.filled(tree.places, none),
  }
}

fn Evidence.add_mention(
  edit self,
  places: [Id],
  spans: [Span],
  edit ids: Map<List<Span>, ListId>,
  edit budget: Budget,
) {
  proved require avoid_details(spans, @words)

  own_list = @intern(spans, edit ids)
  var merged = Map<ListId, ListId>()
  for place in places {
    var list = own_list
    if @name_lists[place] is some(earlier) {
      list = merged.get_or_insert_by(earlier, () => {
        both = @lists[earlier] + spans
        budget.spend(both.size)
        @intern(both, edit ids)
      })
    }

    @name_lists[place] = list
  }
}

fn Evidence.intern(edit self, take spans: List<Span>, edit ids: Map<List<Span>, ListId>) -> ListId {
  proved require avoid_details(spans, @words)

  keep_best_spans(edit spans)
  if ids.get(spans) is some(known) { return known }

  @lists.push(spans)
  id = ListId.at(@lists, @lists.size - 1)
  ids[spans] = id
  id
}

// Keeps the best span for each run of words, and puts the best of those first.
fn keep_best_spans(edit spans: List<Span>) {
  claim every kept in spans { (old spans).has(kept) }
  claim every span in old spans {
    any kept in spans { can_replace(kept, span) }
  }

  spans.sort_by(span => (span.start, span.end, -span.points, -Int(span.firmness)))
  spans.dedup_by(span => (span.start, span.end))
  spans.sort_by(span => -span.points)
}

// At equal points a whole name is better than a part, since it lets the confident answer go deeper.
// Next best is a span that covers a name, since it can make a rival.
spec fn can_replace(kept: Span, other: Span) -> Bool {
  kept.start == other.start
    and kept.end == other.end
    and kept.points >= other.points
    and (kept.points > other.points or kept.firmness.is_at_least(other.firmness))
}

// Returns none if nothing in the query resembles the place's name or its aliases.
pub fn Evidence.name_list(self, place: Id) -> ListId? {
  claim result == @list_for(place)

  @name_lists[place]
}

pub fn Evidence.name_spans(self, place: Id) -> [Span] {
  claim result == @spans_in(@list_for(place))

  @lists[@name_lists[place] else return []]
}

// Returns a span for each number in the query that one of `ranges` contains.
pub fn Evidence.number_spans(self, ranges: [Range], edit budget: Budget) -> List<Span> {
  claim if succeeds {
    every span in result {
      span.end == span.start + 1 and @is_in_range(span.start, ranges)
    }
  }

  claim if succeeds { result == @numbers_in(ranges) }

  budget.spend(@number_positions.size * ranges.size)
  var spans = List<Span>()
  for at in @number_positions {
    if @words[at].number is some(number) and ranges.any(range => range.contains(number)) {
      spans.push(Span { start: at, end: at + 1, points: scores.number_in_range })
    }
  }

  spans
}

// Whether the word at `position` is a number that one of `ranges` contains.
pub spec fn Evidence.is_in_range(self, position: Int, ranges: [Range]) -> Bool {
  0 <= position < @words.size
    and @words[position].number is some(number)
    and any range in ranges { range.contains(number) }
}

// A span for each of the query's words that's a number in one of `ranges`.
pub spec fn Evidence.numbers_in(self, ranges: [Range]) -> List<Span> {
  @numbers_among(number_positions_of(@words, @words.size), ranges)
}

spec fn Evidence.numbers_among(self, positions: [Size], ranges: [Range]) -> List<Span> {
  claim every span in result { span.firmness == :unnamed }

  at = positions.last() else return []
  earlier = @numbers_among(positions[..positions.size - 1], ranges)
  if not @is_in_range(at, ranges) { return earlier }
  earlier + [Span { start: at, end: at + 1, points: scores.number_in_range }]
}

// Where the numbers are, among the first `count` words.
spec fn number_positions_of(query: [Word], count: Size) -> List<Size> {
  if count == 0 { return [] }
  earlier = number_positions_of(query, count - 1)
  if query.get(count - 1)?.number is none { earlier } else { earlier + [count - 1] }
}

pub spec fn avoid_details(spans: [Span], query: [Word]) -> Bool {
  every span in spans {
    every at, word in query { not (word.is_in_detail and span.start <= at < span.end) }
  }
}

pub spec fn Evidence.list_for(self, place: Id) -> ListId? {
  @name_lists.items.get(Int(place)) else none
}

pub spec fn Evidence.spans_in(self, list: ListId?) -> List<Span> {
  if list is some(id) and Int(id) < @lists.size { @lists[Int(id)] } else { [] }
}
