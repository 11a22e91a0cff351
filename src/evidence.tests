import ./span { Firmness }
import /tests/plain_scores
import /tests/worlds { random_world }

// The proofs about scores start from these spans, so this checks all of them, and not just those
// that end up in an answer.
test "a place with many names gets the best fit of each run of words" (seed: u32) {
  world = random_world(seed, :loose)
  query = world.query + random_world(seed +% 1, :loose).query
  all_names = world.nodes.flat_map(node => node.names)

  // Each place has one name fewer than the one before, so that they share most of them.
  var places = Tree.new(), index = Index.new(), budget = Budget(1_000_000)
  for first, name in all_names {
    id = places.add(name, none, none, [])
    for alias in all_names[first..] { index.add(alias, id) }
  }

  found = Evidence(places, index, words.split(query.join(" ")), edit budget)
  for id: Id, _ in places.places {
    expect found.name_spans(id).sorted_by(span => (span.start, span.end))
      == plain_spans(query, all_names[Int(id)..])
  }
}

fn plain_spans(query: [Text], place_names: [Text]) -> List<Span> {
  var spans = List<Span>()
  for start in 0..query.size {
    for end in start + 1..=query.size {
      fit = plain_scores.best_fit(query[start..end], place_names) else continue
      firmness: Firmness = if fit.is_whole_name {
        :whole
      } else if fit.covers_name {
        :covered
      } else {
        :partial
      }

      spans.push(Span { start, end, points: fit.points, firmness })
    }
  }

  spans
}
