// Scores every place that a query mentions, and puts the best first.
import ./budget { Budget }
import ./evidence { Evidence, ListId }
import ./names { Span }
import ./reading
import ./tree { Id, Tree }

pub data Ranked { place: Id, score: Int }

// Stands for the lists of spans that match the names along a path. Zero is a path with none.
type Trail = Size

// Returns the places whose own name or ranges match. Those that tie are in the order they were
// added.
//
// A word such as "street" can mention most of a tree. But places with the same trail and the same
// numbers have the same score, so only the first of them is searched.
pub fn rank(tree: Tree, evidence: Evidence, edit budget: Budget) -> List<Ranked> {
  var trails = SideTable<Id, Trail>.filled(tree.places, 0)
  var longer_trails = Map<(Trail, ListId), Trail>()
  var scores = Map<(Trail, ListId?, List<Span>), Int>()
  var ranked = List<Ranked>()
  for id: Id, place in tree.places {
    above = if place.parent is some(parent) { trails[parent] } else { 0 }
    name = evidence.name_list(id)
    trails[id] = above
    if name is some(list) {
      fresh = longer_trails.size + 1
      trails[id] = longer_trails.get_or_insert((above, list), fresh)
    }

    numbers = evidence.number_spans(place.ranges, edit budget)
    if name is none and numbers.is_empty() { continue }

    score = scores.get_or_insert_by(
      (above, name, numbers),
      () => reading.read_as(tree, evidence, id, edit budget).score,
    )
    ranked.push(Ranked { place: id, score })
  }

  ranked.sort_by_int(each => -each.score)
  ranked
}
