// The shape of a hierarchy: which place is inside which, and the numbers that its leaves hold.

// Refers to a place. Places are numbered from 0, in the order that they were added.
pub type Id = index of Tree.places

pub type Parity = both | odd | even

// The numbers from `first` to `last`, including both. A parity keeps one side of a street.
pub data Range { first: Int, last: Int, parity: Parity = :both }

pub fn Range.contains(self, number: Int) -> Bool {
  claim if result { @first <= number <= @last }
  claim if @first <= number <= @last {
    result == (@parity != if number.floor_mod(2) == 0 { Parity.odd } else { Parity.even })
  }

  @first <= number <= @last and match @parity {
    :both => true
    :odd => number % 2 != 0
    :even => number % 2 == 0
  }
}

pub data Place { name: Text, parent: Id?, level: Size, ranges: List<Range> }

pub type Tree { pub readonly places: List<Place> = [] }
  // A parent comes before its children, so there are no cycles.
  claim every at, place in @places {
    if place.parent is some(parent) { Int(parent) < at }
  }

pub type AddError = unknown_parent | parent_has_ranges | level_not_below_parent | backward_range

AddError is Shown {
  fn text(self) -> Text {
    match self {
      :unknown_parent => "the parent isn't in this hierarchy"
      :parent_has_ranges => "the parent has numbered ranges, which only a leaf may have"
      :level_not_below_parent => "a place's level has to be greater than its parent's"
      :backward_range => "a range's first number is greater than its last"
    }
  }
}

pub fn Tree.new() -> Tree { Tree {} }

pub fn Tree.add(edit self, name: Str, parent: Id?, level: Size?, ranges: [Range]) -> Id {
  claim if fails { identical(self, old self) }
  claim if succeeds {
    Int(result) == old @places.size and @places[..Int(result)] == old @places
  }

  claim if succeeds {
    @places[result].name == name
      and @places[result].parent == parent
      and @places[result].ranges == ranges
  }

  var least_level = 0
  if parent is some(id) {
    above = @places.get(Int(id)) else fail AddError.unknown_parent
    if not above.ranges.is_empty() { fail AddError.parent_has_ranges }
    least_level = Size.of(above.level + 1) else fail AddError.level_not_below_parent
  }

  own_level = level else least_level
  if own_level < least_level { fail AddError.level_not_below_parent }
  if ranges.any(range => range.first > range.last) { fail AddError.backward_range }
  @places.push(Place { name, parent, level: own_level, ranges })
  Id.at(@places, @places.size - 1)
}

// Returns the places from a root down to `id`.
pub fn Tree.path(self, id: Id) -> List<Id> {
  claim @is_path(result) and result.last() == id

  var upward: List<Id> = [id], at = id
  while @places[at].parent is some(parent) {
    invariant upward.size > 0 and upward[0] == id and upward[upward.size - 1] == at
    invariant every i in 1..upward.size {
      Int(upward[i - 1]) < @places.size and @places[Int(upward[i - 1])].parent == some(upward[i])
    }

    decreases Int(at)

    upward.push(parent)
    at = parent
  }

  upward.reversed()
}

// Returns the deepest place that holds all of `ids`, where a place also holds itself. It's none if
// there are no ids, or they're under different roots.
pub fn Tree.shared_ancestor(self, ids: [Id]) -> Id? {
  claim if result is some(shared) {
    every id in ids { @holds(shared, id) }
  }

  claim every other: Id {
    if ids.size > 0 and (every id in ids { @holds(other, id) }) {
      result is some(shared) and @holds(other, shared)
    }
  }

  var shared = try ids.first(), inside = Set<Id>()
  for at, id in ids {
    invariant every other: Id {
      @holds(other, shared)
        == (@holds(other, ids[0]) and every done in ids[..at] { @holds(other, done) })
    }

    shared = try @meeting_place(shared, id, edit inside)
  }

  shared
}

// `inside` has places that `first` is known to hold, so that no path is climbed twice.
fn Tree.meeting_place(self, first: Id, second: Id, edit inside: Set<Id>) -> Id? {
  proved require @all_inside(inside, first)
  claim if result is some(shared) { @all_inside(inside, shared) }
  claim every other: Id {
    (@holds(other, first) and @holds(other, second))
      == (result is some(shared) and @holds(other, shared))
  }

  var a = first, b = second
  while a != b and not inside.has(b) {
    invariant every other: Id {
      (@holds(other, first) and @holds(other, second)) == (@holds(other, a) and @holds(other, b))
    }

    invariant every id in inside {
      every other: Id {
        if @holds(other, a) and (id <= b or @holds(other, b)) { @holds(other, id) }
      }
    }

    decreases Int(a) + Int(b)

    // The later of the two can't hold the earlier, so it's the one to move up.
    inside.add(max(a, b))
    if a > b { a = try @places[a].parent } else { b = try @places[b].parent }
  }

  a
}

// Returns those of `ids` that `outer` doesn't hold, in the order that they were added.
pub fn Tree.outside(self, outer: Id, ids: Set<Id>) -> List<Id> {
  claim @lie_outside(result, outer)
  claim every id: Id {
    result.has(id) == (ids.has(id) and Int(id) < @places.size and not @holds(outer, id))
  }

  var is_inside = SideTable<Id, Bool>.filled(@places, false), found = List<Id>()
  for id: Id, place in @places {
    invariant is_inside.items.size == @places.size and every done: Id {
      if Int(done) < Int(id) { is_inside.items[Int(done)] == @holds(outer, done) }
    }

    is_inside[id] = id == outer or (place.parent is some(parent) and is_inside[parent])
    if not is_inside[id] and ids.has(id) { found.push(id) }
  }

  found
}

// Whether `outer` holds none of `ids`, and each of them comes once, in the order they were added.
pub spec fn Tree.lie_outside(self, ids: [Id], outer: Id) -> Bool {
  every i, id in ids {
    not @holds(outer, id) and every j in 0..i { ids[j] < id }
  }
}

// Whether everything that holds `outer` also holds each of `ids`.
spec fn Tree.all_inside(self, ids: Set<Id>, outer: Id) -> Bool {
  every id in ids {
    every other: Id {
      if @holds(other, outer) { @holds(other, id) }
    }
  }
}

// Whether `path` starts at a root, and goes from parent to child at each step.
pub spec fn Tree.is_path(self, path: [Id]) -> Bool {
  path.size > 0 and every at, id in path {
    Int(id) < @places.size
      and @places[Int(id)].parent == if at == 0 { none } else { some(path[at - 1]) }
  }
}

// Whether `inner` is `outer`, or is somewhere below it.
pub spec fn Tree.holds(self, outer: Id, inner: Id) -> Bool {
  decreases Int(inner)
  claim if result { Int(outer) <= Int(inner) }

  outer == inner
    or (@places.get(Int(inner))?.parent is some(parent)
      and Int(parent) < Int(inner)
      and @holds(outer, parent))
}

pub proof fn holds_what_is_inside(tree: Tree, outer: Id, middle: Id, inner: Id) {
  claim if tree.holds(outer, middle) and tree.holds(middle, inner) { tree.holds(outer, inner) }
  decreases Int(inner)

  if tree.places.get(Int(inner))?.parent is some(parent) {
    holds_what_is_inside(tree, outer, middle, parent)
  }
}

pub proof fn path_holds_its_end(tree: Tree, path: [Id]) {
  require tree.is_path(path)
  claim every id in path { tree.holds(id, path[path.size - 1]) }
  decreases path.size

  if path.size > 1 { path_holds_its_end(tree, path[..path.size - 1]) }
}
