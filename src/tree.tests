test "a range includes both ends, and can keep to one parity" {
  numbers = [-4, -3, -2, -1, 0, 1, 2, 3]
  expect numbers.filter(n => Range { first: -3, last: 2 }.contains(n)) == [-3, -2, -1, 0, 1, 2]
  expect numbers.filter(n => Range { first: -3, last: 2, parity: :odd }.contains(n)) == [-3, -1, 1]
  expect numbers.filter(n => Range { first: -3, last: 2, parity: :even }.contains(n)) == [-2, 0, 2]
}

test "paths and shared ancestors follow the parents" {
  var tree = Tree.new()
  house = tree.add("House", none, none, [])
  shed = tree.add("Shed", none, none, [])
  kitchen = tree.add("Kitchen", house, none, [])
  hall = tree.add("Hall", house, none, [])
  drawer = tree.add("Drawer", kitchen, none, [])
  expect tree.path(drawer) == [house, kitchen, drawer] and tree.path(shed) == [shed]
  expect tree.shared_ancestor([drawer]) == drawer
  expect tree.shared_ancestor([drawer, kitchen]) == kitchen
  expect tree.shared_ancestor([drawer, kitchen, hall]) == house
  expect tree.shared_ancestor([drawer, shed]) is none and tree.shared_ancestor([]) is none
}

test "a place is one level below its parent, unless it skips some" {
  var tree = Tree.new()
  country = tree.add("USA", none, none, [])
  city = tree.add("Washington", country, 2, [])
  _ = tree.add("K Street", city, none, [])
  expect tree.places.map(place => place.level) == [0, 2, 3]
  expect tree.add("L Street", city, 2, []) fails :level_not_below_parent
}

test "a place that doesn't fit the tree is refused" {
  var tree = Tree.new(), empty = Tree.new()
  street = tree.add("Main Street", none, none, [Range { first: 1, last: 1 }])
  expect tree.add("Flat", street, none, []) fails :parent_has_ranges
  expect tree.add("Oak Lane", none, none, [Range { first: 2, last: 1 }]) fails :backward_range
  expect empty.add("Flat", street, none, []) fails :unknown_parent
  expect tree.places.size == 1 and empty.places.is_empty()
}
