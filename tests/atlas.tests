// Small hierarchies that the tests share.
import locate { Hierarchy, Id, Range }

pub fn atlas() -> Hierarchy {
  var places = Hierarchy.new()
  usa = places.add("USA", aliases: ["United States"])

  illinois = places.add("Illinois", usa, aliases: ["IL"])
  capital = places.add("Springfield", illinois)
  _ = places.add("Main Street", capital, ranges: [Range { first: 1, last: 99 }])
  _ = places.add("Maple Street", capital, ranges: [Range { first: 1, last: 49, parity: :odd }])
  _ = places.add("Marple Street", capital, ranges: [Range { first: 2, last: 50, parity: :even }])
  chicago = places.add("Chicago", illinois)
  _ = places.add("State Street", chicago, ranges: [Range { first: 1, last: 999 }])

  missouri = places.add("Missouri", usa, aliases: ["MO"])
  ozarks = places.add("Springfield", missouri)
  _ = places.add("Main Street", ozarks, ranges: [Range { first: 50, last: 199 }])

  new_york = places.add("New York", usa, aliases: ["NY"])
  _ = places.add("New York", new_york, aliases: ["NYC"])
  _ = places.add("Washington", usa, level: 2)

  canada = places.add("Canada")
  quebec = places.add("Québec", canada)
  _ = places.add("Montréal", quebec)
  ontario = places.add("Ontario", canada)
  _ = places.add("Washington", ontario)
  places
}

// Its two Springfields have different streets.
pub fn midwest() -> Hierarchy {
  var places = Hierarchy.new()
  usa = places.add("USA")

  illinois = places.add("Illinois", usa, aliases: ["IL"])
  capital = places.add("Springfield", illinois)
  _ = places.add("Main Street", capital, ranges: [Range { first: 1, last: 99 }])
  _ = places.add("Elm Street", capital, ranges: [Range { first: 1, last: 99 }])
  chicago = places.add("Chicago", illinois)
  _ = places.add("Wacker Drive", chicago, ranges: [Range { first: 1, last: 99 }])

  missouri = places.add("Missouri", usa, aliases: ["MO"])
  ozarks = places.add("Springfield", missouri)
  _ = places.add("Oak Avenue", ozarks, ranges: [Range { first: 1, last: 199 }])

  _ = places.add("Canada")
  places
}

pub fn label(places: Hierarchy, id: Id?) -> Text { places.full_name(id else return "none", "/") }
