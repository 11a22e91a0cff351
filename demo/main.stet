// Finds things in a small workshop. Each argument is a query, and with none it runs some samples.
import locate { Answer, Hierarchy, Range }

const samples: List<Text> = ["scrws wood garage", "paint", "drawer 14", "cellar brass screws"]

// What to call each level in a question.
const level_names: List<Text> = ["room", "piece of furniture", "container"]

fn workshop() -> Hierarchy {
  var places = Hierarchy.new()
  garage = places.add("Garage")
  bench = places.add("Workbench", garage, aliases: ["Bench"])
  _ = places.add("Wood Screws", bench)
  _ = places.add("Machine Screws", bench)
  _ = places.add("Drawers", bench, ranges: [Range { first: 1, last: 12 }])
  for shelf in ["North Shelf", "South Shelf"] {
    unit = places.add(shelf, garage)
    _ = places.add("Paint", unit)
  }

  basement = places.add("Basement", aliases: ["Cellar"])
  cabinet = places.add("Steel Cabinet", basement)
  _ = places.add("Wood Screws", cabinet)
  _ = places.add("Drawers", cabinet, ranges: [Range { first: 10, last: 30 }])
  places
}

fn print_answer(places: Hierarchy, answer: Answer) {
  for candidate in answer.candidates {
    number = candidate.number.map(n => " #{n}") else ""
    unused = if candidate.unused.is_empty() {
      ""
    } else {
      " (unused: {candidate.unused.join(" ")})"
    }

    Console.print("  {candidate.score} {places.full_name(candidate.place)}{number}{unused}")
  }

  Console.print("  Confident: {answer.confident.map(id => places.full_name(id)) else "nowhere"}")
  if answer.question is some(question) {
    choices = question.choices.map(choice => choice.name else "none of these")
    Console.print("  Which {level_names[question.level]}: {choices.join(" or ")}?")
  }
}

fn main() {
  places = workshop()
  typed = Env.args().map(argument => argument.utf8_lossy())
  for query in if typed.is_empty() { samples } else { typed } {
    Console.print(query)
    print_answer(places, places.resolve(query, locate.Options { max_candidates: 2 }))
  }
}
