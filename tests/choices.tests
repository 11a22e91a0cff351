// A limit on how many choices a question has.
import locate { Answer, Choice, Hierarchy, Options }
import ./atlas { asked, show, tree_of }

// Shop is 0, its rooms are 1 to 5, and their Screws are 6 to 13. Any `loose` ones are in no room.
fn shop(loose: Size = 0) -> Hierarchy {
  var places = Hierarchy.new()
  root = places.add("Shop")
  rooms = ["Attic", "Basement", "Garage", "Kitchen", "Shed"].map(name => places.add(name, root))
  for at in [0, 1, 2, 3, 4, 2, 4, 2] { _ = places.add("Screws", rooms[at]) }
  for _ in 0..loose { _ = places.add("Screws", root, level: 2) }
  places
}

test "choices that fit the limit are all shown" {
  expect asked("screws", shop(), each(none, some(5), some(9), some(2.pow(56))))
    == "1: Garage(8 11 13) Shed(10 12) Attic(6) Basement(7) Kitchen(9)"
}

test "the choices that don't fit become the other choice" {
  expect asked("screws", shop(), 4) == "1: Garage(8 11 13) Shed(10 12) Attic(6) other(7 9)"
  expect asked("screws", shop(), 3) == "1: Garage(8 11 13) Shed(10 12) other(6 7 9)"
}

test "a limited question is about all of the best places, however few are listed" {
  places = shop()
  options = Options { max_choices: each(3, 4) }
  answer = places.resolve("screws", options)
  expect answer.best.map(id => Int(id)) == [6, 7, 8, 9, 10, 11, 12, 13]
  expect answer.confident.map(id => Int(id)) == 0
  expect places.resolve("screws", Options { ..options, max_candidates: 1 }).question
    == answer.question
}

test "the other choice is last however large it is, and leads to the next question" {
  places = shop()
  var question = places.resolve("screws", Options { max_choices: 2 }).question
  for expected in [
    "1: Garage(8 11 13) other(6 7 9 10 12)",
    "1: Shed(10 12) other(6 7 9)",
    "1: Attic(6) other(7 9)",
    "1: Basement(7) Kitchen(9)",
  ] {
    expect show(question) == expected
    question = places.question((try question).choices[1].places, max_choices: 2)
  }

  expect question is none
}

fn asked_about(numbers: [Int], max_choices: Size) -> Text {
  places = shop()
  screws = places.resolve("screws").best
  show(places.question(numbers.map(number => screws[number - 6]), max_choices))
}

test "the other choice's places keep the order of the list that was given" {
  expect asked_about([9, 7, 6], 2) == "1: Kitchen(9) other(7 6)"
  expect asked_about([12, 13, 6, 11, 10, 8], 2) == "1: Garage(13 11 8) other(12 6 10)"
}

test "a list may be empty, or repeat a place" {
  expect asked_about([], 2) == "none" and asked_about([7, 7], 2) == "none"
  expect asked_about([9, 7, 6, 7, 9], 2) == "1: Kitchen(9 9) other(7 6 7)"
}

test "without room for two choices, nothing is asked and the rest of the answer stays" {
  limit = each(0, 1)
  expect shop().resolve("screws", Options { max_choices: limit })
    == Answer { ..shop().resolve("screws"), question: none }
  expect asked_about([9, 7, 6], limit) == "none"
}

test "a limit makes no question where there's no tie" {
  answer = shop().resolve("screws kitchen", Options { max_choices: 3 })
  expect answer.confident.map(id => Int(id)) == 9 and answer.question is none
}

test "the nameless choice is shown or folded in like a named one" {
  expect asked("screws", shop(loose: 2), 4) == "1: Garage(8 11 13) Shed(10 12) (14 15) other(6 7 9)"
  expect asked("screws", shop(loose: 2), 3) == "1: Garage(8 11 13) Shed(10 12) other(6 7 9 14 15)"
}

test "the level is the one that does best with the choices that there's room for" {
  bins: List<Text> = ["North/N1", "North/N2", "North/N3", "South/S1", "South/S2", "South/S3"]
  places = tree_of(bins.map(bin => "{bin}/Screws"))
  expect asked("screws", places, none) == "1: N1(2) N2(4) N3(6) S1(9) S2(11) S3(13)"
  expect asked("screws", places, 4) == "1: N1(2) N2(4) N3(6) other(9 11 13)"

  // With three choices, the bins do only as well as the wings, which are nearer the root.
  expect asked("screws", places, each(2, 3)) == "0: North(2 4 6) South(9 11 13)"
}

fn is_answered(places: Hierarchy, options: Options) -> Bool {
  _ = places.resolve("screws", options) catch _ { return false }
  true
}

test "a limit doesn't change how many steps a query needs" {
  places = shop()
  var needed = 1
  while not is_answered(places, Options { max_steps: needed }) { needed += 1 }

  max_choices = each(0..=5)
  expect is_answered(places, Options { max_steps: needed, max_choices })
  expect not is_answered(places, Options { max_steps: needed - 1, max_choices })
}

test "a caller with no limit needn't know of the other choice" {
  answer = shop().resolve("screws")
  expect (try answer.question).choices[2] == Choice { name: "Attic", places: [answer.best[0]] }
}
