import system { FakeStdout }

fn printed(query: Str) -> Text {
  places = workshop()
  var stdout = FakeStdout.new()
  with Console = edit stdout { print_answer(places, places.resolve(query)) }
  stdout.out.utf8_lossy()
}

test "a tie is printed with its question" {
  expect printed("paint").lines() == [
    "  100 Garage > North Shelf > Paint",
    "  100 Garage > South Shelf > Paint",
    "  Confident: Garage",
    "  Which piece of furniture: North Shelf or South Shelf?",
  ]
}

test "a number and the unused words are printed" {
  expect printed("drawer 14").lines() == [
    "  90 Basement > Steel Cabinet > Drawers #14",
    "  70 Garage > Workbench > Drawers (unused: 14)",
    "  Confident: Basement > Steel Cabinet > Drawers",
  ]
}
