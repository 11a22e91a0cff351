fn keys(text: Str) -> Text { split(text).map(word => word.key).join("|") }

test "words are split at spaces and punctuation, and keep their spelling" {
  expect split(" Saint-Étienne,  (Loire)").map(word => word.text) == ["Saint", "Étienne", "Loire"]
  expect keys("a/b>c_d #4 St. Paul") == "a|b|c|d|4|st|paul"
  expect split(each("", " ", "?! - ' # +")).is_empty()
}

test "a key ignores case, accents, apostrophes and invisible characters" {
  expect keys("ÉTIENNE E\u{301}tienne Straße ΑΘΉΝΑ") == "etienne|etienne|strasse|αθηνα"
  expect keys("O'Fallon O’Fallon 'Tis Spring\u{ad}field") == "ofallon|ofallon|tis|springfield"
  expect keys("C C++ C# salt+pepper") == "c|c++|c#|salt|pepper"
}

test "digits of any script are read, without their leading zeros" {
  expect keys("007 0 00 100 A07 ４２ ٤٢ 1.05 1,001") == "7|0|0|100|a7|42|42|1.05|1,001"
}

test "only a whole number is a number" {
  numbers = split("42 -1 −2 3-4 (5) 6,").map(word => word.number else 0)
  expect numbers == [42, -1, -2, 3, 4, 5, 6]
  expect split("5th 221b 3.5 1,200 1/2 ½ 99999999999999999999").all(word => word.number is none)
}

test "words run together, but numbers don't" {
  expect run_together(split("New York")) == "newyork"
  expect run_together(split("Bay 1 2")) == "bay1 2"
}

test "any text splits into words that it contains" (text: Text) {
  expect split(text).all(word => not word.text.is_empty() and text.contains(word.text))
}
