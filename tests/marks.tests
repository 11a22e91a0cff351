// Names that differ only in a + or a #.
import locate { Detail, Vocabulary }
import ./atlas { sole_best, tree_of, verdict }

const books: List<Text> = ["Books/C", "Books/C++", "Books/C#"]

test "a query keeps its marks before a version number" {
  (query, book, version) = each(("c#10", "Books/C#", "10"), ("c++17", "Books/C++", "17"))
  expect verdict(query, tree_of(books)) == [book]
  expect tree_of(books).resolve(query).unused == [version]
}

test "a name keeps its marks before a digit or a letter" {
  chords = tree_of(["Chords/Cm/Chart", "Chords/C#m/Chart", "Chords/Dm/Chart"])
  question = chords.resolve("chart").question else panic("the charts tie")
  expect question.choices.map(choice => choice.name else "none") == ["Cm", "C#m", "Dm"]
  expect sole_best("c++", tree_of(["C++17"])) == ("C++17", 90, [])
}

test "one plus between words is a gap, and so is a # after a longer word" {
  places = tree_of(books, Vocabulary.new(labels: ["apt"]))
  expect places.resolve("salt+pepper").words == ["salt", "pepper"]
  expect places.resolve("Apt#5").details == [Detail { label: "Apt", value: "5" }]
}

test "C, C++ and C# stay different before any version, with or without a gap" {
  languages: List<Text> = ["C", "C++", "C#"]
  version = each("7", "17", "03", "7.3", "2x", "１７")
  (name_gap, query_gap) = (each("", " "), each("", " ", "-"))
  names = languages.map(language => "{language}{name_gap}{version}")
  for at, language in languages {
    query = "{language}{query_gap}{version}"
    expect verdict(query, tree_of(names)) == [names[at]]
    for other in names.filter(name => name != names[at]) {
      expect verdict(query, tree_of([other])) == ["none"]
    }
  }
}

test "a letter abbreviates its marked forms, but not before a version" {
  places = tree_of(["C 11", "C++17", "C# Primer"])
  expect verdict("c 17", places) == ["none"]
  expect sole_best("c primer", places) == ("C# Primer", 145, [])
}
