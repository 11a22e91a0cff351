// Each row of README.md's table of scores, on both sides of its limits.
import ./atlas { score }

test "the same word earns 100" {
  expect score("Québec", each("Québec", "QUEBEC")) == 100
  expect score("221B", "221b") == 100
}

test "a prefix of three or more letters earns 70" {
  expect score("Portland", each("por", "portl", "portla")) == 70
  expect score("Portland", each("po", "land")) is none
}

test "one typo earns 70, if the longer word has four letters" {
  expect score("Main", each("man", "maiin", "mein", "mian")) == 70
  expect score("Elm", "elms") == 70
  expect score("Elm", each("elk", "lm", "eml")) is none
}

test "two typos earn 50, if the longer word has eight letters" {
  expect score("Portland", each("purtlend", "prtlnd", "oprtladn", "xportlandz")) == 50
  expect score("Boston", "bosstonn") == 50
  expect score("Chicago", "chikako") is none
  expect score("Portland", "purtlent") is none
}

test "an abbreviation earns 40, beside a closer word" {
  expect score("Sunset Boulevard", "blvd sunset") == 40 + 100
  expect score("Portland Road", "rd purtlend") == 40 + 50
  expect score("Sunset Boulevard", each("blvd", "s blvd")) is none
}

test "one or two letters that are alone as part of a name earn 40" {
  expect score("St. Louis N Ул", each("st", "n", "ул")) == 40 - 10
  expect score("St. Louis", "st louis") == 200 + 5
  expect score("MO", "mo") == 100
  expect score("Elm B2 東京", each("elm", "b2", "東京")) == 100 - 10
}

test "a number earns 30 in a name, and 20 in a range" {
  expect score("66", each("66", "066")) == 30
  expect score("-1", "-1") == 30
  expect score("99999999999999999999", "99999999999999999999") == 30
  expect score("66", "566") == 20
  expect score("66", each("6", "67", "666", "-66")) is none
}

test "each two neighbors in the name's order add 5" {
  expect score("Old Mill Road", "old mill road") == 300 + 5 + 5
  expect score("Old Mill Road", "mill road old") == 300 + 5
  expect score("Old Mill Road", each("road mill old", "old road mill")) == 300
}

test "part of a name loses 10, however much is missing" {
  expect score("Old Mill Road", "mill") == 100 - 10
  expect score("Old Mill Road", "old road") == 200 - 10
}

test "a whole name with other gaps loses 15" {
  expect score("Old Mill Road", "oldmillroad") == 100 - 15
  expect score("Old Mill Road", "oldmi llroad") == 200 - 15
  expect score("A7", "a 7") == 100 + 30 - 15
  expect score("Old Mill Road", "millroad") is none
}
