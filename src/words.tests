// Keys and numbers are tested here too, since only `split` leads to them.
import ./characters { plain_form }

fn keys_in(text: Str) -> Text { split(text).map(word => word.key).join("|") }

fn numbers_in(text: Str) -> List<Int> { split(text).filter_map(word => word.number) }

test "words are split at spaces and punctuation, and keep their spelling" {
  expect split(" Saint-Étienne,  (Loire)").map(word => word.text) == ["Saint", "Étienne", "Loire"]
  expect split("O’Fallon −３．５ Café 東京").map(word => word.text)
    == ["O’Fallon", "−３．５", "Café", "東京"]
  expect keys_in("a/b>c_d #4 St. Paul") == "a|b|c|d|4|st|paul"
  expect split(each("", " ", "?! - ' # +", "\u{640}\u{640}", " \u{301}")).is_empty()
}

test "a key ignores case, accents, apostrophes and invisible characters" {
  expect keys_in("ÉTIENNE E\u{301}tienne Straße ΑΘΉΝΑ") == "etienne|etienne|strasse|αθηνα"
  expect keys_in("O'Fallon O’Fallon 'Tis Spring\u{ad}field") == "ofallon|ofallon|tis|springfield"
  expect keys_in("C C++ C# salt+pepper") == "c|c++|c#|salt|pepper"
}

test "two or more pluses, or a letter's #, stay with their word whatever follows" {
  (next, next_key) = each(("17", "17"), ("m", "m"), ("É", "e"), ("3.5", "3.5"), ("'11", "11"))
  for letter in "abcdefghijklmnopqrstuvwxyzABCDEFGHIJKLMNOPQRSTUVWXYZＣ".chars {
    for word in ["{letter}#", "{letter}＃", "{letter}++", "{letter}+++", "note{letter}++"] {
      expect split("in {word}{next}")[1].text == word
      expect keys_in("in {word}{next}") == "in|{keys_in(word)}|{next_key}"
    }
  }
}

test "any other + or # is a gap before a letter or a digit, and is kept at the end of a word" {
  (word, mark) = each(("c", "+"), ("apt", "#"), ("7", "#"), ("é", "#"), ("楼", "#"), ("c#", "#"))
  next = each("5", "m")
  expect keys_in("{word}{mark}{next}") == "{keys_in(word)}|{next}"
  expect keys_in("{word}{mark} {next}") == "{keys_in(word)}{mark}|{next}"
  expect keys_in("{word} {mark}{mark}{next}") == "{keys_in(word)}|{next}"
}

test "digits of any script are read, without their leading zeros" {
  expect keys_in("007 0 00 100 A07 ４２ ٤٢ 1.05 1,001") == "7|0|0|100|a7|42|42|1.05|1,001"
}

test "only a whole number is a number" {
  values = split("42 -1 −2 3-4 (5) 6,").map(word => word.number else 0)
  expect values == [42, -1, -2, 3, 4, 5, 6]
  expect split("5th 221b 3.5 1,200 1/2 ½ 99999999999999999999").all(word => word.number is none)
}

test "any number is read back, in any script and with any leading zeros" (number: Int) {
  zero = each('0', '٠', '०', '０', '𝟎')
  digits = each("", "0", "0".repeat(30)) + "{number}".trim_prefix("-")
  var text = if number < 0 { "-" } else { "" }
  for digit in digits.bytes {
    text.push_char(try Char.of(u32(Int(zero) + Int(digit - '0'))))
  }

  expect numbers_in("at {text}, please") == [number] and keys_in(text) == "{number}"
}

test "a number that's too large for an Int has no value" {
  expect numbers_in("9223372036854775807 -9223372036854775808")
    == [Int.max_value(), Int.min_value()]
  expect numbers_in("9223372036854775808 -9223372036854775809 18446744073709551621").is_empty()
}

test "digits that were typed apart don't make one number" {
  expect numbers_in(each("5'6", "5’6\"", "5ʼ6", "1'200", "10²", "①②", "1\u{640}2")).is_empty()
  expect keys_in("5'6 10² 1½ 90's m² B₁₂ x¹⁰") == "5 6|10 2|1 1/2|90s|m2|b12|x10"
  expect numbers_in("⑫ 5' 6ʼ 1\u{200b}2") == [12, 5, 6, 12]
}

test "no visible character vanishes from a number, or turns into one of its digits" {
  set_time_limit(120s)
  for code in 0..0x20000 {
    c = Char.of(u32(code)) else continue
    if unicode.is_digit(c) or unicode.is_default_ignorable(c) { continue }
    for word in split("7{c}7") {
      expect word.number == 7 or (word.number is none and not word.is_number())
    }
  }
}

test "a decimal, a fraction or a grouped number isn't cut into whole numbers" {
  expect numbers_in(
    each("３．５", "１，２００", "１\u{ff0f}２", "٣٫٥", "١٬٢٠٠", "1\u{2044}2", "1\u{2215}2")
  ).is_empty()
  expect numbers_in(each(".5", "bin .5", "(.5)", "-.5")).is_empty()
  expect keys_in("３．５ ٣٫٠٥ ١٬٢٠٠ ½ -.5 1-.5") == "3.5|3.05|1,200|1/2|-.5|1|.5"
  expect numbers_in("No.5 6. 7, 8 ...9") == [5, 6, 7, 8, 9]
}

test "a minus sign is kept wherever it can't be a hyphen" {
  expect numbers_in(each("(-5)", "[−5]", "garage,-5", "floor:-5", "garage/-5", "－５", "at –5"))
    == [-5]
  expect numbers_in("floor{each(";", "=", ">", "，", "（")}-5") == [-5]
  expect numbers_in(each("a-5", "a - 5", "No.-5", "(a)-5", "a--5", "a–5")) == [5]
  expect numbers_in(each(`"a"-5`, "“a”-5", "C++-5", "a—5", "a\u{2011}5")) == [5]
  expect numbers_in(each("5%-6%", `5'-6"`, `5"-6"`, "5°-6°", "5€-6€")) == [5, 6]
  expect numbers_in(each(`a "-5"`, "a|-5", "a_-5", "a→-5", "a、-5", "a \u{2011}5", "a —5")) == [-5]
}

// Every character that's a mark, a symbol or a space.
fn all_marks() -> List<Char> {
  all = List.filled_by(0x20000, code => Char.of(u32(code))).filter_map(c => c)
  all.filter(c => unicode.category(c).label[0] is 'P' | 'S' | 'Z')
}

test "no mark before a number takes its sign or its point away" {
  set_time_limit(120s)
  for c in all_marks() {
    expect numbers_in("at {c}-5") == [-5] or plain_form(c) is '.' | '-'
    expect numbers_in("at {c}.5").is_empty() or plain_form(c) == '.'
  }
}

test "a wide, small or raised form of a mark does what the plain one does" {
  set_time_limit(120s)
  for c in all_marks() {
    [plain] = unicode.nfkc("{c}").char_list() else continue
    if not unicode.is_punctuation_or_symbol(plain) { continue }
    for (before, after) in [("", "5"), ("3", "5"), ("a", "-5"), ("c", ""), ("o", "f")] {
      expect keys_in("{before}{c}{after}") == keys_in("{before}{plain}{after}")
    }
  }
}

test "invisible characters change no word, wherever they are" {
  text = "-12 3.5 O'Fallon C++ 4-5 .5"
  at = each(0..=text.size)
  hidden = "{text[..at]}{each("\u{200e}", "\u{200b}\u{ad}")}{text[at..]}"
  expect keys_in(hidden) == keys_in(text) and numbers_in(hidden) == [-12, 4, 5]
}

test "words run together, but numbers don't" {
  expect run_together(split("New York")) == "newyork"
  expect run_together(split("Bay 1 2")) == "bay1 2"
}

test "any text splits into words that it contains" (text: Text) {
  expect split(text).all(word => not word.text.is_empty() and text.contains(word.text))
}
