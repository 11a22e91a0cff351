// Splits names and queries into words.
import unicode
import ./characters { is_word_char, visible_chars }
import ./keys
import ./numbers

// `text` is the word as it was written, and `key` is what it's compared by.
// `number` is its value, if it's a whole number that fits in an Int and no label owns it.
pub data Word { text: Text, key: Text, number: Int?, is_in_detail: Bool = false }
  where number is none or not is_in_detail

fn Word.new(text: Str, chars: [Char]) -> Word {
  claim if result.number is some(number) { numbers.spells(chars, number) }

  Word { text, key: keys.key_of(chars), number: numbers.whole_number(chars) }
}

// Whether the word is a whole number, even one that's too large for an Int.
pub fn Word.is_number(self) -> Bool {
  digits = @key.trim_prefix("-")
  not digits.is_empty() and digits.bytes.all(byte => byte.is_digit())
}

pub fn Word.has_digit(self) -> Bool { @key.bytes.any(byte => byte.is_digit()) }

// The key has no accents, but it spells some letters as two, such as ß.
pub fn Word.is_single_letter(self) -> Bool { is_one_letter(@key) or is_one_letter(@text) }

fn is_one_letter(text: Str) -> Bool {
  text.char_count() == 1 and text.chars.all(c => unicode.is_letter(c))
}

pub fn split(text: Str) -> List<Word> {
  claim every word in result {
    if word.number is some(number) { numbers.is_typed_in(text, number) }
  }

  // A word with no key would run together with any name, and earn points for nothing.
  claim every word in result { not word.key.is_empty() }
  claim every word in result { not word.is_in_detail }

  (chars, offsets) = visible_chars(text)
  var words = List<Word>(), start = 0
  for at in 0..chars.size + 1 {
    invariant 0 <= start <= at and not numbers.joins_number(chars, start - 1)

    end = match role_of(chars, start, at) {
      :inside => continue
      :last => at + 1
      :gap => at
    }

    if start < end {
      word = Word(text[offsets[start].0..offsets[end - 1].1], chars[start..end])
      if not word.key.is_empty() { words.push(word) }
    }

    start = at + 1
  }

  words
}

// What a character is to the word before it. A `last` one ends that word, whatever follows.
type Role = inside | last | gap

// `start` is where the word so far began, which is `at` if there's none.
fn role_of(chars: [Char], start: Size, at: Size) -> Role {
  claim if numbers.joins_number(chars, at) { result == :inside }

  c = chars.get(at) else return :gap
  next = chars.get(at + 1) else ' '
  is_inside = match c {
    '+' | '#' => return role_of_plus_or_hash(chars[start..at], c, next)
    '.' | ',' | '/' | '-' => numbers.is_mark_in_number(chars, at)
    '\'' => start < at and is_word_char(next)
    else => is_word_char(c)
  }

  if is_inside { :inside } else { :gap }
}

// C, C++ and C# are different names, so a + or # at the end of a word is kept. Before a letter or a
// digit it's a gap, as in "salt+pepper" and "apt#5". But the last of several pluses, or a single
// letter's #, is kept even there and ends its word, as in "c++17" and "c#10".
fn role_of_plus_or_hash(word: [Char], mark: Char, next: Char) -> Role {
  if word.is_empty() { return :gap }

  ends_word = if mark == '+' { word.last() == '+' } else { word is [letter] and is_a_to_z(letter) }
  if ends_word and next != mark { return :last }
  if is_word_char(next) { :gap } else { :inside }
}

// A full-width letter counts, and one with an accent doesn't.
fn is_a_to_z(c: Char) -> Bool { unicode.nfkc("{c}").char_list() is ['a'..='z' | 'A'..='Z'] }

pub fn are_outside_details(run: [Word]) -> Bool { run.all(word => not word.is_in_detail) }

// Returns the words' keys with nothing between them, so that "New York" equals "Newyork".
pub fn run_together(words: [Word]) -> Text {
  var joined = ""
  for word in words { keys.run_on(edit joined, word.key) }
  joined
}
