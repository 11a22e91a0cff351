// Splits names and queries into words, and reduces each word to the form that's compared.
import text_search
import unicode

// `text` is the word as it was written, and `key` is what it's compared by.
// `number` is its value, if it's a whole number that fits in an Int.
pub data Word { text: Text, key: Text, number: Int? }

fn Word.new(text: Str) -> Word {
  key = key_of(text)
  Word { text, key, number: key.to_int() }
}

// Whether the word is a whole number, even one that's too large for an Int.
pub fn Word.is_number(self) -> Bool {
  digits = @key.trim_prefix("-")
  not digits.is_empty() and digits.bytes.all(byte => byte.is_digit())
}

pub fn split(text: Str) -> List<Word> {
  chars = text.char_list()
  var words = List<Word>(), current = ""
  for at, c in chars {
    if is_word_char(c) or joins_word(chars, at, is_in_word: not current.is_empty()) {
      current.push_char(c)
    } else if not current.is_empty() {
      words.push(Word(current))
      current = ""
    }
  }

  if not current.is_empty() { words.push(Word(current)) }
  words
}

// Returns the words' keys with nothing between them, so that "New York" equals "Newyork".
pub fn run_together(words: [Word]) -> Text {
  var joined = ""
  for word in words { run_on(edit joined, word) }
  joined
}

// Adds one more word to some that were run together. Digits are kept apart, since "1 2" isn't "12".
pub fn run_on(edit joined: Text, word: Word) {
  ends_in_digit = joined.bytes.last() is some(last) and last.is_digit()
  if ends_in_digit and word.key.get(0) is some(first) and first.is_digit() { joined.push(' ') }
  joined.add(word.key)
}

fn is_word_char(c: Char) -> Bool {
  unicode.category(c).label[0] is 'L' | 'M' | 'N' and not unicode.is_default_ignorable(c)
}

// Whether the punctuation at `at` is part of a word, and not a gap between two.
fn joins_word(chars: [Char], at: Size, is_in_word: Bool) -> Bool {
  before = chars.get(at - 1) else ' '
  after = chars.get(at + 1) else ' '
  match chars[at] {
    // Splitting "3.5" or "1,200" would offer the ranges a number that nobody typed.
    '.' | ',' | '/' => unicode.is_digit(before) and unicode.is_digit(after)
    '-' | '−' => before.is_space() and unicode.is_digit(after)
    '+' | '#' => is_in_word and not is_word_char(after)  // C, C++ and C# are different names.
    c => is_silent(c) and is_in_word and is_word_char(after)
  }
}

// Apostrophes and invisible characters, which people leave out.
fn is_silent(c: Char) -> Bool { c is '\'' | '’' | 'ʼ' or unicode.is_default_ignorable(c) }

fn key_of(word: Str) -> Text {
  var key = ""
  for c in text_search.fold(unicode.fold_full(unicode.nfkc(word))).chars {
    if unicode.digit_value(c) is some(digit) {
      if ends_in_leading_zero(key) { _ = key.pop() }
      key.add_int(digit)
    } else if not is_silent(c) {
      key.push_char(if c == '−' { '-' } else { c })
    }
  }

  key
}

// Whether a zero at the end of `key` begins a number. One after a decimal point or a comma doesn't.
fn ends_in_leading_zero(key: Str) -> Bool {
  key.ends_with("0") and key.get(key.size - 2) is not some('0'..='9' | '.' | ',')
}
