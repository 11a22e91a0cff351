// Splits names and queries into words, and reduces each word to the form that's compared.
import text_search
import unicode

const raised_digits: List<Char> = "⁰¹²³⁴⁵⁶⁷⁸⁹".char_list()

// `text` is the word as it was written, and `key` is what it's compared by.
// `number` is its value, if it's a whole number that fits in an Int and no label owns it.
pub data Word { text: Text, key: Text, number: Int?, is_in_detail: Bool = false }
  where number is none or not is_in_detail

fn Word.new(text: Str, chars: [Char]) -> Word {
  claim if result.number is some(number) { spells(chars, number) }

  Word { text, key: key_of(chars), number: whole_number(chars) }
}

// Whether the word is a whole number, even one that's too large for an Int.
pub fn Word.is_number(self) -> Bool {
  digits = @key.trim_prefix("-")
  not digits.is_empty() and digits.bytes.all(byte => byte.is_digit())
}

pub fn Word.has_digit(self) -> Bool { @key.bytes.any(byte => byte.is_digit()) }

// The key has no accents, but it spells some letters as two, such as ß.
pub fn Word.is_single_letter(self) -> Bool { is_one_letter(@key) or is_one_letter(@text) }

fn is_one_letter(text: Str) -> Bool {
  text.char_count() == 1 and text.chars.all(c => unicode.is_letter(c))
}

pub fn split(text: Str) -> List<Word> {
  claim every word in result {
    if word.number is some(number) { is_typed_in(text, number) }
  }

  // A word with no key would run together with any name, and earn points for nothing.
  claim every word in result { not word.key.is_empty() }
  claim every word in result { not word.is_in_detail }

  (chars, offsets) = visible_chars(text)
  var words = List<Word>(), start = 0
  for at in 0..chars.size + 1 {
    invariant 0 <= start <= at and not joins_number(chars, start - 1)

    var end = at
    if at < chars.size {
      if is_closing_mark(chars, start, at) {
        end += 1
      } else if is_in_word(chars, at, follows_word: start < at) {
        continue
      }
    }

    if start < end {
      word = Word(text[offsets[start].0..offsets[end - 1].1], chars[start..end])
      if not word.key.is_empty() { words.push(word) }
    }

    start = at + 1
  }

  words
}

pub fn are_outside_details(run: [Word]) -> Bool { run.all(word => not word.is_in_detail) }

// Returns the words' keys with nothing between them, so that "New York" equals "Newyork".
pub fn run_together(words: [Word]) -> Text {
  var joined = ""
  for word in words { run_on(edit joined, word) }
  joined
}

// Adds one more word to some that were run together. Digits are kept apart, since "1 2" isn't "12".
pub fn run_on(edit joined: Text, word: Word) {
  if ends_in_digit(joined) and word.key.get(0) is some(first) and first.is_digit() {
    joined.push(' ')
  }

  joined.add(word.key)
}

// Returns the characters that a reader would see, and where each starts and ends in `text`.
fn visible_chars(text: Str) -> (List<Char>, List<(Int, Int)>) {
  var chars = List<Char>(), offsets = List<(Int, Int)>()
  for (start, c) in unicode.char_indices(text) {
    if unicode.is_default_ignorable(c) { continue }
    chars.push(plain_form(c))
    offsets.push((start, start + c.utf8_size()))
  }

  (chars, offsets)
}

// Returns the ASCII form of a typeset, full-width or Arabic mark, and any other character as it is.
fn plain_form(c: Char) -> Char {
  if Int(c) < 128 { return c }
  if not is_word_char(c) and unicode.nfkc("{c}").char_list() is [mark] and not is_word_char(mark) {
    return ascii_mark(mark)
  }

  ascii_mark(c)
}

// The marks that can be inside a word or a number, which Unicode gives no plainer form.
table ascii_mark(c: Char) -> Char {
  '\u{66b}'                => '.'
  '\u{66c}'                => ','
  '\u{2044}' or '\u{2215}' => '/'
  '\u{2010}'..='\u{2015}'  => '-'
  '\u{2212}' or '\u{2796}' => '-'
  '’' or 'ʼ'               => '\''
  else                     => c
}

fn is_word_char(c: Char) -> Bool { unicode.category(c).label[0] is 'L' | 'M' | 'N' }

// Whether the character at `at` is the last of the word that began at `start`, even if a letter or
// a digit follows. So "c++17" and "c#10" keep their marks, but "salt+pepper" and "apt#5" don't.
fn is_closing_mark(chars: [Char], start: Size, at: Size) -> Bool {
  if start == at or chars.get(at + 1) == chars[at] { return false }

  match chars[at] {
    '+' => chars[at - 1] == '+'
    '#' => chars[start..at] is [letter] and is_a_to_z(letter)
    else => false
  }
}

// A full-width letter counts, and one with an accent doesn't.
fn is_a_to_z(c: Char) -> Bool { unicode.nfkc("{c}").char_list() is ['a'..='z' | 'A'..='Z'] }

// Whether the character at `at` is part of a word, and not a gap between two.
fn is_in_word(chars: [Char], at: Size, follows_word: Bool) -> Bool {
  claim if joins_number(chars, at) { result }

  before = chars.get(at - 1) else ' '
  after = chars.get(at + 1) else ' '
  match chars[at] {
    // Splitting "3.5", "1,200" or "-5" would offer the ranges a number that nobody typed.
    '.' => is_numeral(after)
      and (is_numeral(before) or before == '-' or can_begin_number(chars, at))
    ',' | '/' => is_numeral(before) and is_numeral(after)
    '-' => starts_with_number(chars[at + 1..]) and can_begin_number(chars, at)
    '+' | '#' => follows_word and not is_word_char(after)  // C, C++ and C# are different names.
    '\'' => follows_word and is_word_char(after)
    c => is_word_char(c)
  }
}

// Whether `c` is a digit, or a symbol such as ² or ⑫.
fn is_numeral(c: Char) -> Bool { unicode.is_digit(c) or unicode.category(c).label == "No" }

// A dash that hangs on a word is a hyphen, as in "A-7" or "10%-20%", and such a point is a period,
// as in "No.5". Any other can begin a number.
fn can_begin_number(chars: [Char], at: Size) -> Bool {
  claim if at <= chars.size and ends_in_gap(chars[..at]) { result }

  for c in reverse chars[..at] {
    if c.is_space() { return true }
    if is_word_char(c) or c is '.' | '-' { return false }
    if not can_end_word(c) { return true }
  }

  true
}

// Whether `c` is a closing bracket, a quote, a unit or the like.
fn can_end_word(c: Char) -> Bool {
  unicode.category(c).label is "Pe" | "Pf" | "Pi" | "Sc" | "Sk" | "So"
    or c is '\'' | '"' | '′' | '\u{2033}' | '%' | '+' | '#' | '*' | '!' | '?'
}

fn starts_with_number(chars: [Char]) -> Bool {
  is_numeral(chars.get(if chars.first() == '.' { 1 } else { 0 }) else ' ')
}

// This reads the word as it was typed, since folding it can make digits that weren't there.
fn whole_number(word: [Char]) -> Int? {
  claim if result is some(number) { spells(word, number) }
  claim if result is none {
    every number: Int { not spells(word, number) }
  }

  if word is [symbol] and symbol_value(symbol) is some(value) { return value }

  is_negative = word.first() == '-'
  digits = if is_negative { word[1..] } else { word }
  if digits.is_empty() { return none }

  var number = 0
  for at, c in digits {
    invariant if at == 0 { number == 0 }
    invariant at == 0 or value_of(digits[..at]) == if is_negative { -number } else { number }

    proof more_digits_are_no_less(digits, at + 1)
    digit = try unicode.digit_value(c)
    tens = try number.checked_mul(10)
    number = try tens.checked_add(if is_negative { -digit } else { digit })
  }

  number
}

// Returns the value of a character that's a whole number by itself, such as ⑫.
fn symbol_value(c: Char) -> Int? {
  if unicode.category(c).label == "No" { unicode.nfkc("{c}").to_int() } else { none }
}

// Digits that weren't typed as one number get a space between them, so that "5'6" isn't "56".
fn key_of(word: [Char]) -> Text {
  var key = "", follows_digit = false
  for c in folded(with_numbers_closed(word)).chars {
    if unicode.digit_value(c) is some(digit) {
      if not follows_digit and ends_in_digit(key) { key.push(' ') }
      if ends_in_leading_zero(key) { _ = key.pop() }
      key.add_int(digit)
    } else if c != '\'' {
      key.push_char(plain_form(c))
    }

    follows_digit = unicode.is_digit(c)
  }

  key
}

fn folded(text: Str) -> Text {
  if text.is_ascii() { return text.lower_ascii() }
  text_search.fold(unicode.fold_full(unicode.nfkc(text)))
}

// Puts an apostrophe after each number, or folding would turn "10²" into "102".
fn with_numbers_closed(word: [Char]) -> Text {
  var text = ""
  for at, c in word {
    text.push_char(c)
    is_number = unicode.category(c).label[0] == 'N'
    if is_number and not are_like_digits(c, word.get(at + 1) else ' ') { text.push('\'') }
  }

  text
}

// Whether both are plain digits, both are raised, or both are lowered as in "B₁₂".
fn are_like_digits(a: Char, b: Char) -> Bool {
  (unicode.is_digit(a) and unicode.is_digit(b))
    or (raised_digits.has(a) and raised_digits.has(b))
    or (a is '₀'..='₉' and b is '₀'..='₉')
}

fn ends_in_digit(key: Str) -> Bool { key.bytes.last() is some(last) and last.is_digit() }

// Whether a zero at the end of `key` begins a number. One after a decimal point or a comma doesn't.
fn ends_in_leading_zero(key: Str) -> Bool {
  key.ends_with("0") and key.get(key.size - 2) is not some('0'..='9' | '.' | ',')
}

// Whether `number` is written in `text`, and not just as a piece of something longer.
pub spec fn is_typed_in(text: Str, number: Int) -> Bool {
  has_number(visible_chars(text).0, number)
}

spec fn has_number(chars: [Char], number: Int) -> Bool {
  any start in 0..chars.size {
    any end in start + 1..=chars.size { has_number_at(chars, start, end, number) }
  }
}

spec fn has_number_at(chars: [Char], start: Int, end: Int, number: Int) -> Bool {
  0 <= start < end <= chars.size
    and spells(chars[start..end], number)
    and not joins_number(chars, start - 1)
    and not joins_number(chars, end)
}

// Whether a number beside the character at `at` would mean something else without it. That's so of
// a letter, a digit, a mark between two digits, and a sign or a point that hangs on no word.
spec fn joins_number(chars: [Char], at: Int) -> Bool {
  c = chars.get(at) else return false
  has_digit_before = is_any_digit(chars.get(at - 1) else ' ')
  has_digit_after = is_any_digit(chars.get(at + 1) else ' ')
  match c {
    '.' => has_digit_after and (has_digit_before or ends_in_gap(chars[..at]))
    ',' | '/' => has_digit_after and has_digit_before
    '-' => has_digit_after and ends_in_gap(chars[..at])
    '+' | '#' | '\'' => false
    else => is_word_char(c)
  }
}

spec fn is_any_digit(c: Char) -> Bool { unicode.is_digit(c) or unicode.category(c).label == "No" }

// Whether there's been no letter, digit, point or dash since the last space, or since the start.
spec fn ends_in_gap(chars: [Char]) -> Bool {
  c = chars.last() else return true
  c.is_space()
    or (not is_word_char(c) and c != '.' and c != '-' and ends_in_gap(chars[..chars.size - 1]))
}

spec fn spells(word: [Char], number: Int) -> Bool {
  if word.size == 1 and symbol_value(word[0]) is some(value) { return value == number }
  if word.first() == '-' { value_of(word[1..]) == -number } else { value_of(word) == number }
}

// It's none unless there's at least one digit, and nothing else.
spec fn value_of(digits: [Char]) -> Int? {
  claim if result is some(value) { value >= 0 }

  last = try digits.last()
  units = try unicode.digit_value(last)
  if digits.size == 1 { units } else { (try value_of(digits[..digits.size - 1])) * 10 + units }
}

proof fn more_digits_are_no_less(digits: [Char], count: Int) {
  require 1 <= count <= digits.size
  claim if value_of(digits) is some(all) { value_of(digits[..count]) is some(part) and part <= all }
}
