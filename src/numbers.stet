// Reads whole numbers, and decides which marks belong to a number.
import unicode
import ./characters { is_numeral, is_word_char, visible_chars }

// Whether the character at `at` is a sign, a point, a comma or a slash that belongs to a number.
// Splitting "3.5", "1,200" or "-5" would offer the ranges a number that nobody typed.
pub fn is_mark_in_number(chars: [Char], at: Size) -> Bool {
  claim if joins_number(chars, at) and chars[at] is '.' | ',' | '/' | '-' { result }

  before = chars.get(at - 1) else ' '
  after = chars.get(at + 1) else ' '
  match chars[at] {
    '.' => is_numeral(after)
      and (is_numeral(before) or before == '-' or can_begin_number(chars, at))
    ',' | '/' => is_numeral(before) and is_numeral(after)
    '-' => starts_with_number(chars[at + 1..]) and can_begin_number(chars, at)
    else => false
  }
}

// A dash that hangs on a word is a hyphen, as in "A-7" or "10%-20%", and such a point is a period,
// as in "No.5". Any other can begin a number.
fn can_begin_number(chars: [Char], at: Size) -> Bool {
  claim if at <= chars.size and ends_in_gap(chars[..at]) { result }

  for c in reverse chars[..at] {
    if c.is_space() { return true }
    if is_word_char(c) or c is '.' | '-' { return false }
    if not can_end_word(c) { return true }
  }

  true
}

// Whether `c` is a closing bracket, a quote, a unit or the like.
fn can_end_word(c: Char) -> Bool {
  unicode.category(c).label is "Pe" | "Pf" | "Pi" | "Sc" | "Sk" | "So"
    or c is '\'' | '"' | '′' | '\u{2033}' | '%' | '+' | '#' | '*' | '!' | '?'
}

fn starts_with_number(chars: [Char]) -> Bool {
  is_numeral(chars.get(if chars.first() == '.' { 1 } else { 0 }) else ' ')
}

// This reads the word as it was typed, since making its key can add digits.
pub fn whole_number(word: [Char]) -> Int? {
  claim if result is some(number) { spells(word, number) }
  claim if result is none {
    every number: Int { not spells(word, number) }
  }

  if word is [symbol] and symbol_value(symbol) is some(value) { return value }

  is_negative = word.first() == '-'
  digits = if is_negative { word[1..] } else { word }
  if digits.is_empty() { return none }

  var number = 0
  for at, c in digits {
    invariant if at == 0 { number == 0 }
    invariant at == 0 or value_of(digits[..at]) == if is_negative { -number } else { number }

    proof more_digits_are_no_less(digits, at + 1)
    digit = try unicode.digit_value(c)
    tens = try number.checked_mul(10)
    number = try tens.checked_add(if is_negative { -digit } else { digit })
  }

  number
}

// Returns the value of a character that's a whole number by itself, such as ⑫.
fn symbol_value(c: Char) -> Int? {
  if unicode.category(c).label == "No" { unicode.nfkc("{c}").to_int() } else { none }
}

// Whether `number` is written in `text`, and not just as a piece of something longer.
pub spec fn is_typed_in(text: Str, number: Int) -> Bool {
  has_number(visible_chars(text).0, number)
}

spec fn has_number(chars: [Char], number: Int) -> Bool {
  any start in 0..chars.size {
    any end in start + 1..=chars.size { has_number_at(chars, start, end, number) }
  }
}

spec fn has_number_at(chars: [Char], start: Int, end: Int, number: Int) -> Bool {
  0 <= start < end <= chars.size
    and spells(chars[start..end], number)
    and not joins_number(chars, start - 1)
    and not joins_number(chars, end)
}

// Whether a number beside the character at `at` would mean something else without it. That's so of
// a letter, a digit, a mark between two digits, and a sign or a point that hangs on no word.
pub spec fn joins_number(chars: [Char], at: Int) -> Bool {
  c = chars.get(at) else return false
  has_digit_before = is_any_digit(chars.get(at - 1) else ' ')
  has_digit_after = is_any_digit(chars.get(at + 1) else ' ')
  match c {
    '.' => has_digit_after and (has_digit_before or ends_in_gap(chars[..at]))
    ',' | '/' => has_digit_after and has_digit_before
    '-' => has_digit_after and ends_in_gap(chars[..at])
    '+' | '#' | '\'' => false
    else => is_word_char(c)
  }
}

spec fn is_any_digit(c: Char) -> Bool { unicode.is_digit(c) or unicode.category(c).label == "No" }

// Whether there's been no letter, digit, point or dash since the last space, or since the start.
spec fn ends_in_gap(chars: [Char]) -> Bool {
  c = chars.last() else return true
  c.is_space()
    or (not is_word_char(c) and c != '.' and c != '-' and ends_in_gap(chars[..chars.size - 1]))
}

pub spec fn spells(word: [Char], number: Int) -> Bool {
  if word.size == 1 and symbol_value(word[0]) is some(value) { return value == number }
  if word.first() == '-' { value_of(word[1..]) == -number } else { value_of(word) == number }
}

// It's none unless there's at least one digit, and nothing else.
spec fn value_of(digits: [Char]) -> Int? {
  claim if result is some(value) { value >= 0 }

  last = try digits.last()
  units = try unicode.digit_value(last)
  if digits.size == 1 { units } else { (try value_of(digits[..digits.size - 1])) * 10 + units }
}

proof fn more_digits_are_no_less(digits: [Char], count: Int) {
  require 1 <= count <= digits.size
  claim if value_of(digits) is some(all) { value_of(digits[..count]) is some(part) and part <= all }
}
