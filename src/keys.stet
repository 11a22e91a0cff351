// Reduces a word to its key, which is the form that it's compared by.
import text_search
import unicode
import ./characters { plain_form }

const raised_digits: List<Char> = "⁰¹²³⁴⁵⁶⁷⁸⁹".char_list()

// Digits that weren't typed as one number get a space between them, so that "5'6" isn't "56".
pub fn key_of(word: [Char]) -> Text {
  var key = "", follows_digit = false
  for c in without_case_or_accents(with_numbers_closed(word)).chars {
    if unicode.digit_value(c) is some(digit) {
      if not follows_digit and ends_in_digit(key) { key.push(' ') }
      if ends_in_leading_zero(key) { _ = key.pop() }
      key.add_int(digit)
    } else if c != '\'' {
      key.push_char(plain_form(c))
    }

    follows_digit = unicode.is_digit(c)
  }

  key
}

// Adds one more key to some that were run together. Digits are kept apart, since "1 2" isn't "12".
pub fn run_on(edit joined: Text, key: Str) {
  if ends_in_digit(joined) and key.get(0) is some(first) and first.is_digit() { joined.push(' ') }
  joined.add(key)
}

fn without_case_or_accents(text: Str) -> Text {
  if text.is_ascii() { return text.lower_ascii() }
  text_search.fold(unicode.fold_full(unicode.nfkc(text)))
}

// Puts an apostrophe after each number, or "10²" would get the key "102".
fn with_numbers_closed(word: [Char]) -> Text {
  var text = ""
  for at, c in word {
    text.push_char(c)
    is_number = unicode.category(c).label[0] == 'N'
    if is_number and not are_like_digits(c, word.get(at + 1) else ' ') { text.push('\'') }
  }

  text
}

// Whether both are plain digits, both are raised, or both are lowered as in "B₁₂".
fn are_like_digits(a: Char, b: Char) -> Bool {
  (unicode.is_digit(a) and unicode.is_digit(b))
    or (raised_digits.has(a) and raised_digits.has(b))
    or (a is '₀'..='₉' and b is '₀'..='₉')
}

fn ends_in_digit(key: Str) -> Bool { key.bytes.last() is some(last) and last.is_digit() }

// Whether a zero at the end of `key` begins a number. One after a decimal point or a comma doesn't.
fn ends_in_leading_zero(key: Str) -> Bool {
  key.ends_with("0") and key.get(key.size - 2) is not some('0'..='9' | '.' | ',')
}
