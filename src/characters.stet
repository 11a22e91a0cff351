// Says what kind each character is, and reduces the many forms of a mark to one.
import unicode

// Returns the characters that a reader would see, and where each starts and ends in `text`.
pub fn visible_chars(text: Str) -> (List<Char>, List<(Int, Int)>) {
  var chars = List<Char>(), offsets = List<(Int, Int)>()
  for (start, c) in unicode.char_indices(text) {
    if unicode.is_default_ignorable(c) { continue }
    chars.push(plain_form(c))
    offsets.push((start, start + c.utf8_size()))
  }

  (chars, offsets)
}

// Returns the ASCII form of a typeset, full-width or Arabic mark, and any other character as it is.
pub fn plain_form(c: Char) -> Char {
  if Int(c) < 128 { return c }
  if not is_word_char(c) and unicode.nfkc("{c}").char_list() is [mark] and not is_word_char(mark) {
    return ascii_mark(mark)
  }

  ascii_mark(c)
}

// The marks that can be inside a word or a number, which Unicode gives no plainer form.
table ascii_mark(c: Char) -> Char {
  '\u{66b}'                => '.'
  '\u{66c}'                => ','
  '\u{2044}' or '\u{2215}' => '/'
  '\u{2010}'..='\u{2015}'  => '-'
  '\u{2212}' or '\u{2796}' => '-'
  '’' or 'ʼ'               => '\''
  else                     => c
}

pub fn is_word_char(c: Char) -> Bool { unicode.category(c).label[0] is 'L' | 'M' | 'N' }

// Whether `c` is a digit, or a symbol such as ² or ⑫.
pub fn is_numeral(c: Char) -> Bool { unicode.is_digit(c) or unicode.category(c).label == "No" }
