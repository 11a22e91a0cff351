// Decides how closely a typed word resembles a word in a name.
import unicode

// From the closest to the loosest. An abbreviation, such as "st" or "n", resembles so many words
// that it can't stand alone. It only counts beside a closer word of the same name. So does a bare
// letter, which is "c" for C++ or C#.
//
// A long prefix lacks so few letters that it could be a typo. A short one, such as "san", may well
// belong to some other name, so it's too little to name a place in full.
pub table Likeness | stands_alone: Bool | names_in_full: Bool {
  same             | true               | true
  long_prefix      | true               | true
  one_typo         | true               | true
  short_prefix     | true               | false
  two_typos        | true               | true
  abbreviation     | false              | false
  bare_letter      | false              | false
}

const shortest_prefix = 3
const shortest_with_one_typo = 4
const shortest_with_two_typos = 8

// A word's key, prepared for comparing with many others. `letters` has a bit for each character.
// Characters can share a bit, so it can only rule a likeness out.
pub type Spelling { chars: List<Char>, letters: u64, has_digit: Bool }

pub fn Spelling.new(key: Str) -> Spelling {
  chars = key.char_list()
  var letters: u64 = 0
  for c in chars { letters |= u64(1) << (Int(c) % 64) }
  Spelling { chars, letters, has_digit: chars.any(c => c.is_digit()) }
}

pub fn likeness(typed: Spelling, known: Spelling) -> Likeness? {
  // Each typo brings in at most one letter. Most of a vocabulary is ruled out here.
  foreign_letters = (typed.letters & ~known.letters).count_ones()
  if foreign_letters > 2 { return none }
  if typed.chars == known.chars { return :same }

  // One wrong digit is a different house or aisle, and not a slip.
  if typed.has_digit or known.has_digit { return none }

  typos = typos_allowed(max(typed.chars.size, known.chars.size))
  if typed.chars.size >= shortest_prefix
      and known.chars.first_items(typed.chars.size) == typed.chars {
    return if known.chars.size - typed.chars.size <= typos { :long_prefix } else { :short_prefix }
  }

  if typos >= 1 and is_within_typos(typed.chars, known.chars, 1) { return :one_typo }
  if typos >= 2 and is_within_typos(typed.chars, known.chars, 2) { return :two_typos }
  if foreign_letters > 0 or not abbreviates(typed.chars, known.chars) { return none }
  if typed.chars is [_] and known.chars is [_, '+' | '#', ..] { return :bare_letter }
  :abbreviation
}

fn typos_allowed(size: Size) -> Size {
  if size >= shortest_with_two_typos { 2 } else if size >= shortest_with_one_typo { 1 } else { 0 }
}

// Whether a word's key is as short as "st" or "n". In a script that has no capitals, such as
// Chinese, that's the size of an ordinary word.
pub fn looks_abbreviated(key: Str) -> Bool {
  key.char_count() < shortest_prefix and key.chars.all(c => unicode.is_lower(c))
}

// A typo is a letter that's added, dropped or changed, or two neighbors that are swapped.
fn is_within_typos(a: [Char], b: [Char], typos: Size) -> Bool {
  decreases typos

  if (a.size - b.size).abs() > typos { return false }

  var at = 0
  while at < a.size and at < b.size and a[at] == b[at] { at += 1 }
  if at == a.size or at == b.size { return true }
  if typos == 0 { return false }

  is_swap = at + 1 < a.size and at + 1 < b.size and a[at] == b[at + 1] and a[at + 1] == b[at]

  // allow(deep-input): Each level uses up a typo, and at most two are allowed.
  is_within_typos(a[at + 1..], b[at + 1..], typos - 1)
    or is_within_typos(a[at + 1..], b[at..], typos - 1)
    or is_within_typos(a[at..], b[at + 1..], typos - 1)
    or (is_swap and is_within_typos(a[at + 2..], b[at + 2..], typos - 1))
}

// Whether `short` is the first letter of `long` and some of its others, in order, as in "blvd".
// A vowel between its ends makes it a word of its own, so "main" isn't short for Madison.
fn abbreviates(short: [Char], long: [Char]) -> Bool {
  if short.is_empty() or short.first() != long.first() { return false }

  var found = 0
  for c in long {
    if short.get(found) == c { found += 1 }
  }

  found == short.size and not has_inner_vowel(short)
}

fn has_inner_vowel(word: [Char]) -> Bool {
  word.size > 2 and word[1..word.size - 1].any(c => c is 'a' | 'e' | 'i' | 'o' | 'u')
}
