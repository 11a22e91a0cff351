# Notes

## Rules that must always hold
1. Everything in one result lies on one real path of my tree.
2. Each word of mine is accounted for exactly once in each candidate: matched, ignored, in a detail
   or unused.
3. The confident answer is at or above every best place and every rival, however few results I asked
   to see. A rival never takes it deeper. If the best places use every word in a whole-name match or
   as their number, there are no rivals, and a tie stops exactly at their shared ancestor.
4. My number is only ever put in a range that contains it, and is never read as another number. A
   label's value is never put in a range.
5. A place that fits my words better is never ranked below one that fits them worse, or left out
   for it.
6. I'm only asked a question whose answer narrows things down, and no other level would do it better.
7. Adding filler words anywhere in my query changes no score, order, number, detail, rival, question
   or confident answer.
8. If I give no vocabulary, no word is special, and I pay nothing for it in steps or failures.
9. I'm never shown more choices than my limit, and each place that I'm asked about is in exactly one
   of them.
10. My limit on choices changes nothing in my answer but its question.
11. If I name a place exactly, borrowing only some of those words for part of another name never hides
    that place as a rival.
12. If my one best place leaves words over, a mere prefix, too short to be a typo, never settles a
    place.
13. C, C++ and C# stay different before a version number.
14. If a best place leaves words over, take the last name on its path that my words cover, even if
    they shorten it. No partial name or number further down decides among the places that best fit
    the words matched down to that name. That only adds rivals, so it never costs me another rival
    or takes the confident answer deeper. It isn't promised for a covered name higher up ("san jose
    calif"), unless that's the last one named in full. Nor is it for a name that my words cover only
    on another path ("pine street fort wor").

## Other rules

**Words**
- Words are split at spaces and punctuation, so text in a script without spaces needs them added.
  Invisible characters are ignored, and so are apostrophes, except that one keeps two digits apart.
  An accent or an Arabic tatweel by itself isn't a word.
- A + or # at the end of a word is kept, so "F##" keeps both. The single letter that keeps a # before
  a letter or a digit may be full-width, but may not have an accent. "C++'11" is C++ and 11.
- A name with no letters or digits is accepted, but never matches. Its children and ranges still do.

**Numbers**
- Only a whole number can match a range. Its digits may be of any script, and leading zeros are
  ignored. "5th", "5'6", "10²", "-⑫" and "¹/₂" are words, and "3-4" is two numbers.
- A dash or a point before a digit begins a number, unless it hangs on a word. It does that right
  after a letter, a digit, a point or a dash, or after closing brackets, quotes or symbols such as %
  and ° that follow one. So "(-1)" and "floor:-1" are negative, while "A-7", "(A)-7" and "No.7" have
  a 7. A point begins a number after a dash too, as in "1-.5".
- Full-width, small and raised marks count as the plain ones. So do Arabic points and commas in
  numbers, a fraction slash, and typeset hyphens, dashes and minus signs.
- The nearest number is measured from the words that the candidate reports for its own name, even if
  that name is typed twice. A detail counts as two words, so "7 chicago main street apt 5 42"
  gives 7. A name further up gives a number away if it can earn as much without it, unless that would
  change which place is settled.

**Matching a name**
- A word with a digit in it is never corrected or completed.
- A letter abbreviates itself with + or #, as in "c primer" for C++ Primer, unless the query's next
  word begins with a digit. So by rule 13, "c 17" isn't C++17.
- The lower score for one or two letters alone goes by the typed word, and not by what it stands for.
  It doesn't apply to a script without capitals, such as Chinese.
- A span's words are paired with a name's for the most points, before the bonus for neighbors. If
  several ways tie, the earlier words take the earlier ones of the name, even if that loses a bonus.
  Whether it names the place in full goes by those pairs.
- If a span earns the same as a whole name and as a partial one of the same place, it's a whole name.

**The vocabulary**
- A refusal gives the first bad entry as it was written, going through the synonyms, the filler and
  then the labels. Of a word that's in two lists, that's the later one. "apt." is one word.
- With synonyms, "st john" is both Saint John and St John, and if either is on the best place's path,
  neither is a rival.
- Whether a label and its value lie within a name is judged before any detail is set aside. If they
  do, they're unused in a candidate that doesn't match them. Even then, the value is never a label.

**Questions**
- If two levels separate the ties equally well, the question is about the one nearer the root.
- A question groups places by name, and aliases play no part. Case, accents, punctuation and gaps are
  ignored, except a gap between digits. Names that have no words are one choice only if they're
  identical. Siblings may have the same name, and then tie with no question, if nothing else tells
  them apart.
- Choices of the same size are in the order of their first places in `best`, or in the list that was
  given. That decides which of them a limit folds into "other".
