# Notes

## Rules that must always hold
1. Everything in one result lies on one real path of my tree.
2. Each word of mine is accounted for exactly once in each candidate: matched, ignored, in a detail
   or unused.
3. The confident answer is at or above every best place and every rival, however few results I asked
   to see. A rival never takes it deeper. If the best places use every word in a whole-name match or
   as their number, there are no rivals, and a tie stops exactly at their shared ancestor.
4. My number is only ever put in a range that contains it, and is never read as another number. A
   label's value is never put in a range.
5. A place that fits my words better is never ranked below one that fits them worse, or left out
   for it.
6. I'm only asked a question whose answer narrows things down, and no other level would do it better.
7. Adding filler words anywhere in my query changes no score, order, number, detail, rival, question
   or confident answer.
8. If I give no vocabulary, no word is special, and I pay nothing for it in steps or failures.
9. I'm never shown more choices than my limit, and each place that I'm asked about is in exactly one
   of them.
10. My limit on choices changes nothing in my answer but its question.
11. If I name a place exactly, borrowing only some of those words for part of another name never hides
    that place as a rival.
12. If my one best place leaves words over, a mere prefix, too short to be a typo, never settles a
    place.
13. C, C++ and C# stay different before a version number.
14. If a best place leaves words over, and my words cover a name on its path, take the last such
    name. No partial name or number further down decides among the places that best fit the words
    matched down to there. A covered name higher up has no such promise unless it's the last one
    named in full ("san jose calif"). Nor has a shortened name that the best place matches only in
    part ("pine street fort wor").
15. A covered name only adds rivals. It never costs me another rival, or takes the confident answer
    deeper.

## Other rules
- Only exactly equal scores are a tie. Depth and skipped levels don't affect a score.
- Tied candidates are listed in the order that their places were added.
- If two levels separate the ties equally well, the question is about the one nearer the root.
- A question groups places by name, so two Springfields are one choice. Aliases play no part in it.
  Case, accents, punctuation and gaps are ignored, except a gap between digits. Names that have no
  words are one choice only if they're identical.
- Choices of the same size are in the order of their first places in `best`, or in the list that was
  given. That decides which of them a limit folds into "other".
- If a span earns the same as all of one of a place's names and as part of another, it's a whole name.
- The nearest number is measured from the words that the candidate reports for its own name, even if
  that name is typed twice. A name further up gives a number away if it can earn as much without it,
  unless that would change which place is trusted.
- A detail counts as two words between a number and its street, so "7 chicago main street apt 5 42"
  gives 7.
- With synonyms, "st john" is both Saint John and St John, and if either is on the best place's path,
  neither is a rival.
- Siblings may have the same name. They tie, and no question is asked if nothing else tells them apart.
- Words are split at spaces and punctuation, so text in a script without spaces needs them added.
  Invisible characters are ignored, and so are apostrophes, except that one keeps two digits apart.
  A trailing + or # is kept, as in "C++". An accent or an Arabic tatweel by itself isn't a word.
- The single letter that keeps a # may be full-width, but may not have an accent. Only one # ends its
  word, so "F##" keeps both. "C++'11" is C++ and 11.
- A letter abbreviates itself with + or #, as in "c primer" for C++ Primer, unless the query's next
  word begins with a digit. So by rule 13, "c 17" isn't C++17.
- A name with no letters or digits is accepted, but never matches. Its children and ranges still do.
- A word with a digit in it is never corrected or completed. Leading zeros are ignored.
- Only a whole number can match a range. Its digits may be of any script, or one symbol such as ⑫.
  "221b", "5th", "3.5", ".5", "1,200", "1/2", "5'6" and "10²" are words, and "3-4" is two numbers.
- A dash or a point before a digit begins a number, unless it hangs on a word. It does that right
  after a letter, a digit, a point or a dash, or after closing brackets, quotes or symbols such as %
  and ° that follow one. So "(-1)" and "floor:-1" are negative, while "A-7", "(A)-7" and "No.7" have
  a 7. A point begins a number after a dash too, as in "1-.5". "-⑫" and "¹/₂" are words.
- Full-width, small and raised marks count as the plain ones. So do Arabic points and commas in
  numbers, a fraction slash, and typeset hyphens, dashes and minus signs.
- A typo is a letter added, dropped or changed, or two neighbors swapped. The longer of the two words
  decides how many are allowed.
- The lower score for one or two letters alone doesn't apply to a script without capitals, such as
  Chinese.
- A span's words are paired with a name's for the most points, before the bonus for neighbors. If
  several ways tie, the earlier words take the earlier ones of the name, even if that loses a bonus.
  Whether it names the place in full goes by those pairs.
- Only the vocabulary's filler is passed over. Any other word ends a span, so unless "and" is filler,
  "home and garden" matches only one word of "Home & Garden".
- A refusal gives the first bad entry as it was written, going through the synonyms, the filler and
  then the labels. Of a word that's in two lists, that's the later one. "apt." is one word.
- The lower score for one or two letters goes by the typed word, and not by what it stands for.
- A word that has synonyms is never corrected or completed, even if no name has any of them.
- A label's value is never a label itself, even if the two are part of a name.
- Whether a label and its value lie within a name is judged before any detail is set aside. If they
  do, they're unused in a candidate that doesn't match them.
