# Notes

## Open questions
- **Should a word that contradicts the best path lower the confident answer?** "Elm Street, Chicago"
  fits the only Elm Street, in Springfield, better than it fits Chicago. The spec only asks the
  confident answer to stop at ties, so it's Elm Street, and "Chicago" is reported as unused.
- **May a number match a name?** The spec says "numbers match only ranges that contain them". That's
  read as a rule about ranges, so 66 still matches the same number in the name "Route 66". It never
  matches a different number.

## Rules that must always hold
1. Everything in one result lies on one real path of my tree.
2. No word of mine is used twice in a result, and every word that wasn't used is reported.
3. When several places fit equally well, the confident answer doesn't pick one. It stops at their
   shared ancestor, however few results I asked to see.
4. My number is only ever put in a range that contains it.
5. A place that fits my words better is never ranked below one that fits them worse, or left out
   for it.
6. I'm only asked a question whose answer narrows things down, and no other level would do it better.
