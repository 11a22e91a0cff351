# locate

A Stet package that matches an unordered, incomplete or misspelled description to a path in a
hierarchy, such as a place, a shelf or a category. It returns ranked paths, the words that it didn't
use, how far down it's confident, and the level to ask about next.

Add it to your program with `stet add DIR local/locate`, where DIR is this folder.

```stet
import local/locate { Hierarchy, Range }

fn main() {
  var places = Hierarchy.new()
  usa = places.add("USA")
  for (name, code, last) in [("Illinois", "IL", 99), ("Missouri", "MO", 199)] {
    state = places.add(name, usa, aliases: [code])
    city = places.add("Springfield", state)
    _ = places.add("Main Street", city, ranges: [Range { first: 1, last }])
  }

  for query in ["sprngfield 150 main st", "main street please"] {
    answer = places.resolve(query)
    if answer.confident is some(id) { Console.print(places.full_name(id)) }
    if not answer.unused.is_empty() { Console.print("Unused: {answer.unused.join(" ")}") }
    if answer.question is some(question) {
      choices = question.choices.map(choice => choice.name else "none of these")
      Console.print("Level {question.level}: {choices.join(" or ")}?")
    }
  }
}
```
```
USA > Missouri > Springfield > Main Street
USA
Unused: please
Level 1: Illinois or Missouri?
```

demo/main.stet is a longer example. Build it with `stet build demo/main.stet -o tmp/demo`, and try
`tmp/demo "scrws wood garage"`.

## Calls on a Hierarchy

| Call | What it does |
|-|-|
| `Hierarchy.new(vocabulary)` | Makes an empty one. The vocabulary is optional. |
| `add(name, parent, aliases, ranges, level)` | Adds a place and returns its `Id`. Only the name is required. Ids count up from 0, so `Int(id)` can index your own data. |
| `resolve(query, options)` | Returns an `Answer`. The `Options` are `max_candidates`, `max_steps` and `max_choices`. |
| `question(ids, max_choices)`, `shared_ancestor(ids)` | Carry on after a reply, with that choice's `places`. The limit is optional. |
| `place(id)`, `path(id)`, `full_name(id)` | Read the tree. |

Only a leaf can have ranges. A range includes both ends, and `parity: :odd` or `:even` keeps one side
of a street. A root's level is 0 and a child's is one more, unless you give a greater `level` for a
branch that skips some. `add` fails with an `AddError` if a place doesn't fit, and changes nothing.

| In an Answer | What it holds |
|-|-|
| `candidates` | The best `max_candidates` (10) places, best first. Each has its `path`, `score`, `matches`, `number` and `unused` words. |
| `best` | All the places that tie for the top score, listed or not. |
| `confident` | The deepest place that the words settle, as below. It may be none. |
| `rivals` | Other places that the words may mean, in the order they were added. Show them, or ask about them. |
| `unused` | The words that the top candidate left over. Show them, since a misspelled one may contradict it. |
| `question` | The `level` whose name leaves the fewest of `best` on average, and its `choices`. It's none if no level helps, or `max_choices` is below 2. |
| `ignored` | The query's filler, in order and as typed. |
| `details` | Each `label` and its `value`, in order and as typed. |
| `words` | All the query's words, which a match's `start` and `end` count. A match begins and ends on words that it matched, and may enclose filler. |

## A limit on choices

If you have room for only a few choices, give `max_choices` to `resolve` and to each `question` after
it. By default there's no limit. This caller has two buttons, and the second is always pressed.

```stet
import local/locate { Choice, Hierarchy, Options }

fn caption(choice: Choice) -> Text {
  if choice.is_other { "other" } else { choice.name else "none of these" }
}

fn main() {
  var places = Hierarchy.new()
  shop = places.add("Shop")
  for room in ["Attic", "Garage", "Shed"] { _ = places.add("Screws", places.add(room, shop)) }

  answer = places.resolve("screws", Options { max_choices: 2 })
  var left = answer.best, next = answer.question
  while next is some(question) {
    reply = question.choices[1]
    Console.print("{question.choices.map(caption).join(" or ")}? {caption(reply)}")
    left = reply.places
    next = places.question(left, max_choices: 2)
  }

  for id in left { Console.print(places.full_name(id)) }
}
```
```
Attic or other? other
Garage or Shed? Shed
Shop > Shed > Screws
```

- If a level has too many choices, the first `max_choices` - 1 are shown. Last comes the *other*
  choice, which has the places of all the rest, in the order of `best` or of the list that you gave.
- Only that choice has `is_other` set. It has no name, but nor has "none of these", which is shown or
  folded in like any named choice.
- Levels are compared by the choices that would be shown, so a limit can change which is asked about.
- With a limit of 0 or 1, no question is asked, since "other" alone would narrow nothing down.

## A vocabulary

A hierarchy may be given three lists of your trade's words, each of them optional. They're recognized
exactly, ignoring case and accents.

```stet
import local/locate { Hierarchy, Range, Vocabulary }

fn main() {
  vocabulary = Vocabulary.new(
    synonyms: [("st", "street"), ("st", "saint"), ("ct", "court")],
    filler: ["in", "the", "please"],
    labels: ["apt", "unit"],
  )

  var places = Hierarchy.new(vocabulary)
  chicago = places.add("Chicago")
  _ = places.add("Elm Court", chicago, ranges: [Range { first: 1, last: 99 }])

  answer = places.resolve("Apt 5, 42 elm ct in chicago please")
  if answer.confident is some(id) { Console.print(places.full_name(id)) }
  for detail in answer.details { Console.print("{detail.label}: {detail.value}") }
  Console.print("Ignored: {answer.ignored.join(" ")}")
}
```
```
Chicago > Elm Court
Apt: 5
Ignored: in please
```

- **A synonym** is a typed word, and a word of a name that it may stand for. It counts as that word
  for points, whole names and rivals. A pair works one way, and pairs don't chain. A word that has
  synonyms matches only itself and those, and never as a prefix, a typo or an abbreviation. Matching
  with other gaps uses the letters as typed.
- **Filler** is passed over in queries, names and aliases before anything else, so the words on
  either side are neighbors. A name matches with other gaps if it's spelled with all its filler or
  none. Names keep their filler when they're shown, or grouped in a question.
- **A label** owns the next word if that has a digit or is a single letter, reading from the left.
  Otherwise it's an ordinary word. The two are a *detail*, which matches nothing, makes no rival and
  ends a span. But inside a run of words that's exactly a whole name or alias, as in "unit 4 road",
  they're no detail and match names as usual. The value never matches a range.

Filler and details aren't left over, so they're in no `unused` list and don't hold back the confident
answer. `Vocabulary.new` fails with a `VocabularyError`, which has the `entry` and the `reason`, if an
entry isn't exactly one word, is a whole number, or is in two of the lists. That covers both sides
of a pair.

## The confident answer

The best places *settle* their shared ancestor, or the best place if there's just one. But if that
one left words over, they settle the last place on its path that was named in full.

A place is *named in full* by a `:whole_name` match. That's a span that covers all of a name or alias,
and has at least one word that's the name's own, a synonym for it, or within the typos allowed. A
whole name with other gaps counts too. So "sange" names Sanger in full, and "oak ave" Oak Avenue. "san"
is a `:partial_name` of Sanger, though it doesn't lose the 10 points for leaving out a word.

A match *covers* a name or alias if it has a word for each of that name's words, as "san" does for
Sanger. Every whole-name match covers. So does a span that earns the same for covering one of a
place's names and as part of another.

Each best place may have *rivals*, of two kinds:
- If a run of the query's words is exactly a whole name or alias, word for word, every place of that
  name is a rival. So "elm street chicago" isn't confident of Springfield's Elm Street, nor "aisle 2
  bins" of bin 2 in Aisle 1. A synonym is as good as the word, but a misspelled or partial name makes
  no rival. Nor does a run if:
  - one of those places is on the best place's path,
  - it lies within one of the best place's matches, as "wood screws" may for Small Wood Screws, or
  - each of its words is in a whole-name match or is the best place's number, as "garden tools" may
    be for Garden > Tools.
- If it leaves words over, and a place on its path was named in full, keep just the words that were
  matched at the last such place or above it, with that place's own number. The places that would be
  best for those words are rivals. So "pine avenue springfield" doesn't pick the Springfield that has
  some other avenue. The same is done for the last place that a match covers, and both sets of rivals
  count. So "pine street spr" doesn't pick the Springfield that has other Streets.

`confident` is the shared ancestor of the settled place and all the rivals, and `rivals` lists those
that lie outside the settled place. If no place is settled, they're none and empty. Rivals have no
effect on the scores, `best` or the question.

## Scores

A place is a candidate if one of its own names or ranges matches. Each place on its path may take
one span of adjacent words, and the leaf may take one number too. The score is the highest total.

If several numbers would earn the same, the leaf takes the one with the fewest words between it and
the words of its own name, so "apt 5, 42 main street" gives 42. If they're equally near, or that name
isn't matched, it takes the earlier.

| In a span | Points |
|-|-:|
| The same word, ignoring case and accents, or a synonym | 100 |
| A prefix of 3 or more letters, or one typo in a word of 4 or more | 70 |
| Two typos in a word of 8 or more | 50 |
| An abbreviation such as "st" or "blvd", beside a closer word of the same name | 40 |
| One or two letters, alone as part of a name, such as "st" for "St. Louis" | 40 |
| A number that's in the name, as in "Route 66" | 30 |
| A number that's in a range | 20 |
| Each two words that are neighbors in the name too, in the same order | +5 |
| The span leaves out some of the name's words | -10 |
| The span is the whole name with other gaps, as in "newyork" | -15 |

An abbreviation is a word's first letter and some of its others, in order. It has no a, e, i, o or u
between its own first and last letters, so "rte" is short for Route, but "main" isn't for Madison.

## Limits

- Only equal scores tie, and no vocabulary is built in. So without a synonym, "oak ave" may go
  confidently to Ave Maria's Oak Street, and not to an Oak Avenue.
- An abbreviation with a vowel inside it, such as "dept", needs a synonym. An ordinary word without
  one can still be taken for an abbreviation, as "elm" is for Eltham.
- A prefix is trusted if no word is left over, so "san california" may be confident of Sanger.
- A tie is trusted unless it has a rival, and a name with a word missing makes none. So "pine street
  fort" may pick Fort Wayne over Fort Worth, if only Fort Wayne has several Streets. Of the names on a
  path that only short prefixes cover, just the last makes rivals. So "san jose calif" may pick the
  California that has Sanger and Santee.
- Any exact name makes a rival, however short. If Indiana has the alias "IN", "elm street in
  springfield" stops above Illinois, and an unused "5" makes a rival of a place named "5". Filler and
  labels are the remedy.
- Only a place in the tree can be a rival. With no Aisle 9, "aisle 9" gives bin 9 in Aisle 1.
- A name or alias that's all filler never matches, so the filler "in" costs Indiana its alias "IN".
  Filler goes before labels too, so with the filler "a", "unit a 42" has the detail "unit" "42".
- A synonym costs a word its looser matches. If "st" stands only for "street", it no longer
  abbreviates Saint. An entry can't be a phrase or a whole number, so use an alias for those.
- A label takes the next number even if that was the house, and a value is one word, so "apt 5-7"
  leaves a 7. A name with a label and a value in it has to be typed exactly: "unit 4 raod" has a
  detail.
- A number may match the same number in a name, as in "Route 66", whatever that place's ranges are.
- Two or more pluses after a word, or one # after a single letter from A to Z, stay with that word
  and end it. So "c++17" is C++ and 17, and "c#10" is C# and 10, but "b#5" isn't B and 5. In
  "salt+pepper" and "Apt#5", the mark is a gap.
- "1 200" and "12:30" are each two numbers, so a range can match either half.
- The nearest number isn't always the house, unless "apt" is a label. Otherwise "apt 5, main street
  42" and "main street apt 5, 42" both give 5, with 42 unused.
- It's for the caller to limit the size of a stranger's text. A hostile query of 300 KB can take
  over a gigabyte before it's refused.

In a million places, an ordinary query takes under 100 ms, and one that ties with all of them about
a second. Such a tree takes about a second to build, and under 500 MB. A query that needs more than
`max_steps` (100 million) fails with `TooMuchWork`, and doesn't return a guess. The usual causes
are a query of hundreds of words, and a path on which many levels compete for the same ones. The
search for rivals counts too, and may rank the tree again for each different set of kept words. So do
synonyms, filler and labels, though an address takes about as long with them as written plainly.

## What's proved

These hold for every answer that `resolve` returns. A rule that compares two calls holds if neither
fails with `TooMuchWork`.

The proofs don't say that the answer is the place that was meant. They take four things as given,
which are only tested: how text is split into words, which words the vocabulary covers, how well some
words match a name, and which places are rivals.

**Paths and words**
- Each candidate's path is a real one from a root, and all of its matches lie on that path.
- In each candidate, each word is exactly one of these: ignored as filler, in a detail, in one match,
  or unused. No match begins or ends on filler.
- The answer's `unused` is the top candidate's, even if none is listed. If nothing matched, it has
  every word but the filler and details.
- Adding or removing filler changes only `words`, `ignored` and the positions of the matches.

**Numbers**
- A candidate's `number` is inside one of its place's ranges, and isn't a label's value.
- That number is written in the query, as digits or as one symbol such as ⑫. It isn't a piece of
  something like "221b", "3.5", "1,200" or "1/2".
- "-5" and ".5" are never read as 5 at the start of a query or after a space, even inside quotes or
  brackets. The sign has to touch the digits: "-$5" and "-(5)" are read as 5.

**Ranking**
- A candidate's score is what its matches earn. No other way to share the words along its path earns
  more, among those that match the place's own name or range.
- Candidates come best first, and ties in the order that they were added. A place that matches is
  only left out if `max_candidates` others come before it.
- `best` has exactly the places with the top score in the whole tree, however few are listed.

**The confident answer**
- It's at or above every place in `best` and in `rivals`.
- Several best places settle their deepest shared ancestor, if they have one. A single best place
  settles itself if it uses every word.
- If a single best place leaves words over, it settles the deepest place on its path that matched as
  a whole name. Which matches count as whole names is only tested.
- `confident` is the deepest place that holds both the settled place and all of `rivals`. It's none
  only if no place does, or none is settled.
- `rivals` has only places outside the settled one, each once and in the order they were added. It's
  empty if no place is settled, or if none of the best places can earn the top score with a word left
  over or taken for part of a name.

**Questions,** if one is asked. For a call to `question`, read its `ids` in place of `best`.
- There are at least two choices, and no more than `max_choices`.
- Each place in `best` is in exactly one choice. No choice is empty or has any other place, so any
  reply narrows things down.
- Choices come largest first, apart from "other". That one is always last and has no name, and its
  places keep the order of `best`.
- `max_choices` changes nothing in an answer but its question.

## What's only tested

- **Which spans resemble a name, their points, and whether they're the whole name.** Each row of the
  table has examples. A plain version of the table, which tries every reading, is compared with
  whole answers on 12,000 small random trees. A quarter of them have every kind of slip, a quarter a
  vocabulary, and a quarter many short prefixes. Other tests check that shuffling a name's words
  changes only the bonus, and that "st" stays with its own name. For some names, every way to shorten
  a word is tried as an abbreviation, and every prefix with a word left over.
- **The vocabulary:** which ones are refused, which words are filler, labels or fit to be values,
  what synonyms and a name's filler do, and which labels and values make a detail. All have examples,
  and the plain version works out all but the refusals.
- **Which places are rivals,** and that `max_candidates` doesn't change them or the confident answer.
  The plain version works them out for each best place on the same trees. Other tests draw two places
  that contradict each other, with and without a word in common, and streets that the tree lacks, in
  towns that are typed in full or shortened.
- **Which number is taken** when several would earn the same, and that the choice doesn't change the
  settled place. The plain version tries each nearer number.
- **The choice of question:** that one is asked whenever it would help, that no level would do
  better, which names are one choice, and that each place is under the right name. Those are compared
  on the same trees. On 4,000 of them, so are whole questions with limits of 0 to 5, including which
  choices are shown, for the query and for a random list of places.
- **Splitting text into words,** beyond what's said of numbers above. That proof takes as given which
  characters are letters, digits or invisible, and which typeset or Arabic marks count as plain ones.
  Those are tested, as are a sign with no space before it ("floor:-1"), digits around an apostrophe
  ("5'6"), a + or # before a version ("c++17"), and that a number that stands alone is always noticed.
- **That a query gets an answer,** and not `TooMuchWork`, and how long it takes. Filler counts toward
  `max_steps`, and a limit on choices doesn't. test/large.stet runs a million places and some hostile
  queries.

Indexes, arithmetic and that a span has at least one word and one point are checked at run time. An
Id from another hierarchy may panic or name the wrong place.
