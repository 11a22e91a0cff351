# locate

People describe a town, a shelf or a category in a few words. They skip levels, mix up the order and
misspell things. This Stet package takes such a description and finds where it leads in a tree of
names that you supply. It ranks the possibilities, lists the words that it couldn't use, says how
far down the tree it's sure, and suggests what to ask next.

## Resolving a query

Add the package to your program with `stet add DIR local/locate`, where DIR is this folder. Then
build a `Hierarchy`, which is your tree, and give `resolve` a *query*, which is the text that someone
typed.

Each node of the tree is a *place*. It has a name, and may have other names, called *aliases*. A
leaf may also have *ranges* of numbers, such as a street's houses. A place's *path* runs from a root
down to it. Its *level* is 0 for a root, and normally one more than its parent's.

```stet
import local/locate { Hierarchy, Range }

fn main() {
  var places = Hierarchy.new()
  usa = places.add("USA")
  for (name, code, last) in [("Illinois", "IL", 99), ("Missouri", "MO", 199)] {
    state = places.add(name, usa, aliases: [code])
    city = places.add("Springfield", state)
    _ = places.add("Main Street", city, ranges: [Range { first: 1, last }])
  }

  for query in ["sprngfield 150 main st", "main street please"] {
    answer = places.resolve(query)
    if answer.confident is some(id) { Console.print(places.full_name(id)) }
    if not answer.unused.is_empty() { Console.print("Unused: {answer.unused.join(" ")}") }
    if answer.question is some(question) {
      choices = question.choices.map(choice => choice.name else "none of these")
      Console.print("Level {question.level}: {choices.join(" or ")}?")
    }
  }
}
```

This prints:

```
USA > Missouri > Springfield > Main Street
USA
Unused: please
Level 1: Illinois or Missouri?
```

The first query has a typo and no state, but only Missouri's street has a number 150. The second
fits both streets equally well, so the answer stops at USA and asks which state was meant.

demo/main.stet is a longer example. Build it with `stet build demo/main.stet -o tmp/demo`, and try
`tmp/demo "scrws wood garage"`.

## Reading an answer

A *span* is a run of adjacent words in the query. A *match* is a span that's taken for one place's
name or alias, or a number that's taken for one of its ranges. A match that has all of a name,
closely enough, is a *whole name*, and names its place *in full*.

A *candidate* is a place whose own name or range matches. Its *score* is the points that the matches
along its path earn. The candidates with the top score are the *best* places, and they *tie* if
there are several. A word is *left over* if a candidate has no match for it.

The best places *settle* the deepest place that holds them all, which is their *shared ancestor*. If
there's just one and it leaves words over, it settles the last place on its path that was named in
full. A *rival* is another place that the words may mean, as Chicago is in "elm street chicago" if
the only Elm Street is elsewhere. The *confident answer* is the shared ancestor of the settled place
and the rivals.

You may also give a hierarchy a *vocabulary* of your trade's words. A *synonym* lets one word stand
for another, such as "ct" for Court. *Filler*, such as "the", is passed over. A *label*, such as
"apt", sets aside the *value* after it, and the two are a *detail*. Filler and details never count as
left over.

| In an Answer | What it holds |
|-|-|
| `confident` | The confident answer, which may be none. |
| `candidates` | The first candidates, best first. Each has its `path`, `score`, `matches`, `number` and `unused` words. |
| `best` | All the best places, whether or not they're listed as candidates. |
| `rivals` | The rivals outside the settled place, in the order they were added. Show them, or ask about them. |
| `unused` | The words that the top candidate left over. Show them, since a misspelled one may contradict it. |
| `question` | The `level` to ask about, and its `choices`. A *choice* is one reply, with the `places` that it would leave. The level is the one that leaves the fewest of `best` on average, and there's no question if no level helps. |
| `ignored` | The query's filler, in order and as typed. |
| `details` | Each `label` and its `value`, in order and as typed. |
| `words` | All the query's words, which a match's `start` and `end` count. A match may enclose filler. |

`resolve` also takes `Options`, which has three fields:
- `max_candidates` is how many candidates to list. It's 10 by default.
- `max_choices` is the most choices that a question may have. Those that don't fit become one
  *other* choice. By default there's no limit.
- `max_steps` limits the work, where a *step* is about one comparison. It's 100 million by default.
  A query that needs more fails with `TooMuchWork`, and doesn't return a guess.

## What's proved

The compiler proves these of every answer that `resolve` returns. A rule that compares two calls
holds if neither fails with `TooMuchWork`.

The proofs don't say that the answer is the place that was meant. They take four things as given,
which are only tested: how text is split into words, which words the vocabulary covers, how well some
words match a name, and which places are rivals.

**Paths and words**
- Each candidate's path is a real one from a root, and all of its matches lie on that path.
- In each candidate, each word is exactly one of these: ignored as filler, in a detail, in one match,
  or unused. No match begins or ends on filler.
- The answer's `unused` is the top candidate's, even if none is listed. If nothing matched, it has
  every word but the filler and details.
- Adding or removing filler changes only `words`, `ignored` and the positions of the matches.

**Numbers**
- A candidate's `number` is inside one of its place's ranges, and isn't a label's value.
- That number is written in the query, as digits or as one symbol such as ⑫. It isn't a piece of
  something like "221b", "3.5", "1,200" or "1/2".
- "-5" and ".5" are never read as 5 at the start of a query or after a space, even inside quotes or
  brackets. The sign has to touch the digits: "-$5" and "-(5)" are read as 5.

**Ranking**
- A candidate's score is what its matches earn. No other way to share the words along its path earns
  more, among those that match the place's own name or range.
- Candidates come best first, and ties in the order that they were added. A place that matches is
  only left out if `max_candidates` others come before it.
- `best` has exactly the places with the top score in the whole tree, however few are listed.

**The confident answer**
- It's at or above every place in `best` and in `rivals`.
- Several best places settle their deepest shared ancestor, if they have one. A single best place
  settles itself if it uses every word.
- If a single best place leaves words over, it settles the deepest place on its path that matched as
  a whole name. Which matches count as whole names is only tested.
- `confident` is the deepest place that holds both the settled place and all of `rivals`. It's none
  only if no place does, or none is settled.
- `rivals` has only places outside the settled one, each once and in the order they were added. It's
  empty if no place is settled, or if none of the best places can earn the top score with a word left
  over or taken for part of a name.

**Questions,** if one is asked. For a call to `question`, read its `ids` in place of `best`.
- There are at least two choices, and no more than `max_choices`.
- Each place in `best` is in exactly one choice. No choice is empty or has any other place, so any
  reply narrows things down.
- Choices come largest first, apart from "other". That one is always last and has no name, and its
  places keep the order of `best`.
- `max_choices` changes nothing in an answer but its question.

## What's only tested

Most of these are compared with a *plain version* of the package, which is slow and tries every way
to read a query. The two have to give the same answers on 12,000 small random trees. A quarter of
those have every kind of slip, a quarter a vocabulary, and a quarter many shortened names.

- **How well a span fits a name** is tested, including its points and whether it's a whole name.
  Each row of the table of scores below has examples, and the plain version has its own copy of the
  table. Other tests shuffle a name's words, and try every way to shorten some names.
- **The vocabulary** has examples of which ones are refused, which words are filler, labels or fit to
  be values, what synonyms and a name's filler do, and which labels and values make a detail. The
  plain version works out all but the refusals.
- **Which places are rivals** is worked out by the plain version for each best place. That test also
  checks that `max_candidates` doesn't change them or the confident answer. Other tests draw two
  places that contradict each other, and streets that the tree lacks, in towns that are typed in full
  or shortened.
- **Which number is taken,** when several would earn the same, is compared with the plain version.
  Examples show that the choice doesn't change the settled place.
- **The choice of question** is compared too: that one is asked whenever it would help, that no level
  would do better, which names are one choice, and that each place is under the right name. On 4,000
  of the trees, so are whole questions with limits of 0 to 5.
- **Splitting text into words** is tested, beyond what's proved of numbers above. That proof takes as
  given which characters are letters, digits or invisible, and which typeset or Arabic marks count as
  plain ones. Those are tested, as are a sign with no space before it ("floor:-1"), digits around an
  apostrophe ("5'6"), a + or # before a version ("c++17"), and that a number that stands alone is
  always noticed.
- **Whether a query gets an answer** and not `TooMuchWork` is tested, as is how long it takes.
  test/large.stet runs a million places and some hostile queries.

Indexes, arithmetic and that a span has at least one word and one point are checked at run time.

## Calls on a Hierarchy

| Call | What it does |
|-|-|
| `Hierarchy.new(vocabulary)` | Makes an empty one. The vocabulary is optional. |
| `add(name, parent, aliases, ranges, level)` | Adds a place and returns its `Id`. Only the name is required. Ids count up from 0, so `Int(id)` can index your own data. |
| `resolve(query, options)` | Returns an `Answer`. The options may be left out. |
| `question(ids, max_choices)` | Returns the next question after a reply, given that choice's `places`. The limit is optional. |
| `shared_ancestor(ids)` | Returns the deepest place that holds all of them, if one does. |
| `place(id)`, `path(id)`, `full_name(id)` | Read the tree. |

Only a leaf can have ranges. A range includes both ends, and `parity: :odd` or `:even` keeps one side
of a street. A root's level is 0 and a child's is one more, unless you give a greater `level` for a
branch that skips some. `add` fails with an `AddError` if a place doesn't fit, and changes nothing.
An `Id` from another hierarchy may panic or name the wrong place.

## Scores

Each place on a candidate's path may take one span, and a leaf may take one number too. The score is
the highest total that the words can earn in that way. Depth and skipped levels don't affect it, and
only exactly equal scores tie.

A *typo* is a letter that's added, dropped or changed, or two neighbors that are swapped. An
*abbreviation* is a word's first letter and some of its others, in order. It has no a, e, i, o or u
between its own first and last letters, so "rte" is short for Route, but "main" isn't for Madison. A
name has *other gaps* if it's typed with the same letters but different spaces, as in "newyork".

| In a span | Points |
|-|-:|
| The same word, ignoring case and accents, or a synonym | 100 |
| A prefix of 3 or more letters, or one typo if the longer word has 4 or more | 70 |
| Two typos if the longer word has 8 or more | 50 |
| An abbreviation such as "st" or "blvd", beside a closer word of the same name | 40 |
| One or two letters, alone as part of a name, such as "st" for "St. Louis" | 40 |
| A number that's in the name, as in "Route 66" | 30 |
| A number that's in a range | 20 |
| Each two words that are neighbors in the name too, in the same order | +5 |
| The span leaves out some of the name's words | -10 |
| The span is the whole name with other gaps | -15 |

If several numbers would earn the same, the leaf takes the one with the fewest words between it and
the words of its own name, so "apt 5, 42 main street" gives 42. If they're equally near, or that name
isn't matched, it takes the earlier.

## Whole names and rivals

A match's `kind` is `:whole_name`, `:partial_name` or `:number`.

A match *covers* a name or alias if it has a word for each of that name's words, as "san" does for
Sanger. So does a span that earns the same for covering one of a place's names and as part of
another.

A whole name covers the name, and has at least one word that's the name's own, a synonym for it, or
within the typos allowed. A name with other gaps is whole too. So "sange" names Sanger in full, and
"oak ave" names Oak Avenue. "san" is a `:partial_name` of Sanger, though it doesn't lose the 10
points for leaving out a word.

Each best place may have rivals, of two kinds:
- If a run of the query's words is exactly a whole name or alias, word for word, every place of that
  name is a rival. So "elm street chicago" isn't confident of Springfield's Elm Street, nor "aisle 2
  bins" of bin 2 in Aisle 1. A synonym is as good as the word, but a misspelled or partial name makes
  no rival. Nor does a run if:
  - one of those places is on the best place's path,
  - it lies within one of the best place's matches, as "wood screws" may for Small Wood Screws, or
  - each of its words is in a whole-name match or is the best place's number, as "garden tools" may
    be for Garden > Tools.
- If it leaves words over, and a place on its path was named in full, keep just the words that were
  matched at the last such place or above it, with that place's own number. The places that would be
  best for those words are rivals. So "pine avenue springfield" doesn't pick the Springfield that has
  some other avenue. The same is done for the last place that a match covers, and both sets of rivals
  count. So "pine street spr" doesn't pick the Springfield that has other Streets.

If no place is settled, there's no confident answer and there are no rivals. Rivals have no effect on
the scores, `best` or the question.

## A vocabulary

A hierarchy may be given three lists of your trade's words, each of them optional. They're recognized
exactly, ignoring case and accents.

```stet
import local/locate { Hierarchy, Range, Vocabulary }

fn main() {
  vocabulary = Vocabulary.new(
    synonyms: [("st", "street"), ("st", "saint"), ("ct", "court")],
    filler: ["in", "the", "please"],
    labels: ["apt", "unit"],
  )

  var places = Hierarchy.new(vocabulary)
  chicago = places.add("Chicago")
  _ = places.add("Elm Court", chicago, ranges: [Range { first: 1, last: 99 }])

  answer = places.resolve("Apt 5, 42 elm ct in chicago please")
  if answer.confident is some(id) { Console.print(places.full_name(id)) }
  for detail in answer.details { Console.print("{detail.label}: {detail.value}") }
  Console.print("Ignored: {answer.ignored.join(" ")}")
}
```
```
Chicago > Elm Court
Apt: 5
Ignored: in please
```

- **A synonym** is a typed word, and a word of a name that it may stand for. It counts as that word
  for points, whole names and rivals. A pair works one way, and pairs don't chain. A word that has
  synonyms matches only itself and those, and never as a prefix, a typo or an abbreviation. Matching
  with other gaps uses the letters as typed.
- **Filler** is passed over in queries, names and aliases before anything else, so the words on
  either side are neighbors. No other word is, so unless "and" is filler, "home and garden" matches
  only one word of "Home & Garden". A name matches with other gaps if it's spelled with all its
  filler or none. Names keep their filler when they're shown, or grouped in a question.
- **A label** owns the next word if that has a digit or is a single letter, reading from the left.
  Otherwise it's an ordinary word. The two are a detail, which matches nothing, makes no rival and
  ends a span. But inside a run of words that's exactly a whole name or alias, as in "unit 4 road",
  they're no detail and match names as usual. The value never matches a range.

`Vocabulary.new` fails with a `VocabularyError`, which has the `entry` and the `reason`, if an entry
isn't exactly one word, is a whole number, or is in two of the lists. That covers both sides of a
pair.

## A limit on choices

If you have room for only a few choices, give `max_choices` to `resolve` and to each `question` after
it. This caller has two buttons, and the second is always pressed.

```stet
import local/locate { Choice, Hierarchy, Options }

fn caption(choice: Choice) -> Text {
  if choice.is_other { "other" } else { choice.name else "none of these" }
}

fn main() {
  var places = Hierarchy.new()
  shop = places.add("Shop")
  for room in ["Attic", "Garage", "Shed"] { _ = places.add("Screws", places.add(room, shop)) }

  answer = places.resolve("screws", Options { max_choices: 2 })
  var left = answer.best, next = answer.question
  while next is some(question) {
    reply = question.choices[1]
    Console.print("{question.choices.map(caption).join(" or ")}? {caption(reply)}")
    left = reply.places
    next = places.question(left, max_choices: 2)
  }

  for id in left { Console.print(places.full_name(id)) }
}
```
```
Attic or other? other
Garage or Shed? Shed
Shop > Shed > Screws
```

- If a level has too many choices, the first `max_choices` - 1 are shown. Last comes the other
  choice, which has the places of all the rest, in the order of `best` or of the list that you gave.
- Only that choice has `is_other` set. It has no name, but nor has the "none of these" choice, which
  has the places with nothing at that level. That one is shown or not like any named choice.
- Levels are compared by the choices that would be shown, so a limit can change which is asked about.
- With a limit of 0 or 1, no question is asked, since "other" alone would narrow nothing down.
- The limit has no effect on how many steps a query needs.

## Limits

These all follow from the rules above, but may surprise you.

**The confident answer can be wrong**
- The exact name of one place can be corrected into another's. "Dublin, Iceland" is confident of
  Ireland's Dublin, with nothing unused and no rivals, even if the tree has Iceland.
- Punctuation doesn't end a span, so a place's own `full_name` can lead elsewhere. If Shop has both
  Garden > Tools and Garden Tools, "Shop > Garden > Tools" is confident of Garden Tools.
- A prefix is trusted if no word is left over, so "san california" may be confident of Sanger.
- A tie is trusted unless it has a rival, even if no place was named. If the only two Streets are in
  one town, "pine street boston" is confident of that town.
- Part of a name that the tree lacks can break a tie. With Screws in both South Wing and Garage,
  "screws north wing" is confident of South Wing's, with "north" unused.

**A rival can be missing, or unwanted**
- Only a place in the tree can be a rival. With no Aisle 9, "aisle 9" gives bin 9 in Aisle 1.
- A name with other gaps makes no rival, so "N.Y." makes none of the alias NY.
- A name with a word missing makes no rival. So "pine street fort" may pick Fort Wayne over Fort
  Worth, if only Fort Wayne has several Streets. So may "pine street fort wor", since those Streets
  outscore Fort Worth and cover no name, though "fort wor" alone gives Fort Worth.
- Of the names on a path that are covered but not whole, just the last makes rivals. So "san jose
  calif" may pick the California that has Sanger and Santee.
- Any exact name makes a rival, however short. If Indiana has the alias "IN", "elm street in
  springfield" stops above Illinois, and an unused "5" makes a rival of a place named "5". Filler and
  labels are the remedy.

**Abbreviations and typos**
- No vocabulary is built in. So without a synonym, "oak ave" may go confidently to Ave Maria's Oak
  Street, and not to an Oak Avenue.
- Abbreviations work one way. "saint louis" is confident of Saint Louis Park and not St. Louis,
  unless you give the synonym ("saint", "st").
- An abbreviation with a vowel inside it, such as "dept", needs a synonym. An ordinary word without
  one can still be taken for an abbreviation, as "elm" is for Eltham.
- A direction can be taken for "Street", so "s main" is Main Street and not South Main Street.
- Two letters that are swapped across a dropped one count as more than two typos. So "sprgifield"
  doesn't find Springfield, though "sprigfeld" does.

**Houses and apartments**
- The nearest number isn't always the house, unless "apt" is a label. Otherwise "apt 5, main street
  42" and "main street apt 5, 42" both give 5, with 42 unused.
- A label's value is one word. So "apt B-12 main street" gives the house 12, and "apt 5-7 main
  street" the house 7, with nothing unused to warn you.
- A label takes the next word even if that has the house in it. "unit 5/42 main street" has the value
  "5/42" and no number.
- "Apt#" before a space isn't the label "apt". So "Apt# 5, main street" gives the house 5, with
  "Apt#" unused.
- "1 200" and "12:30" are each two numbers, so a range can match either half.
- A number may match the same number in a name, as in "Route 66", whatever that place's ranges are.

**A vocabulary has costs**
- Filler is passed over in names too. The filler "a" makes "aisle" pick Aisle A over Aisle B. A name
  or alias that's all filler never matches, so the filler "in" costs Indiana its alias "IN".
- Filler is passed over before labels are read, so with the filler "a", "unit a 42" has the detail
  "unit" "42".
- A synonym costs a word its looser matches. If "st" stands only for "street", it no longer
  abbreviates Saint. An entry can't be a phrase or a whole number, so use an alias for those.
- A name with a label and a value in it has to be typed exactly, so "unit 4 raod" has a detail.

**Symbols**
- Names that differ only in a symbol are one choice. With a Box in each of "<5 kg", "≥5 kg" and
  Pallet, "box" offers "<5 kg", which has the first two Boxes, and Pallet.
- Two or more pluses after a word, or one # after a single letter from A to Z, stay with that word
  and end it. So "c++17" is C++ and 17, and "c#10" is C# and 10, but "b#5" isn't B and 5. In
  "salt+pepper" and "Apt#5", the mark is a gap.

**An ordinary query can get `TooMuchWork`**

Raising `max_steps` is the remedy. The default is too low for each of these:
- Many levels of a path compete for the same words, as numbered levels do. In seven numbered levels
  of seven places each, the exact path "Building 3 Floor 5 Room 3 Rack 2 Shelf 6 Bin 1 Box 7" is
  refused, but 500 million steps are enough. An exact path in eight levels of five is refused too.
- The query has several numbers and the tree has very many ranges, as with "42 s7 street t9 60601" in
  a million streets of 50 ranges each.
- Many long names share their words, as with a product's own name of 15 words, among 500,000 that
  differ only in the last.
- The query has hundreds of words, and the tree is large.

The search for rivals counts too, and may rank the tree again for each different set of kept words.
So do synonyms, filler and labels, though an address takes about as long with them as written
plainly.

It's for you to limit the size of a stranger's text. A hostile query of 300 KB can take over a
gigabyte before it's refused.

## Speed

The *country* below is test/large.stet's tree of a million places. It has 50 states of 200 cities,
each with 100 streets that have one range. It takes 1 to 2 seconds to build, and about 300 MB.

These times are from an optimized build on a shared Xeon server. Each is the median of seven calls,
and the range is how that varied over three runs.

| Tree | Query | Time |
|-|-|-:|
| The country | "sprngfield ilinois" | 20 to 30 ms |
| The country | "42 main st springfield illinois" | 70 to 90 ms |
| The country | "main street", which 10,000 places tie for | 70 to 120 ms |
| The country | "zzz avenue spr illinois", which ranks the tree again for rivals | 100 to 180 ms |
| The country | "1", which every street ties for | 1.1 to 2 s |
| A million streets of 50 ranges each | "42 s7 street t9" | 200 to 240 ms |
| A million names of ten words, drawn from 200 | One of those names | 350 to 440 ms |
| Seven numbered levels of seven places each | The exact path above, with `max_steps` raised | 2.2 s |
