# Reviews

## 2027-01-08, at 637ded3

### What was tried
All through callers that aren't committed. These went right:
- README.md's three programs, in a project that adds the package.
- Each of 5,127 real subdivisions (ISO 3166-2), by its path downward, its path upward, its name and
  country, and its name alone. It was always in `best`.
- Limits on choices of 0 to 5 and 2^56, and lists that are empty or repeat a place. For nine vague
  queries, every reply was followed to the end, with limits of 2, 3 and 7. No place was lost.
- Names in Japanese, Hindi, Thai, Korean and Turkish, odd numbers, every character below U+30000,
  and 50,000 random queries in trees of odd names. Nothing panicked, and each name that has words
  found its place.
- A million places, as a warehouse, a catalog and lists of streets. No query took over a second with
  the default options.

### Bugs, worst first
There's no vocabulary in these, and the options are the defaults.

**1. A place that contradicts the answer is ignored if its name shares a word with one on the path.**
- Input: the tree has Shop > Aisle 1 > Wood Screws, Shop > Aisle 2 and Shop > Garage. The query is
  "wood screws aisle 2".
- Right: confident of Shop, with the rival Aisle 2, just as "wood screws garage" has the rival Garage.
  The query names Aisle 2 exactly, and the owner's ticket in eb88f98 calls it a fault to pick one side
  of a contradiction, since callers act on the confident answer without asking.
- Seen: confident of Aisle 1 > Wood Screws, with no rivals and no question. "2" is unused.
- It can even break a tie. Give USA the states New Jersey and Illinois, each with Springfield > Elm
  Street, and New York. "elm street springfield" stops at USA, but "elm street springfield new york"
  is confident of New Jersey's street. In the real subdivisions, "Saint Andrew, Saint Lucia" is
  confident of the Saint Andrew in Saint Vincent and the Grenadines.
- This keeps to the letter of README.md's rule for rivals, so the rule needs mending too.

**2. Three letters of some other name count as naming a place in full.**
- Input: the tree is USA > California > Sanger. The query is "san jose california".
- Right: confident of California. "jose" is left over, so README.md settles "the last place on its
  path that was named in full", and "san" isn't Sanger in full. With San Diego in place of Sanger,
  it does stop at California.
- Seen: confident of Sanger, with no rivals. In the real subdivisions, "thank you" is confident of
  Youssoufia, in Morocco.
- A test in tests/confidence.tests expects "portland oak" to name Oakland Portlandia in full, so the
  author may have meant this. Neither README.md nor NOTES.md gave it as a rule.

**3. Two typos aren't always allowed in a long word (minor).**
- Input: a place named Springfield, and the query "sprgifield". The n is dropped, and then the
  neighbors i and g are swapped.
- Right: Springfield, with 50 points, by README.md's table and NOTES.md's meaning of a typo.
- Seen: no candidates. "sprigfield" gets 70, and "sprigfeld" gets 50.

### For the owner to decide
Each of these was seen. They follow the written rules, but could hurt a user.
- **An apartment can still be taken for the house.** With the label "apt", "Apt# 5, main street"
  gives house 5, though "Apt#5" and "Apt #5" are details. A second label, "apt#", avoids that. "apt
  B-12 main street" gives house 12, and "apt 5-7 main street" house 7, with nothing unused to warn of
  it.
- **A tie is trusted though no place was named.** If the only two Streets are in one town, "pine
  street boston" is confident of that town. With just one Avenue, "pine avenue" is confident of nothing.
- **Filler can pick a sibling.** With the filler "a", and Screws in both Aisle A and Aisle B, "screws
  aisle" and "screws aisle z" are confident of Aisle A's. "unit a 42 main street" loses its house.
- **Names that differ only in a symbol are one choice.** With a Box in each of "<5 kg", "≥5 kg" and
  Pallet, "box" asks "<5 kg or Pallet?". No reply is true for the heavy one.
- **A sign that doesn't touch its digits is lost.** "-$5" and "-(5)" both match a range as 5.
- **An ordinary query can be refused in a large tree,** for causes that README.md doesn't give. "42
  s7 street t9 60601" gets `TooMuchWork` in a million streets of 50 ranges each. So does a product's
  own 15-word name, among 500,000 that differ only in the last word. With a higher `max_steps`, that
  one takes 2 s. In a million products with ten-word names, queries took 170 to 490 ms, where
  README.md says under 100.
- **`add` accepts a parent from another hierarchy,** and silently uses its own place of that number.

"oak ave", "1 200" and "12:30" behave as README.md's limits say, and the owner has settled those.

## 2027-01-08, a second review, at c6e2041

### What was tried
All through a caller that isn't committed, in places where the first review didn't look. These went
right, apart from what's listed below:
- 1,500 places in three real trees of files, each by its whole path (downward, upward, shuffled and
  with a stray word), its last two names and its own name. A path typed twice can get a wrong place,
  but with words unused in the cases that were looked at.
- Paths of up to 34 levels that repeat their words, as in product categories, diseases and species.
- 45,000 queries in 1,500 random trees, half with a vocabulary. The order in which places and aliases
  were added, and `max_candidates`, never changed which places were best, confident or rivals.
- Warehouses of four to eight numbered levels. `max_candidates` from 0 to 2^56, with a million ties.
- Pairs of names that differ only by a mark, in several scripts, and a word with 600,000 accents.

Nothing panicked, and no query took a second with the default `max_steps`.

### Bugs, worst first
There's no vocabulary in these, and the options are the defaults. The first two follow README.md's
scores, but give a wrong confident answer with no unused word, rival or question to warn of it.

**1. An ordinary word is taken for an abbreviation of another name.**
- Input: the tree has USA > Springfield > Madison Street and USA > Salem > Main Street, each 1 to 99.
  The query is "42 main street springfield".
- Right: confident of USA, as it is with Monroe Street in place of Madison Street. Springfield has no
  Main Street. README.md gives points for "an abbreviation such as "st" or "blvd"", and "main" is no
  abbreviation, prefix or typo of Madison.
- Seen: confident of 42 Madison Street, with 265 points.
- Likewise, in a town that lacks them, "king street" is confident of Kensington Street, "park street"
  of Patrick Street, "pine street" of Prince Street and "mill street" of Mitchell Street.

**2. A place's exact name is split between another place and a range.**
- Input: the tree has Shop > Aisle 1 > Bins (1 to 20), and Shop > Aisle 2. The query is "aisle 2 bins".
- Right: confident of Shop. The query names Aisle 2 exactly, and the bins are elsewhere. The owner's
  ticket in eb88f98 calls it a fault to pick one side of a contradiction.
- Seen: confident of Aisle 1 > Bins, with the number 2. "aisle 9", which the tree lacks, is confident
  of bin 9 in Aisle 1.
- This is close to the first review's bug 1, but here no word is left over.

**3. A name's + or # is lost if a letter or a digit follows (minor).**
- Input: Books has C, C++ and C#. The queries are "c#10" and "c++17".
- Right: C# and C++, as for "c# 10" and "c++ 17", or else no match for the whole word. NOTES.md keeps
  these marks so that the three are different names.
- Seen: "c#10" is confident of C. "c++17" has no candidates, and reports the unused word "c+". A
  place named C++17 isn't found by "c++". A question about the chords Cm, C#m and Dm has no choice C#m.

### For the owner to decide
Each of these was seen. They follow the written rules, but could hurt a user. Unless it says
otherwise, nothing is unused and there are no rivals.
- **An exact name is corrected into another one.** In the real subdivisions, "Dublin, Iceland" is
  confident of Ireland's Dublin, "Kano, Niger" of Nigeria's Kano and "Tehran, Iraq" of Iran's Tehrān.
  That may be what the spec wants, but a caller can't tell from the matches, which may say
  `:whole_name`. "42 northwest oak street" is confident of Northeast Oak Street.
- **Part of a name that the tree lacks breaks a tie.** With Screws in both South Wing and Garage,
  "screws north" stops at Shop, but "screws north wing" is confident of South Wing's, with "north"
  unused. Unlike the first review's bug 1, there's no North Wing to be a rival.
- **A place's own `full_name` can resolve to another place.** With both Shop > Garden > Tools and
  Shop > Garden Tools, "Shop > Garden > Tools" and "garden, tools" are confident of Garden Tools,
  since punctuation doesn't end a span. That happened to 4 of 500 paths in a Maven repository.
- **Abbreviations work one way,** which README.md doesn't say. "saint louis" is confident of Saint
  Louis Park and not St. Louis. With Main St and Oak Street, "42 main street" ties them, with a word
  unused.
- **A direction can be read as "Street".** With Main Street and South Main Street, "s main" is
  confident of Main Street. "s main st" is right.
- **A contradiction with other gaps makes no rival.** With the alias NY, "elm street springfield NY"
  stops at USA, but "elm street springfield N.Y." is confident of Illinois's street, with "N" and "Y"
  unused.
- **A detail can swallow the house.** With the labels "apt" and "unit", "apt 5,42 main street" and
  "unit 5/42 main street" are confident of the street, with no number.
- **A place's exact path can be refused.** In a warehouse of seven levels with seven places in each,
  "Building 3 Floor 5 Room 3 Rack 2 Shelf 6 Bin 1 Box 7" gets `TooMuchWork`. With a higher `max_steps`
  it takes 1.3 s. With eight levels of five, all eight paths that were tried were refused. Six levels
  of ten took up to 210 ms.
