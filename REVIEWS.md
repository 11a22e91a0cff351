# Reviews

## 2027-01-08, at 637ded3

### What was tried
All through callers that aren't committed. These went right:
- README.md's three programs, in a project that adds the package.
- Each of 5,127 real subdivisions (ISO 3166-2), by its path downward, its path upward, its name and
  country, and its name alone. It was always in `best`.
- Limits on choices of 0 to 5 and 2^56, and lists that are empty or repeat a place. For nine vague
  queries, every reply was followed to the end, with limits of 2, 3 and 7. No place was lost.
- Names in Japanese, Hindi, Thai, Korean and Turkish, odd numbers, every character below U+30000,
  and 50,000 random queries in trees of odd names. Nothing panicked, and each name that has words
  found its place.
- A million places, as a warehouse, a catalog and lists of streets. No query took over a second with
  the default options.

### Bugs, worst first
There's no vocabulary in these, and the options are the defaults.

**1. A place that contradicts the answer is ignored if its name shares a word with one on the path.**
- Input: the tree has Shop > Aisle 1 > Wood Screws, Shop > Aisle 2 and Shop > Garage. The query is
  "wood screws aisle 2".
- Right: confident of Shop, with the rival Aisle 2, just as "wood screws garage" has the rival Garage.
  The query names Aisle 2 exactly, and the owner's ticket in eb88f98 calls it a fault to pick one side
  of a contradiction, since callers act on the confident answer without asking.
- Seen: confident of Aisle 1 > Wood Screws, with no rivals and no question. "2" is unused.
- It can even break a tie. Give USA the states New Jersey and Illinois, each with Springfield > Elm
  Street, and New York. "elm street springfield" stops at USA, but "elm street springfield new york"
  is confident of New Jersey's street. In the real subdivisions, "Saint Andrew, Saint Lucia" is
  confident of the Saint Andrew in Saint Vincent and the Grenadines.
- This keeps to the letter of README.md's rule for rivals, so the rule needs mending too.

**2. Three letters of some other name count as naming a place in full.**
- Input: the tree is USA > California > Sanger. The query is "san jose california".
- Right: confident of California. "jose" is left over, so README.md settles "the last place on its
  path that was named in full", and "san" isn't Sanger in full. With San Diego in place of Sanger,
  it does stop at California.
- Seen: confident of Sanger, with no rivals. In the real subdivisions, "thank you" is confident of
  Youssoufia, in Morocco.
- A test in tests/confidence.tests expects "portland oak" to name Oakland Portlandia in full, so the
  author may have meant this. Neither README.md nor NOTES.md gave it as a rule.

**3. Two typos aren't always allowed in a long word (minor).**
- Input: a place named Springfield, and the query "sprgifield". The n is dropped, and then the
  neighbors i and g are swapped.
- Right: Springfield, with 50 points, by README.md's table and NOTES.md's meaning of a typo.
- Seen: no candidates. "sprigfield" gets 70, and "sprigfeld" gets 50.

### For the owner to decide
Each of these was seen. They follow the written rules, but could hurt a user.
- **An apartment can still be taken for the house.** With the label "apt", "Apt# 5, main street"
  gives house 5, though "Apt#5" and "Apt #5" are details. A second label, "apt#", avoids that. "apt
  B-12 main street" gives house 12, and "apt 5-7 main street" house 7, with nothing unused to warn of
  it.
- **A tie is trusted though no place was named.** If the only two Streets are in one town, "pine
  street boston" is confident of that town. With just one Avenue, "pine avenue" is confident of nothing.
- **Filler can pick a sibling.** With the filler "a", and Screws in both Aisle A and Aisle B, "screws
  aisle" and "screws aisle z" are confident of Aisle A's. "unit a 42 main street" loses its house.
- **Names that differ only in a symbol are one choice.** With a Box in each of "<5 kg", "≥5 kg" and
  Pallet, "box" asks "<5 kg or Pallet?". No reply is true for the heavy one.
- **A sign that doesn't touch its digits is lost.** "-$5" and "-(5)" both match a range as 5.
- **An ordinary query can be refused in a large tree,** for causes that README.md doesn't give. "42
  s7 street t9 60601" gets `TooMuchWork` in a million streets of 50 ranges each. So does a product's
  own 15-word name, among 500,000 that differ only in the last word. With a higher `max_steps`, that
  one takes 2 s. In a million products with ten-word names, queries took 170 to 490 ms, where
  README.md says under 100.
- **`add` accepts a parent from another hierarchy,** and silently uses its own place of that number.

"oak ave", "1 200" and "12:30" behave as README.md's limits say, and the owner has settled those.
