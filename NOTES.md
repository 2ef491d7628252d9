# Notes

## Open questions
None.

## Rules that must always hold
1. A weight limit is exact to the kilogram, and its boundary is included or excluded as the table
   says.
2. Loading, unloading or marking load as fixed never changes what my license covers, which category
   a combination needs, or the license advice. Marking it never changes a verdict either, and my
   license never changes the load advice.
3. I'm never told that I may drive something that is overloaded, whatever license I hold.
4. I'm told that my license covers a trip exactly when one of my rights covers all of it: the
   vehicle, the trailer, my age and every restriction code. C1 for the van and BE for the trailer
   don't add up.
5. No other line, and no category that I'm advised to get, gets me around a medical code on my
   license.
6. Every restriction code that the rules accept has a limit or a need.
7. An older rule never takes a right away. It protects only a category that was issued in its
   period, when I was old enough for it, whether in a verdict or in either example of a pair.
8. The two examples of a teaching pair differ in one fact, and get two different verdicts.
9. A pair never moves an issue date back to before I was first old enough for that category, by the
   age that the license test uses.
10. Every test that my trip fails gets a pair, or a line saying that it has none. That line is true:
    no valid trip that changes just one of the facts that it names passes the test.
11. If I follow any listed way, and carry any loads advised, `check` says allowed, unless I was told
    that no load passes.
12. No less would do: every way is listed or has an easier one listed, and no loading that passes
    and keeps the fixed load in place leaves less behind.
13. The loads advised never move my fixed load, or leave it behind.

## Other rules

### Input
- A weight is a whole number of kilograms up to 1,000,000,000. An empty weight is from 1 kg to the
  permitted maximum. Seats go up to 65,535, and a minimum age up to 255.
- `fixed_kg` and the two towing limits can't be null. A bad one gets a message that names it.
- A trip dated before a category was issued is bad input, and so is an issue before the driver's
  birth.
- Names are compared exactly. A circumstance that no code needs is ignored.

### Verdicts
- A plate or a towing limit includes its boundary. The train limit applies only with a trailer.
- With no trailer, `trailer_max` is 0 and `combined_max` is the vehicle's permitted maximum.
- An older rule protects only a category that is printed on the license, by that line's issue date,
  and one older rule never leads to another. So BE from 1990, with no line for B, doesn't keep the
  lorries that B from 1990 does.
- The minimum age on a trip is that of the category used, unless the older rule that gives it sets
  its own. A driver of 19 who holds C (21) may drive what C1 (18) covers.
- Someone born on February 29 comes of age on March 1 in other years.
- A line's codes restrict all that it implies or keeps, and a grant's codes all that it implies.

### Explanations
- An explanation names one covering right, preferring today's rules. A refusal lists each right in
  force, and an older rule from another period only if it would have covered the trip. The age at
  issue counts as part of the period there. Rights that would read the same are listed once.
- The age at issue is given straight after an older rule's period, against the lowest age that
  applied on that day. A pair uses the same words, without the figures.
- Medical codes from the lines come after the driver's own codes, in the license's order, and before
  a line's other codes. Each code is given once.
- Where a category has several trailer options, a limit from one is always given with the others
  that get around it.

### Teaching pairs
- For the license test, pairs vary the permitted maximums, the vehicle's empty weight, the seats,
  the trip's day, an issue date or a circumstance. For the load test, they vary a load, a towing
  limit or the brakes. They never add or remove a trailer, a train limit, a category or a code.
- If the braked limit is left out, a pair that varies the unbraked one keeps the braked one where it
  was.
- An allowed trip gets pairs for both tests, and any other trip only for the tests that it fails.
  Each fact gives its nearest pair in each direction. Pairs with an allowed side come first, then
  weights before other facts, then the nearest.
- The line for a failed test with no pair names the facts that are varied for it, and the license
  test's line is first. If the other test has pairs, the line comes after them and one blank line.
  A change gives a fact another value, so leaving out the train limit isn't one.

### Advice
- The license test's section comes before the load test's.
- A way's steps are given in the order of waiting, the category and the circumstances, which go by
  character code.
- The category that a way gets is one more license line, with no codes of its own. It's issued on
  the way's day, when the driver must be old enough for it, earlier ages included. It brings all
  that `check` would give such a line, and may be one that is already held.
- A way is no harder than another if its day is no later, it adds no circumstance that the other
  doesn't, and it gets no category, the same one, or one that the other's implies through any chain.
  It's easier if the reverse isn't also so. Two categories that imply each other are as hard.
- Ways are listed by day, then those without a category first, then by their text's character codes.
- The other trailer's permitted maximum may go down to 1 kg, even below this trailer's empty weight.
- Load that isn't fixed may move between the vehicle and the trailer before any is left behind.
