# Notes

## Open questions
- **Is leaving out the train limit "one change to a towing limit"?** For now it isn't: a change gives
  a fact another value. That matters to rule 9 only if a vehicle and its trailer together weigh over
  1,000,000,000 kg, which no valid train limit allows. There is no pair to show for such a trip, so
  the alternative is a line in other words for it.

## Rules that must always hold
1. A weight limit is exact to the kilogram, and its boundary is included or excluded as the table
   says.
2. Loading or unloading never changes what a license covers, or which category a combination needs.
3. I'm never told that I may drive something that is overloaded, whatever license I hold.
4. I'm told that my license covers a trip exactly when one of my rights covers all of it: the
   vehicle, the trailer, my age and every restriction code.
5. An older rule protects only licenses issued in its period, and never takes a right away.
6. The two examples of a teaching pair differ in one fact, and get two different verdicts.
7. A pair never moves an issue date back to before the driver was first old enough for that
   category, by the age that the license test uses.
8. An older rule gives me nothing through a category that I was too young for when it was issued,
   in a verdict or in either example of a pair.
9. If I'm told that no one change to the facts named passes a test, no valid trip with just one of
   them changed passes it.

## Other rules
- A weight is a whole number of kilograms up to 1,000,000,000. An empty weight is from 1 kg to the
  permitted maximum. Seats go up to 65,535, and a minimum age up to 255.
- A plate or a towing limit includes its boundary. The vehicle and the trailer are weighed apart,
  so nose weight and axle limits play no part. The train limit applies only with a trailer.
- With no trailer, `trailer_max` is 0 and `combined_max` is the vehicle's permitted maximum.
- One right has to cover the whole trip. C1 for the van and BE for the trailer don't add up.
- An older rule protects only a category that is printed on the license, by that line's issue date,
  and one older rule never leads to another. So BE from 1990, with no line for B, doesn't keep the
  lorries that B from 1990 does.
- A line that was issued to someone too young isn't bad input. Its rights under today's rules go by
  the driver's age on the day of the trip.
- The minimum age on a trip is that of the category used, unless the older rule that gives it sets
  its own. A driver of 19 who holds C (21) may drive what C1 (18) covers.
- A line's codes restrict all that it implies or keeps, and a grant's codes all that it implies.
- Someone born on February 29 comes of age on March 1 in other years.
- A trip dated before a category was issued is bad input, and so is an issue before the driver's
  birth. Licenses don't expire.
- Names are compared exactly. A circumstance that no code needs is ignored.
- An explanation names one covering right, preferring today's rules. A refusal lists each right in
  force, and an older rule from another period only if it would have covered the trip. The age at
  issue counts as part of the period there. Rights that would read the same are listed once.
- An explanation gives the age at issue straight after an older rule's period, against the lowest
  age that applied on that day. A pair uses the same words, without the figures.
- Where a category has several trailer options, a limit from one is always given with the others
  that get around it.
- For the license test, pairs vary the permitted maximums, the vehicle's empty weight, the seats,
  the trip's day, an issue date or a circumstance. For the load test, they vary a load, a towing
  limit or the brakes. They never add or remove a trailer, a train limit, a category or a code.
- An allowed trip gets pairs for both tests, and any other trip only for the tests that it fails.
  Each fact gives its nearest pair in each direction. Pairs with an allowed side come first, then
  weights before other facts, then the nearest.
- A trip that no single fact decides gets no pair. When there is no pair at all, `pairs` prints a
  line for each failed test, the license test's first, which names the facts that it varies.
