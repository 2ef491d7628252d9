# Notes

## Open questions
- **Does an older rule protect a category that is only implied?** For now it doesn't. It applies to
  a category that is printed on the license, by that line's issue date, and one older rule never
  leads to another. An instructor who wants more can add a rule for each category.
- **Whose minimum age counts for an implied category?** For now, that of the category that is used.
  A driver of 19 who holds C (21) may drive what C1 (18) covers.
- **Should a trip that is wrong in two ways get teaching pairs?** For now, if no single fact can
  change the license test or the load test, there is no deciding limit and so no pair.

## Rules that must always hold
1. A weight limit is exact to the kilogram, and its boundary is included or excluded as the table
   says.
2. Loading or unloading never changes what a license covers, or which category a combination needs.
3. I'm never told that I may drive something that is overloaded, whatever license I hold.
4. I'm told that my license covers a trip exactly when one of my rights covers all of it: the
   vehicle, the trailer, my age and every restriction code.
5. An older rule protects only licenses issued in its period, and never takes a right away.
6. The two examples of a teaching pair differ in one fact, and get two different verdicts.
