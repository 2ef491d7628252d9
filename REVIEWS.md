# Reviews

The owner has decided all twelve cases below. Cases 5, 7, 8, 9 and 12 were faults, and are mended.
The others, and the two questions that were open in NOTES.md, are settled as the program has them.

## 2027-01-08, at 6234b9f (after `fixed_kg`)

**No bug found.**

### What was tried
- All three commands on 12,000 random rulebooks and trips, against a brute-force model written for
  this review. It compared verdicts, exit codes, the examples in every pair, the ways and their
  order, the other trailer and the loads. The cases had small weights (so many ties), fixed loads,
  circular implications, overlapping older rules and February 29 birthdays. Nothing differed.
- 1,000 random trips with no fixed load, against the build from before `fixed_kg`. All three
  commands gave the same output and exit code.
- Bad values of `fixed_kg`, limits and dates; repeated and misspelled names; files that are empty,
  cut short, doubled, swapped or not UTF-8; and a full disk. Each got a message and exit code 2. A
  byte order mark is accepted, and control characters in names don't reach the terminal.
- Explanations and pairs read by hand, with kept rights, codes, a category held twice and loads
  exactly at their fixed part. README.md's library sample runs.

### For the owner to decide
Each of these follows a ticket, README.md or NOTES.md, but could hurt a user. The inputs are
examples/rules.json and examples/horsebox.json, with the changes given.

1. **The license advice can leave the horse behind.** Give B `"trailers": []`, and the trailer
   `load_kg` and `fixed_kg` of 550. `advise` offers "leave the trailer behind". The ticket says both
   that advice never leaves fixed load behind and that fixing load never changes the license advice,
   and here only one can hold. This is an open question in NOTES.md.
2. **The other trailer may be unable to carry the fixed load.** With the same horse, and the
   vehicle's `max_kg` at 3500, `advise` offers "tow another trailer, with a permitted maximum of
   750 kg". That would have to weigh 200 kg or less to take the horse, and this one weighs 700 kg.
   The line is listed with the ways, and nothing in it warns that only the ways go with the loads.
3. **No loads are advised when the fixed load alone is too heavy.** Hold BE, and give the trailer
   `load_kg` and `fixed_kg` of 650. `advise` says "No load passes the load test: even with only the
   fixed load, the trip is overloaded." The ticket has loads advised for the same trips as before,
   but any would move the fixed load, so this seems the safe choice. It's also open in NOTES.md.
4. **The driver can be left behind.** Hold BE, and set `train_max_kg` to 2450. `advise` says to
   "carry 0 kg in the vehicle", though a load includes the people. Only `fixed_kg` prevents that.
5. **A pair can teach that taking the brakes off makes a trip legal.** Hold BE, and leave out
   `tows_braked_kg`. The limit for a braked trailer is then 0, though 750 kg may be towed unbraked.
   `pairs` shows brakes "no" as allowed and "yes" as overloaded, and `advise` calls the 700 kg
   trailer too heavy even when empty. Should the unbraked limit also serve a braked trailer?
6. **A license issued to a child is accepted without a word.** Hold C, issued 2005-01-01 (at age 3),
   with no trailer and `max_kg` at 12000. It's allowed. If the year is a typing slip, nothing says so.

### Noticed
`pairs` slows sharply on huge rulebooks. With ten license lines, each implying nearly every
category, it took 0.2 s for 50 categories and 25 older rules, 8 s for 200 and 100, and was stopped
after 5 minutes for 800 and 400, where `check` took 0.5 s. No classroom's rules come near that, so
it isn't counted as a bug.

## 2027-01-08, at 90444f4 (a second look at the same code)

**No bug found.** This review went where the first one didn't: the printed words, the library's
values, and odd ways of writing the input.

### What was tried
- The whole text of `check`, letter for letter against a model written for this review, on 8,000
  random rulebooks and trips. They had odd names, shared trailer limits and categories held twice.
- The 10,544 pairs printed for those trips, read back from the text. Each has the values and verdicts
  that it shows, and its sentence names a real limit, which only its first example meets.
- The same cases with categories, trailer options, older rules and license lines shuffled, and each
  older rule given twice. The advice and the pairs' examples didn't change.
- A library caller, on 2,000 cases. Rules, pair examples and followed ways were written as JSON and
  read back, and got the same answers.
- About 80 near misses in the files, such as `2200.0`, `3,500`, numbers that wrap at 16, 32 or 64
  bits, other date formats, a name repeated through an escape, and a million open brackets. None was
  misread. Slow pipes, a link and a file name that isn't UTF-8 work. A folder and `-` get exit code 2.
- The years 0000 and 9999, a rulebook with no categories, and names in Persian and Chinese.

### For the owner to decide
These are new, and numbered on from the first review's. Each follows a ticket, README.md or NOTES.md,
but could hurt a user. The inputs are examples/rules.json and examples/horsebox.json, with the
changes given.

7. **A code with only a `meaning` is never shown.** Add the code `"61": {"meaning": "daylight only"}`,
   give it to the driver, and leave out the trailer. The trip is allowed, and no command mentions the
   code. An instructor who forgets `needs` lifts the restriction without a word. Should such a code
   be refused, or shown as a reminder?
8. **The advice offers a new license in place of glasses.** Put code 01 on the line for B, and leave
   out the trailer. `advise` lists `have "glasses"` and `get B`, to a driver who holds B. Shedding a
   code that way suits "automatics only", but not eyesight. It doesn't happen if the code is on the
   driver, but README.md doesn't say that a medical code belongs there.
9. **A limit for towing is taught as if it always held.** Give B
   `"trailers": [["vehicle_max <= 2500", "trailer_max <= 1500"]]`. `pairs` says "For B, the vehicle's
   permitted maximum must be at most 2,500 kg", and `check` lists that straight after the limit of
   3,500 kg. Neither says "with a trailer", and a 3,500 kg van alone is allowed. This is the gap that
   README.md names for a right's reasons.
10. **A first license can be for a lorry and trailer.** Hold nothing, and set the vehicle's `max_kg`
    to 32000. The only way listed is `get CE`. The rules can't say that one category has to be held
    before another, so the advice may skip steps that a student would have to take.
11. **The loads advised leave no room for nose weight.** Hold BE, and set the vehicle's `load_kg` to
    700. `advise` says to carry 650 kg in the vehicle, which puts it exactly at its plate, so any
    weight on the tow ball would overload it. Only NOTES.md says that nose weight plays no part.
12. **`pairs` can be silent about a failed test.** Set both loads to 700. The trip fails both tests,
    and only the license test has pairs. All four examples are overloaded, and nothing says why, since
    the line about having no pair is printed only when there is none at all.

### Noticed
`pairs` is also slow where there are many codes and license lines. It took under 3 s for 20
categories, 60 older rules, 150 codes and 17 lines, and up to 51 s for 40, 200, 300 and 30, where
`check` and `advise` took under 0.3 s. The first is already more than a classroom needs, so this
isn't counted as a bug either.
