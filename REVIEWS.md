# Reviews

## 2027-01-08, at 6234b9f (after `fixed_kg`)

**No bug found.**

### What was tried
- All three commands on 12,000 random rulebooks and trips, against a brute-force model written for
  this review. It compared verdicts, exit codes, the examples in every pair, the ways and their
  order, the other trailer and the loads. The cases had small weights (so many ties), fixed loads,
  circular implications, overlapping older rules and February 29 birthdays. Nothing differed.
- 1,000 random trips with no fixed load, against the build from before `fixed_kg`. All three
  commands gave the same output and exit code.
- Bad values of `fixed_kg`, limits and dates; repeated and misspelled names; files that are empty,
  cut short, doubled, swapped or not UTF-8; and a full disk. Each got a message and exit code 2. A
  byte order mark is accepted, and control characters in names don't reach the terminal.
- Explanations and pairs read by hand, with kept rights, codes, a category held twice and loads
  exactly at their fixed part. README.md's library sample runs.

### For the owner to decide
Each of these follows a ticket, README.md or NOTES.md, but could hurt a user. The inputs are
examples/rules.json and examples/horsebox.json, with the changes given.

1. **The license advice can leave the horse behind.** Give B `"trailers": []`, and the trailer
   `load_kg` and `fixed_kg` of 550. `advise` offers "leave the trailer behind". The ticket says both
   that advice never leaves fixed load behind and that fixing load never changes the license advice,
   and here only one can hold. This is an open question in NOTES.md.
2. **The other trailer may be unable to carry the fixed load.** With the same horse, and the
   vehicle's `max_kg` at 3500, `advise` offers "tow another trailer, with a permitted maximum of
   750 kg". That would have to weigh 200 kg or less to take the horse, and this one weighs 700 kg.
   The line is listed with the ways, and nothing in it warns that only the ways go with the loads.
3. **No loads are advised when the fixed load alone is too heavy.** Hold BE, and give the trailer
   `load_kg` and `fixed_kg` of 650. `advise` says "No load passes the load test: even with only the
   fixed load, the trip is overloaded." The ticket has loads advised for the same trips as before,
   but any would move the fixed load, so this seems the safe choice. It's also open in NOTES.md.
4. **The driver can be left behind.** Hold BE, and set `train_max_kg` to 2450. `advise` says to
   "carry 0 kg in the vehicle", though a load includes the people. Only `fixed_kg` prevents that.
5. **A pair can teach that taking the brakes off makes a trip legal.** Hold BE, and leave out
   `tows_braked_kg`. The limit for a braked trailer is then 0, though 750 kg may be towed unbraked.
   `pairs` shows brakes "no" as allowed and "yes" as overloaded, and `advise` calls the 700 kg
   trailer too heavy even when empty. Should the unbraked limit also serve a braked trailer?
6. **A license issued to a child is accepted without a word.** Hold C, issued 2005-01-01 (at age 3),
   with no trailer and `max_kg` at 12000. It's allowed. If the year is a typing slip, nothing says so.

### Noticed
`pairs` slows sharply on huge rulebooks. With ten license lines, each implying nearly every
category, it took 0.2 s for 50 categories and 25 older rules, 8 s for 200 and 100, and was stopped
after 5 minutes for 800 and 400, where `check` took 0.5 s. No classroom's rules come near that, so
it isn't counted as a bug.
