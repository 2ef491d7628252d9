# What May I Drive

This is a library, with a small command, for a driving theory class. The instructor writes down the
license rules. The program then decides whether a driver may take out a given vehicle and trailer,
and explains why. It also says what it would take to make the trip, and makes teaching pairs, which
are near-identical examples on opposite sides of the deciding limit.

A trip is allowed if it passes two separate tests.

- **The license test** goes by permitted maximum weights, seats, age, restriction codes and rights
  kept from older rules. It never sees a load.
- **The load test** sets actual weights against the plates and the vehicle's towing limits.

## Running it

Run `stet build` in this folder, which writes the command to tmp/main. The command reads two files:
the instructor's rules, and a trip. The sample rules in [examples/rules.json](examples/rules.json)
are for a classroom, and aren't any country's law. In the sample trip, examples/horsebox.json, a
holder of B wants to tow an empty horsebox:

```json
{
  "date": "2027-01-08",
  "driver": {
    "born": "2001-05-20",
    "license": [{"category": "B", "issued": "2019-09-02"}]
  },
  "vehicle": {
    "max_kg": 2400,
    "empty_kg": 1750,
    "load_kg": 200,
    "passenger_seats": 4,
    "tows_braked_kg": 2000,
    "tows_unbraked_kg": 750
  },
  "trailer": {"max_kg": 1300, "empty_kg": 700, "load_kg": 0, "has_brakes": true}
}
```

`check` gives the verdict and its reasons.

```console
$ tmp/main check examples/rules.json examples/horsebox.json
Verdict: not covered by the license

License test, by permitted maximums: failed
  B doesn't cover it:
    NO  the trailer's permitted maximum must be at most 750 kg: 1,300 kg
    NO  or else the combined permitted maximum must be at most 3,500 kg: 3,700 kg
  BE-old (kept with B under the rule for car licenses before 1997) doesn't cover it:
    NO  B must have been issued before 1997-01-01: 2019-09-02
  Categories that fit this combination: B96, BE, BE-old

Load test, by actual weights: passed
  ok  the loaded vehicle must be within its permitted maximum of 2,400 kg: 1,950 kg
  ok  the loaded trailer must be within its permitted maximum of 1,300 kg: 700 kg
  ok  the loaded trailer must be within the vehicle's towing limit of 2,000 kg: 700 kg
```

`pairs` shows the facts that decide the verdict. Each failed test gets a pair, or else a line saying
that it has none.

```console
$ tmp/main pairs examples/rules.json examples/horsebox.json
1. Change only the vehicle's permitted maximum (now 2,400 kg):
     2,200 kg  allowed
     2,201 kg  not covered by the license
   For B, unless the trailer's permitted maximum is at most 750 kg, the combined permitted maximum must be at most 3,500 kg.

2. Change only the trailer's permitted maximum (now 1,300 kg):
     1,100 kg  allowed
     1,101 kg  not covered by the license
   For B, unless the trailer's permitted maximum is at most 750 kg, the combined permitted maximum must be at most 3,500 kg.
```

`advise` says what it would take, in a section for each failed test.

```console
$ tmp/main advise examples/rules.json examples/horsebox.json
Verdict: not covered by the license

Unloading won't pass the license test. Any one of these will:
  - get B96
  - tow another trailer, with a permitted maximum of 1,100 kg
```

For the license test it lists the easiest *ways*. A way keeps the vehicle and the trailer, and may
wait for a later day, get one category and add circumstances. A line about a lighter trailer, or
none, may follow the ways. For the load test it says what to carry where, and what to leave behind.
If no load passes, it says whether the empty trailer or the fixed load is too heavy.

`check` and `advise` exit with 0 if the trip is allowed, and with 1 if it isn't. `pairs` exits with
0 whatever the verdict. All three exit with 2 if the answer can't be written, or if the input is
bad. That includes a misspelled field, a category or a code that the rules don't define, and a code
with no limit and no need, even one that nobody has.

[NOTES.md](NOTES.md) has the finer rules, such as the order of pairs and ways.

## Limits to know about

- Nose weight and axle limits play no part, since the vehicle and the trailer are weighed apart.
- Licenses don't expire.
- No category has to be held before another, so a learner may be advised to start with a lorry's.
- A load includes its people, so the advice can leave them behind unless they're in `fixed_kg`. If
  the fixed load alone is too heavy, no loads are advised.
- A license line that was issued to someone too young is accepted. It gives today's rights, by the
  driver's age on the day of the trip, and nothing from an older rule.
- Advice about another trailer, or none, ignores loads. The other trailer may be unable to carry
  yours, and the one that is left behind may have a fixed load on it.
- `pairs` is slow on hundreds of license lines, codes or categories, where it can take minutes.

## Writing the rules

[examples/rules.json](examples/rules.json) has three parts. A field with a `?` may be left out.

| Part | Field | Meaning |
|-|-|-|
| `categories` | `min_age` | in whole years |
| | `vehicle` | limits that must all be met |
| | `trailers`? | lists of limits, and a trailer must meet all of one list. `[[]]` covers any trailer, and `[]` none |
| | `implies`? | other categories that come with it |
| | `closed`? | `true` if nobody can get it now, so it's never advised. It may still be held, implied or kept |
| `codes`? | `meaning` | words for the explanation |
| | `limits`?, `needs`? | more limits, and circumstances that the trip must have. A code has to have at least one limit or need |
| | `medical`? | `true` if it's about the driver, as eyesight is. On any license line, it counts as if it were written on the driver, so it restricts every line, even one that `advise` says to get. On an older rule's grant, it restricts only that grant |
| `older_rules`? | `name`, `holders_of` | the category whose holders it protects |
| | `issued_from`?, `issued_before` | the first day of its period, and the first day after it |
| | `grants` | the categories that they keep, each with any `codes` |
| | `min_age`? | replaces the minimum age of all that it gives |

A limit is written as `combined_max <= 3500` or `trailer_max <= vehicle_empty`, with the spaces.
`<=` and `>=` include the boundary, and `<` and `>` exclude it. It can name `vehicle_max`,
`trailer_max`, `combined_max`, `vehicle_empty` and `passenger_seats`.

If a limit in `trailers` names neither `trailer_max` nor `combined_max`, on either side, `check` and
`pairs` put "when towing" after it, met or not. An "unless" clause doesn't get those words.

### Recording an earlier, lower age

An older rule protects a license line only if the driver was old enough for that line's category on
the day it was issued. The birthday itself counts. If the age was once lower than today's `min_age`,
add an older rule that is for the category's holders and grants that same category, or one that
implies it:

    {"name": "C at 18", "holders_of": "C", "issued_before": "1989-01-01", "min_age": 18,
     "grants": [{"category": "C"}]}

A C that was issued at 18 in that period is then protected by the other older rules for C as well.
One that was issued at 19 in 1989 isn't. Where such periods overlap, the lowest age applies. Like
any `min_age`, this one is also the age on a trip, for all that its own rule gives.

## Writing a trip

The sample trip above shows the shape. `max_kg` is a permitted maximum, and what something actually
weighs is its `empty_kg` plus its `load_kg`, people included. The `trailer` may be left out, and so
may each of these:

- `codes` lists restriction codes, on a license line or on the driver. Those on the driver restrict
  every line, and so does a medical code, whichever line it's on.
- `circumstances` lists what the trip has that a code may need, as in `["automatic gearbox"]`.
- `tows_braked_kg` and `tows_unbraked_kg` are the vehicle's towing limits. If the braked one is left
  out, the unbraked one serves for both. With both left out, the vehicle may tow nothing. A figure
  that is written, even 0, is taken as written.
- `train_max_kg` is the most that the vehicle and a trailer may actually weigh together.
- `fixed_kg`, on the vehicle or the trailer, is the part of its `load_kg` that has to stay where it
  is, such as people or an animal. It's a whole number from 0 to that `load_kg`, is 0 if left out,
  and adds no weight. The loads that `advise` gives include it, and `pairs` never takes a load below
  it.

## Using the library

Save this as src/example.stet:

```stet
import io
import ./advice { advise }
import ./decision { decide }
import ./pairs { teaching_pairs }
import ./rulebook { Rulebook }
import ./trip { Trip }

fn main() {
  book = Rulebook.parse(io.read("examples/rules.json"))
  trip = Trip.parse(io.read("examples/horsebox.json"))
  Console.print(decide(book, trip).verdict.words)
  for pair in teaching_pairs(book, trip) {
    Console.print("{pair.fact}: {pair.within.verdict}, then {pair.beyond.verdict}")
  }

  if advise(book, trip).license is some(advice) {
    for way in advice.ways { Console.print(decide(book, way.follow(trip)).verdict.words) }
  }
}
```

The library itself reads no files and no clock, but this example needs access to the two files that
it reads. Give it that by adding these lines to package.stet, without which it can't be released:

```
limits src/example.stet
  may read examples/horsebox.json, examples/rules.json
```

Then run it from this folder:

```console
$ stet run src/example.stet
not covered by the license
vehicle_max: allowed, then not_covered
trailer_max: allowed, then not_covered
allowed
```

Each example in a pair is a whole `Trip`. A vehicle's `tows_braked_kg` is none if it was left out,
and `towing_limit_kg(trailer)` gives the limit that applies.

`advise` returns an `Advice`, whose `license` and `load` are none for a test that the trip passes.
Otherwise `load` is `carry`, `trailer_too_heavy` or `fixed_load_too_heavy`. `explanation.explain`,
`lessons.lesson` and `advice_text.advice_lines` return the lines that the three commands print.

## What is proved, and what is only tested

What is proved holds for every rulebook and trip, once they've been read, whenever the library gives
an answer. It's about the values that the library returns, and not the words that are printed.
`stet prove` checks the proofs, and `stet test --scripts` runs the tests. Many of the tests compare
the library with slow, plain models on random rulebooks.

### Verdicts

These are proved:

- A trip is allowed exactly when it's covered and not overloaded. An empty license allows nothing.
- It's overloaded exactly when it breaks a plate or a towing limit. Where no braked limit is
  written, the unbraked one serves for both. Taking a trailer's brakes off never gets it through the
  load test, unless the braked limit is written as the lower one.
- It's covered exactly when one of the driver's rights permits all of it: the vehicle, the trailer,
  the driver's age and every restriction code, including a medical code on any other line.
- A driver's rights are exactly the categories on the license, those that older rules grant to
  their holders, and all that those imply, through a chain of any length. Each is given once, though
  a category that comes from two lines, or from two older rules, counts as two rights.
- A right from an older rule needs a license line that was issued in the rule's period, when the
  driver was old enough for it. Removing the rule changes the verdict for nobody else, and adding
  one never stops a trip from being covered.
- A limit is exact to the kilogram or seat, and includes or excludes its boundary as written. The
  categories said to fit a combination are exactly those whose limits it meets.
- Changing a load never changes whether a trip is covered, which rights cover it, or which
  categories fit it. Marking load as fixed never changes the verdict.
- Each reason why a right covers a trip is a true rule: any other trip that the right covers meets
  it too, or meets an exception that is named with it. A vehicle alone needn't meet a reason that is
  marked as coming from a trailer option.

It's only tested that an explanation gives all of a right's reasons, with the true figures, and that
just those from a trailer option are marked so.

### Teaching pairs

These are proved:

- Both examples are the given trip with at most one fact changed, the same fact in each. They're
  one kilogram, seat or day apart, or a yes against a no. `fixed_kg` is never changed. A braked
  limit that was left out may be written in, at the figure that applied.
- Just one of them meets the limit that the pair names. If the pair names a right, the driver has
  it, and it covers only that example.
- An issue date is never moved back to before the driver was first old enough for that category.
  An example may still have a line that was issued too young, but no older rule protects that line.

The two examples always get different verdicts, because the search checks that on every call, and
drops any that don't.

A search that found no pairs would meet all of that. These are only tested:

- No pair is missing, each is the nearest for its fact, and they come in the right order.
- Each failed test gets a pair or a line. If the line says that no one change to the facts it names
  passes the test, none does.
- The limit in a pair is one that its right sets, and is given with the right code and exceptions.

### Advice

These are proved:

- Advice has the same verdict as `decide`, and a part for just the tests that the trip fails.
- If you follow any listed way, and carry any loads advised, the trip is allowed, unless you were
  told that no load passes. Towing another trailer, or leaving it behind, doesn't count as a way.
- The ways listed are exactly the easiest ones, each given once. If none is listed, there is none.
  A way never goes back in time, never gets around a medical code on the license, and never gets a
  closed category or one that the driver is too young for on that day.
- The other trailer has the greatest permitted maximum below yours that passes the license test. If
  there is none, you're told to leave the trailer behind exactly when the vehicle alone passes it.
- The loads advised pass the load test, and keep each fixed load where it is. With what's left
  behind, they add up to the trip's loads. No other such loading leaves less behind, and none that
  leaves as little keeps the vehicle's load nearer to what it was.
- If you're told that no load passes even empty, none does. If the fixed load is blamed, no loading
  that keeps it in place passes, and one without it would.
- Changing a load, or marking it as fixed, never changes the license advice. The load advice depends
  only on the vehicle and the trailer.

The order of the ways, and of a way's steps, is only tested.

### Input and output

It's proved that `Rulebook.new` refuses its input exactly when a code has no limit and no need, or
it uses a category or a code that it doesn't define. It's also proved that `decide`,
`teaching_pairs` and `advise` refuse a trip exactly when it has a category or a code that the rules
don't define.

A trip or an older rule is checked at run time, whenever it's read or built, and so is each example
of a pair. The checks cover the ranges of weights, an empty weight within its permitted maximum, a
load of at least its fixed part, the order of birth, issue and trip, and a period that isn't empty.

These are only tested:

- The files are read correctly, limits included, and the command has the exit codes given above.
- The wording is right, including "when towing", and passes on the library's reasons unchanged.
- Two ways of writing the same trip get the same explanation, pairs and advice. A medical code may
  be on a line or on the driver, and a braked limit may be left out or equal to the unbraked one.
- Marking load as fixed changes no explanation, and closing a category changes no explanation and
  no pair.
- Valid input never makes the library crash or run forever.
