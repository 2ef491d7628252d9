# What May I Drive

A library, with a small command, that decides whether a license covers a vehicle and its trailer.
It explains the verdict, says what it would take to make the trip, and makes teaching pairs:
near-identical examples on opposite sides of the deciding limit. A trip is allowed if it passes two
separate tests.

- **The license test** goes by permitted maximum weights, seats, age, restriction codes and rights
  kept from older rules. It never sees a load.
- **The load test** sets actual weights against the plates and the vehicle's towing limits.

## Running it

Build it with `stet build`, which writes tmp/main. The first file is the instructor's rules, and
the second is a trip. The sample rules are for a classroom, and aren't any country's law.

    $ tmp/main check examples/rules.json examples/horsebox.json
    Verdict: not covered by the license

    License test, by permitted maximums: failed
      B doesn't cover it:
        NO  the trailer's permitted maximum must be at most 750 kg: 1,300 kg
        NO  or else the combined permitted maximum must be at most 3,500 kg: 3,700 kg
    ...

    $ tmp/main pairs examples/rules.json examples/horsebox.json
    1. Change only the vehicle's permitted maximum (now 2,400 kg):
         2,200 kg  allowed
         2,201 kg  not covered by the license
       For B, unless the trailer's permitted maximum is at most 750 kg, the combined permitted maximum must be at most 3,500 kg.
    ...

    $ tmp/main advise examples/rules.json examples/horsebox.json
    Verdict: not covered by the license

    Unloading won't pass the license test. Any one of these will:
      - get B96
      - tow another trailer, with a permitted maximum of 1,100 kg

`pairs` gives each failed test a pair, or else a line saying that it has none. If the other test has
pairs, that line comes after them and one blank line.

`advise` has a section for each failed test. For the license test it lists the easiest *ways*, which
keep the vehicle and trailer, and may wait, get one category and add circumstances. A line about a
lighter trailer, or none, may follow them. For the load test it says what to carry where, with the
trip's own trailer, and with any fixed load where it is. NOTES.md has the exact rules.

`check` and `advise` exit with 0 if the trip is allowed, and 1 if it isn't. All three exit with 2
for bad input, which includes a misspelled field, a category or a code that the rules don't define,
and a code with no limit and no need, even one that nobody has. They also exit with 2 if the answer
can't be written.

## Writing the rules

[examples/rules.json](examples/rules.json) has three parts. A field with a `?` may be left out.

| Part | Field | Meaning |
|-|-|-|
| `categories` | `min_age` | in whole years |
| | `vehicle` | limits that must all be met |
| | `trailers`? | lists of limits, and a trailer must meet all of one list. `[[]]` covers any trailer, and `[]` none |
| | `implies`? | other categories that come with it |
| | `closed`? | `true` if nobody can get it now, so it's never advised. It may still be held, implied or kept |
| `codes`? | `meaning` | words for the explanation |
| | `limits`?, `needs`? | more limits, and circumstances that the trip must have. A code has to have at least one limit or need |
| | `medical`? | `true` if it's about the driver, as eyesight is. On any license line, it counts as if it were written on the driver, so it restricts every line, even one that `advise` says to get. On an older rule's grant, it restricts only that grant |
| `older_rules`? | `name`, `holders_of` | the category whose holders it protects |
| | `issued_from`?, `issued_before` | the first day of its period, and the first day after it |
| | `grants` | the categories that they keep, each with any `codes` |
| | `min_age`? | replaces the minimum age of all that it gives |

A limit is written as `combined_max <= 3500` or `trailer_max <= vehicle_empty`, with the spaces.
`<=` and `>=` include the boundary, and `<` and `>` exclude it. It can name `vehicle_max`,
`trailer_max`, `combined_max`, `vehicle_empty` and `passenger_seats`.

If a limit in `trailers` names neither `trailer_max` nor `combined_max`, on either side, `check` and
`pairs` put "when towing" after it, met or not. An "unless" clause doesn't get those words.

### Recording an earlier, lower age

An older rule protects a license line only if the driver was old enough for that line's category on
the day it was issued. The birthday itself counts. If the age was once lower than today's `min_age`,
add an older rule that is for the category's holders and grants that same category, or one that
implies it:

    {"name": "C at 18", "holders_of": "C", "issued_before": "1989-01-01", "min_age": 18,
     "grants": [{"category": "C"}]}

A C that was issued at 18 in that period is then protected by the other older rules for C as well.
One that was issued at 19 in 1989 isn't. Where such periods overlap, the lowest age applies. Like
any `min_age`, this one is also the age on a trip, for all that its own rule gives.

## Writing a trip

See [examples/horsebox.json](examples/horsebox.json). `max_kg` is a permitted maximum, and what
something actually weighs is its `empty_kg` plus its `load_kg`, people included. These are optional:

- `trailer`.
- `codes`, on a license line or on the driver, where they restrict every line. So does a medical
  code, whichever line it's on.
- `circumstances`, such as `["automatic gearbox"]`, for the codes that need them.
- The vehicle's `tows_braked_kg` and `tows_unbraked_kg`. If `tows_braked_kg` is left out, the trip
  gets the same answers as if the unbraked figure had been written there too. With both left out,
  it may tow nothing. A figure that is written, even 0, is taken as written.
- Its `train_max_kg`, the most that it and a trailer may actually weigh together.
- `fixed_kg`, on the vehicle or the trailer: the part of its `load_kg` that has to stay where it is,
  such as people or an animal. It's a whole number from 0 to that `load_kg`, and 0 if left out. It
  adds no weight. The loads that `advise` gives include it, and `pairs` never takes a load below it.
  If the fixed load alone is too heavy, `advise` says so, and gives no loads.

## Using the library

From a file in src/:

```stet
import io
import ./advice { advise }
import ./decision { decide }
import ./pairs { teaching_pairs }
import ./rulebook { Rulebook }
import ./trip { Trip }

fn main() {
  book = Rulebook.parse(io.read("examples/rules.json"))
  trip = Trip.parse(io.read("examples/horsebox.json"))
  Console.print(decide(book, trip).verdict.words)
  for pair in teaching_pairs(book, trip) {
    Console.print("{pair.fact}: {pair.within.verdict}, then {pair.beyond.verdict}")
  }

  if advise(book, trip).license is some(advice) {
    for way in advice.ways { Console.print(decide(book, way.follow(trip)).verdict.words) }
  }
}
```

Each example in a pair is a whole `Trip`. A vehicle's `tows_braked_kg` is none if it was left out,
and `braked_limit_kg()` gives the limit that applies.

`advise` returns an `Advice`, whose `license` and `load`
are none for a test that the trip passes. Otherwise `load` is `carry`, `trailer_too_heavy` (even empty)
or `fixed_load_too_heavy`. `explanation.explain`, `lessons.lesson` and `advice_text.advice_lines`
return the lines that the three commands print. The library reads no files and no clock.

## What is proved

These hold for every rulebook and trip, once they've been read, whenever the library gives an
answer. They're about the values that it returns. Reading the files and wording the answers are only
tested.

**Verdicts**

- A trip is allowed exactly when it's covered and not overloaded. An empty license allows nothing.
- It's overloaded exactly when it breaks a plate or a towing limit. Where no braked limit is
  written, the unbraked one serves for both.
- Taking a trailer's brakes off never gets it through the load test, unless the braked limit is
  written as the lower one.
- It's covered exactly when one of the driver's rights permits all of it: the vehicle, the trailer,
  the driver's age and every restriction code. A right from an older rule also needs a license line
  that was issued in the rule's period, when the driver was old enough for it.
- A covered trip obeys every medical code on the license, whichever line it's printed on.
- A driver's rights are exactly the categories on the license, those that older rules grant to
  their holders, and all that those imply, through a chain of any length. A category that comes
  from two lines, or from two older rules, counts as two rights. No right is given twice.
- A limit is exact to the kilogram or seat, and includes or excludes its boundary as written.
- The categories said to fit a combination are exactly those whose limits it meets.
- Changing a load never changes whether a trip is covered, which rights cover it, or which
  categories fit it.
- Adding an older rule never stops a trip from being covered. Removing one can change the verdict
  only for a driver who got its category in its period, and was old enough then.
- Each reason why a right covers a trip is a true rule: any other trip that the right covers meets
  it too, or meets an exception that is named with it. A vehicle alone needn't meet one that is
  marked as coming from a trailer option. That no other is so marked, and the
  words "when towing", are only tested.
- Every code in a rulebook has a limit or a need. `Rulebook.new` refuses its input exactly when a
  code has neither, or it uses a category or a code that it doesn't define.
- `decide`, `teaching_pairs` and `advise` refuse a trip exactly when it has a category or a code that
  the rules don't define.

**Teaching pairs**

- Both examples are the given trip with at most one fact changed, the same fact in each. They're
  one kilogram, seat or day apart, or a yes against a no. `fixed_kg` is never changed. A braked
  limit that was left out may be written in, at the figure that applied.
- They get different verdicts. The search checks this on every call, and drops any that don't.
- Just one of them meets the limit that the pair names. If the pair names a right, the driver has
  it, and it covers only that example.
- An issue date is never moved back to before the driver was first old enough for that category.
  An example may still have a line that was issued too young, but no older rule protects that line.

**Advice**

- Advice has the same verdict as `decide`, and a part for just the tests that the trip fails.
- If you follow any listed way, and carry any loads advised, the trip is allowed, unless you were
  told that no load passes. Towing another trailer, or leaving it behind, doesn't count as a way.
- A way never goes back in time. It never gets a closed category, or one that the driver is too
  young for on that day.
- Every listed way obeys the medical codes on the license, whatever category it gets.
- The ways listed are exactly the easiest ones, each given once. If none is listed, there is none.
- The other trailer has the greatest permitted maximum below yours that passes the license test. If
  there is none, you're told to leave the trailer behind exactly when the vehicle alone passes it.
  Both ignore loads: the other trailer may not carry yours, and the one left behind may have a
  fixed load on it.
- The loads advised pass the load test, and keep each fixed load where it is. With what's left
  behind, they add up to the trip's loads.
- No other such loading leaves less behind. Among those that leave as little, none keeps the
  vehicle's load nearer to what it was.
- If you're told that no load passes even empty, none does. If the fixed load is blamed, no loading
  that keeps it in place passes, and one without it would.
- Marking load as fixed never changes the verdict or the license advice.
- Changing a load never changes the license advice. The load advice depends only on the vehicle and
  the trailer.

## What is only tested

- That no pair is missing, that each is the nearest for its fact, and their order. A search that
  found no pairs would meet the claims above. They're compared on random rulebooks with a plain
  model, which has its own list of facts and its own ranges for them.
- That each failed test gets a pair or a line, and that when the line says no one change to the
  facts it names passes the test, none does. The model tries each of those facts a step at a time,
  on random rulebooks.
- That the limit in a pair is one of those that its right sets, and is given with the right code
  and exceptions.
- That an explanation gives all of a right's reasons, and that explanations and pairs pass those
  reasons on unchanged.
- That a medical code on a line is explained and taught just as it would be on the driver.
- That leaving out `tows_braked_kg` gives the same explanation, pairs and advice as writing the
  unbraked figure there.
- The order of the ways, and of a way's steps.
- That marking load as fixed changes no explanation.
- That a trip with no fixed load gets the answers that it would if there were no `fixed_kg`. Most
  tests and their random trips have none.
- That closing a category changes no explanation and no pair.
- That valid input never makes the library crash or run forever.
- Reading the files, limits included, and the command's exit codes.
- All the wording, and the figures and reasons that an explanation shows. The words for each
  comparison are set beside the weights that it allows, and each fact's name beside its value.

## What is checked at run time

A trip or an older rule is checked when it's read or built, and so is each example of a pair: the
ranges of weights, an empty weight within its permitted maximum, a load of at least its fixed part,
the order of birth, issue and trip, and a period that isn't empty.
