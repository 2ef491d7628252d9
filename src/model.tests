// A slow and obvious model of the rules, which calls none of the library's logic, and the tests
// that compare the library with it in random worlds.
import ./decision { Verdict, decide }
import ./explanation { explain }
import ./facts { Fact, facts_of }
import ./limits { Limit, Measure }
import ./pairs { teaching_pairs }
import ./rulebook { Rulebook }
import ./trip { Trip }
import ./worlds { last_telling_day, last_telling_number, world }

fn amount(measure: Measure, trip: Trip) -> Int {
  trailer_max = trip.trailer?.max_kg else 0
  match measure {
    :vehicle_max => trip.vehicle.max_kg
    :vehicle_empty => trip.vehicle.empty_kg
    :trailer_max => trailer_max
    :combined_max => trip.vehicle.max_kg + trailer_max
    :passenger_seats => Int(trip.vehicle.passenger_seats)
  }
}

fn meets_all(limits: [Limit], trip: Trip) -> Bool {
  limits.all(limit => {
    left = amount(limit.measure, trip)
    right = match limit.bound {
      :fixed(number) => number
      :measured(other) => amount(other, trip)
    }

    symbol = limit.comparison.symbol
    (left < right and symbol.has('<'))
      or (left == right and symbol.has('='))
      or (left > right and symbol.has('>'))
  })
}

fn obeys_codes(book: Rulebook, names: [Text], trip: Trip) -> Bool {
  names.all(
    name => meets_all(book.codes[name].limits, trip)
      and book.codes[name].needs.all(need => trip.circumstances.has(need))
  )
}

// Tries every chain of implications of up to `depth` steps.
fn category_covers(book: Rulebook, name: Str, older_age: u8?, trip: Trip, depth: Int) -> Bool {
  category = book.categories[name]
  born = trip.driver.born
  birthday = (born.year + Int(older_age else category.min_age), born.month, born.day)
  is_old_enough = (trip.date.year, trip.date.month, trip.date.day) >= birthday
  may_tow = trip.trailer is none or category.trailers.any(option => meets_all(option, trip))
  if is_old_enough and may_tow and meets_all(category.vehicle, trip) { return true }
  depth > 0
    and category.implies.any(implied => category_covers(book, implied, older_age, trip, depth - 1))
}

fn is_covered(book: Rulebook, trip: Trip) -> Bool {
  depth = book.categories.size
  for line in trip.driver.license {
    if not obeys_codes(book, trip.driver.codes + line.codes, trip) { continue }
    if category_covers(book, line.category, none, trip, depth) { return true }
    for rule in book.older_rules {
      if rule.holders_of != line.category or line.issued >= rule.issued_before { continue }
      if rule.issued_from is some(first) and line.issued < first { continue }
      for grant in rule.grants {
        if obeys_codes(book, grant.codes, trip)
            and category_covers(book, grant.category, rule.min_age, trip, depth) {
          return true
        }
      }
    }
  }

  false
}

fn is_overloaded(trip: Trip) -> Bool {
  vehicle = trip.vehicle
  front = vehicle.empty_kg + vehicle.load_kg
  towed = trip.trailer else return front > vehicle.max_kg
  back = towed.empty_kg + towed.load_kg
  tows = if towed.has_brakes { vehicle.tows_braked_kg } else { vehicle.tows_unbraked_kg }
  front > vehicle.max_kg
    or back > min(towed.max_kg, tows)
    or (vehicle.train_max_kg is some(most) and front + back > most)
}

fn model_verdict(book: Rulebook, trip: Trip) -> Verdict {
  match (is_covered(book, trip), is_overloaded(trip)) {
    (true, false) => :allowed
    (true, true) => :overloaded
    (false, false) => :not_covered
    (false, true) => :not_covered_and_overloaded
  }
}

fn passes(book: Rulebook, trip: Trip, fact: Fact) -> Bool {
  if fact.is_about_loads() { not is_overloaded(trip) } else { is_covered(book, trip) }
}

// Walks each fact one step at a time until the outcome changes. It borrows the library's list of
// facts and their extremes, which facts.tests checks.
fn model_pairs(book: Rulebook, trip: Trip) -> Set<(Fact, Int, Int)> {
  var found = Set<(Fact, Int, Int)>()
  for fact in facts_of(book, trip) {
    passes_now = passes(book, trip, fact)
    if passes_now and model_verdict(book, trip) != :allowed { continue }

    (least, greatest) = fact.extremes(book, trip)
    last = min(
      greatest,
      if fact is :date | :issued(_) { last_telling_day.day_number() } else { last_telling_number },
    )
    for step in [-1, 1] {
      var value = fact.value(trip)
      while least <= value + step <= last {
        if passes(book, fact.set(trip, value + step), fact) != passes_now {
          found.add(
            if passes_now { (fact, value, value + step) } else { (fact, value + step, value) }
          )
          break
        }

        value += step
      }
    }
  }

  found
}

test "verdicts match the model's, and each explanation supports its verdict" {
  var seen = Map<Verdict, Int>()
  for seed in 0..5000 {
    (book, trip) = world(seed)
    verdict = decide(book, trip).verdict
    expect (seed, verdict) == (seed, model_verdict(book, trip))
    expect explain(book, trip).any(line => line.contains("  NO  ")) == (verdict != :allowed)
    seen.increment(verdict)
  }

  expect Verdict.all.all(verdict => seen[verdict] > 500)
}

test "the pairs are exactly those that a walk finds, with the model's verdicts" {
  var seen = Set<Fact>()
  for seed in 0..600 {
    (book, trip) = world(seed)
    pairs = teaching_pairs(book, trip)
    found = pairs.map(
      pair => (pair.fact, pair.fact.value(pair.within.trip), pair.fact.value(pair.beyond.trip))
    )
    expected = model_pairs(book, trip)
    expect (seed, Set.of(found), found.size) == (seed, expected, expected.size)

    for pair in pairs {
      expect pair.within.verdict == model_verdict(book, pair.within.trip)
      expect pair.beyond.verdict == model_verdict(book, pair.beyond.trip)
      seen.add(pair.fact)
    }
  }

  // That's every fact: eleven plain ones, three license lines and two circumstances.
  expect seen.size == 16
}

test "a code never widens a license, and another line or an older rule never narrows it" (
  seed: u32,
) {
  (book, trip) = world(Int(seed))
  was_covered = decide(book, trip).verdict.is_covered

  var restricted = copy trip, shorter = copy trip
  restricted.driver.license[0].codes.push("1")
  shorter.driver.license.truncate(1)
  todays_rules =
    Rulebook.new(rulebook.Definitions { categories: book.categories, codes: book.codes })

  expect was_covered or not decide(book, restricted).verdict.is_covered
  expect was_covered or not decide(book, shorter).verdict.is_covered
  expect was_covered or not decide(todays_rules, trip).verdict.is_covered
}
