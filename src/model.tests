// A slow and obvious model of the rules, which calls none of the library's logic, and the tests
// that compare the library with it in random worlds.
import time { Date }
import ./decision { Verdict, decide }
import ./explanation { explain }
import ./limits { Limit, Measure }
import ./loading { Loading }
import ./rulebook { Rulebook }
import ./trip { LicenseLine, Trip }
import ./ways { Way }
import ./worlds { world, world_of_ages }

fn amount(measure: Measure, trip: Trip) -> Int {
  trailer_max = trip.trailer?.max_kg else 0
  match measure {
    :vehicle_max => trip.vehicle.max_kg
    :vehicle_empty => trip.vehicle.empty_kg
    :trailer_max => trailer_max
    :combined_max => trip.vehicle.max_kg + trailer_max
    :passenger_seats => Int(trip.vehicle.passenger_seats)
  }
}

fn meets_all(limits: [Limit], trip: Trip) -> Bool {
  limits.all(limit => {
    left = amount(limit.measure, trip)
    right = match limit.bound {
      :fixed(number) => number
      :measured(other) => amount(other, trip)
    }

    symbol = limit.comparison.symbol
    (left < right and symbol.has('<'))
      or (left == right and symbol.has('='))
      or (left > right and symbol.has('>'))
  })
}

fn obeys_codes(book: Rulebook, names: [Text], trip: Trip) -> Bool {
  names.all(
    name => meets_all(book.codes[name].limits, trip)
      and book.codes[name].needs.all(need => trip.circumstances.has(need))
  )
}

fn has_reached(age: u8, born: Date, date: Date) -> Bool {
  (date.year, date.month, date.day) >= (born.year + Int(age), born.month, born.day)
}

pub fn leads_to(book: Rulebook, from: Str, to: Str, depth: Int) -> Bool {
  from == to
    or (depth > 0
      and book.categories[from].implies.any(next => leads_to(book, next, to, depth - 1)))
}

pub fn may_be_issued(book: Rulebook, category: Str, born: Date, date: Date) -> Bool {
  has_reached(book.categories[category].min_age, born, date)
    or book.older_rules.any(
      rule => rule.holders_of == category
        and (rule.issued_from else date) <= date
        and date < rule.issued_before
        and (rule.min_age is some(age) and has_reached(age, born, date))
        and rule.grants.any(grant => leads_to(book, grant.category, category, book.categories.size))
    )
}

// Tries every chain of implications of up to `depth` steps.
fn category_covers(book: Rulebook, name: Str, older_age: u8?, trip: Trip, depth: Int) -> Bool {
  category = book.categories[name]
  is_old_enough = has_reached(older_age else category.min_age, trip.driver.born, trip.date)
  may_tow = trip.trailer is none or category.trailers.any(option => meets_all(option, trip))
  if is_old_enough and may_tow and meets_all(category.vehicle, trip) { return true }
  depth > 0
    and category.implies.any(implied => category_covers(book, implied, older_age, trip, depth - 1))
}

pub fn medical_codes_on_lines(book: Rulebook, trip: Trip) -> List<Text> {
  trip.driver.license.flat_map(line => line.codes).filter(name => book.codes[name].medical)
}

pub fn is_covered(book: Rulebook, trip: Trip) -> Bool {
  if not obeys_codes(book, medical_codes_on_lines(book, trip), trip) { return false }
  depth = book.categories.size
  for line in trip.driver.license {
    if not obeys_codes(book, trip.driver.codes + line.codes, trip) { continue }
    if category_covers(book, line.category, none, trip, depth) { return true }
    if not may_be_issued(book, line.category, trip.driver.born, line.issued) { continue }
    for rule in book.older_rules {
      if rule.holders_of != line.category or line.issued >= rule.issued_before { continue }
      if rule.issued_from is some(first) and line.issued < first { continue }
      for grant in rule.grants {
        if obeys_codes(book, grant.codes, trip)
            and category_covers(book, grant.category, rule.min_age, trip, depth) {
          return true
        }
      }
    }
  }

  false
}

pub fn is_overloaded(trip: Trip) -> Bool {
  vehicle = trip.vehicle
  front = vehicle.empty_kg + vehicle.load_kg
  towed = trip.trailer else return front > vehicle.max_kg
  back = towed.empty_kg + towed.load_kg
  braked = vehicle.tows_braked_kg else vehicle.tows_unbraked_kg
  tows = if towed.has_brakes { braked } else { vehicle.tows_unbraked_kg }
  front > vehicle.max_kg
    or back > min(towed.max_kg, tows)
    or (vehicle.train_max_kg is some(most) and front + back > most)
}

pub fn model_verdict(book: Rulebook, trip: Trip) -> Verdict {
  match (is_covered(book, trip), is_overloaded(trip)) {
    (true, false) => :allowed
    (true, true) => :overloaded
    (false, false) => :not_covered
    (false, true) => :not_covered_and_overloaded
  }
}

// The trip once a way has been followed.
pub fn followed(trip: Trip, way: Way) -> Trip {
  var changed = trip
  changed.date = way.date
  if way.category is some(category) {
    changed.driver.license.push(LicenseLine { category, issued: way.date })
  }

  for name in way.circumstances { changed.circumstances.add(name) }
  changed
}

// The trip with other loads.
pub fn loaded(trip: Trip, loading: Loading) -> Trip {
  var changed = trip
  changed.vehicle.load_kg = loading.vehicle_kg
  if edit changed.trailer is some(towed) {
    towed.load_kg = loading.trailer_kg else panic("a trailer is given a load")
  }

  changed
}

test "verdicts match the model's, and each explanation supports its verdict" {
  var seen = Map<Verdict, Int>()
  for seed in 0..5000 {
    (book, trip) = world(seed)
    verdict = decide(book, trip).verdict
    expect (seed, verdict) == (seed, model_verdict(book, trip))

    lines = explain(book, trip)
    expect lines.any(line => line.contains("  NO  ")) == (verdict != :allowed)
    expect lines.has("License test, by permitted maximums: passed") == is_covered(book, trip)
    expect lines.has("Load test, by actual weights: failed") == is_overloaded(trip)
    seen.increment(verdict)
  }

  expect Verdict.all.all(verdict => seen[verdict] > 500)
}

test "verdicts match the model's wherever an issue falls among birthdays and periods" {
  var too_young = 0, by_an_earlier_age = 0
  for seed in 0..3000 {
    (book, trip) = world_of_ages(seed)
    verdict = decide(book, trip).verdict
    expect (seed, verdict) == (seed, model_verdict(book, trip))

    lines = explain(book, trip)
    expect lines.any(line => line.contains("  NO  ")) == (verdict != :allowed)
    too_young += Int(lines.any(line => line.contains("NO  the driver must have been old enough")))
    by_an_earlier_age += Int(
      verdict == :allowed
        and trip.driver.license.all(
          line => not has_reached(
            book.categories[line.category].min_age,
            trip.driver.born,
            line.issued,
          )
        )
    )
  }

  expect too_young > 100 and by_an_earlier_age > 100
}

test "a code never widens a license, and another line or an older rule never narrows it" (
  seed: u32,
) {
  (book, trip) = world(Int(seed))
  was_covered = decide(book, trip).verdict.is_covered

  var restricted = copy trip, shorter = copy trip
  restricted.driver.license[0].codes.push("1")

  // A line's medical codes do narrow the others, so they stay when it goes.
  shorter.driver.codes.append(medical_codes_on_lines(book, trip))
  shorter.driver.license.truncate(1)
  todays_rules =
    Rulebook.new(rulebook.Definitions { categories: book.categories, codes: book.codes })

  expect was_covered or not decide(book, restricted).verdict.is_covered
  expect was_covered or not decide(book, shorter).verdict.is_covered
  expect was_covered or not decide(todays_rules, trip).verdict.is_covered
}

test "an explanation never repeats a right's paragraph" {
  for seed in 0..2000 {
    (book, trip) = world(seed)

    // A right's reasons are indented below its heading.
    text = explain(book, trip).join("\n").replace("\n    ", " ")
    paragraphs = text.lines().filter(line => line.contains("cover it:"))
    expect (seed, Set.of(paragraphs).size) == (seed, paragraphs.size)
  }
}
