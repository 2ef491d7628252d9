// A slow and obvious model of the teaching pairs, which walks each fact one step at a time. It
// shares only types with the library: it has its own list of facts, and its own idea of how far
// each can go.
import ./facts { Fact }
import ./lessons { lesson }
import ./model { is_covered, is_overloaded, may_be_issued, medical_codes_on_lines, model_verdict }
import ./pairs { Pair, teaching_pairs }
import ./reasons { Reason }
import ./rights { Right }
import ./rulebook { Rulebook }
import ./trip { Kg, Trip }
import ./worlds {
  circumstances, last_telling_day, last_telling_number, world, world_of_ages,
  world_with_fixed_loads,
}

const license_weights: List<Fact> = [:vehicle_max, :trailer_max, :vehicle_empty]

const load_weights: List<Fact> = [
  :vehicle_load,
  :trailer_load,
  :tows_braked,
  :tows_unbraked,
  :train_max,
]

fn every_fact(trip: Trip) -> List<Fact> {
  others: List<Fact> = [:passenger_seats, :date, :trailer_brakes]
  license_weights
    + load_weights
    + others
    + List.filled_by(trip.driver.license.size, line => Fact.issued(line))
    + circumstances.map(name => Fact.circumstance(name))
}

fn test_of(fact: Fact) -> Str {
  if load_weights.has(fact) or fact == :trailer_brakes { "load" } else { "license" }
}

fn passes(book: Rulebook, trip: Trip, fact: Fact) -> Bool {
  passes_named(test_of(fact), book, trip)
}

fn between(least: Int, number: Int, greatest: Int = last_telling_number) -> Kg? {
  if least <= number <= greatest { Kg.of(number) } else { none }
}

// Moves one fact up or down by a step. Returns none if the trip has no such fact, if the result
// isn't a valid trip, or if it's past all that can matter in a random world.
fn stepped(trip: Trip, fact: Fact, step: Int) -> Trip? {
  var next = trip
  vehicle = trip.vehicle
  braked = vehicle.tows_braked_kg else vehicle.tows_unbraked_kg
  match fact {
    :vehicle_max => next.vehicle.max_kg = try between(vehicle.empty_kg, vehicle.max_kg + step)
    :vehicle_empty =>
      next.vehicle.empty_kg = try between(1, vehicle.empty_kg + step, vehicle.max_kg)
    :vehicle_load => next.vehicle.load_kg = try between(vehicle.fixed_kg, vehicle.load_kg + step)
    :passenger_seats =>
      next.vehicle.passenger_seats = u16(try between(0, Int(vehicle.passenger_seats) + step))
    :tows_braked => next.vehicle.tows_braked_kg = try between(0, braked + step)
    :tows_unbraked => {
      next.vehicle.tows_braked_kg = braked
      next.vehicle.tows_unbraked_kg = try between(0, vehicle.tows_unbraked_kg + step)
    }
    :train_max => next.vehicle.train_max_kg = try between(0, (try vehicle.train_max_kg) + step)
    :trailer_max => {
      edit towed = next.trailer else return none
      towed.max_kg = try between(towed.empty_kg, towed.max_kg + step)
    }
    :trailer_load => {
      edit towed = next.trailer else return none
      towed.load_kg = try between(towed.fixed_kg, towed.load_kg + step)
    }
    :trailer_brakes => {
      edit towed = next.trailer else return none
      towed.has_brakes = step > 0
    }
    :circumstance(name) => if step > 0 {
      next.circumstances.add(name)
    } else {
      next.circumstances.swap_remove(name)
    }
    :date => {
      date = try trip.date.plus_days(step)
      if date > last_telling_day or trip.driver.license.any(line => line.issued > date) {
        return none
      }

      next.date = date
    }
    :issued(line) => {
      issued = try trip.driver.license[line].issued.plus_days(step)
      if issued < trip.driver.born or issued > trip.date { return none }
      next.driver.license[line].issued = issued
    }
  }

  if next == trip { none } else { next }
}

// Says whether a line was issued before the first day that it could have been.
fn is_too_early(book: Rulebook, trip: Trip, line: Size) -> Bool {
  held = trip.driver.license[line]
  born = trip.driver.born
  not born.through(held.issued).any(date => may_be_issued(book, held.category, born, date))
}

// The distance is the number of steps from the given trip to the example that's within the limit.
data ModelPair { fact: Fact, within: Trip, beyond: Trip, distance: Int }

fn walk(book: Rulebook, trip: Trip, fact: Fact, step: Int) -> ModelPair? {
  passes_now = passes(book, trip, fact)
  var near = trip, distance = 0
  loop {
    far = try stepped(near, fact, step)
    if passes(book, far, fact) != passes_now {
      if step < 0 and fact is :issued(line) and is_too_early(book, far, line) { return none }
      if passes_now {
        return ModelPair { fact, within: near, beyond: far, distance }
      }

      return ModelPair { fact, within: far, beyond: near, distance: distance + 1 }
    }

    near = far
    distance += 1
  }
}

fn model_pairs(book: Rulebook, trip: Trip) -> List<ModelPair> {
  every_fact(trip)
    .filter(fact => model_verdict(book, trip) == :allowed or not passes(book, trip, fact))
    .flat_map(fact => [-1, 1].filter_map(step => walk(book, trip, fact, step)))
}

// Returns a world's pairs, once they've been found to be the model's.
fn checked_pairs(seed: Int, book: Rulebook, trip: Trip) -> List<Pair> {
  pairs = teaching_pairs(book, trip)
  var unmatched = model_pairs(book, trip), ranks = List<(Bool, Bool, Int)>()
  for pair in pairs {
    position = unmatched.find_where(
      walked => (walked.fact, walked.within, walked.beyond)
        == (pair.fact, pair.within.trip, pair.beyond.trip)
    ) else panic("world {seed} has a pair in {pair.fact} that no walk finds")
    expect pair.within.verdict == model_verdict(book, pair.within.trip)
    expect pair.beyond.verdict == model_verdict(book, pair.beyond.trip)

    is_weight = (license_weights + load_weights).has(pair.fact)
    ranks.push((pair.within.verdict != :allowed, not is_weight, unmatched[position].distance))
    unmatched.remove(position)
  }

  expect (seed, unmatched.map(walked => walked.fact)) == (seed, [])
  expect (seed, ranks) == (seed, ranks.sorted())
  pairs
}

test "the pairs are exactly those that a walk finds, in order, with the model's verdicts" {
  set_time_limit(120s)
  var seen = Set<Fact>()
  for seed in 0..1600 {
    (book, trip) = world(seed)
    for pair in checked_pairs(seed, book, trip) { seen.add(pair.fact) }
  }

  // That's every fact: eleven plain ones, three license lines and two circumstances.
  expect seen.size == 16
}

test "the pairs are those that a walk finds, where a driver is old enough only at times" {
  set_time_limit(120s)
  var at_a_lapse = 0
  for seed in 0..400 {
    (book, trip) = world_of_ages(seed)
    for pair in checked_pairs(seed, book, trip) {
      :issued(line) = pair.fact else continue
      later = pair.beyond.trip.driver.license[line]
      at_a_lapse += Int(
        pair.within.trip.driver.license[line].issued < later.issued
          and not may_be_issued(book, later.category, trip.driver.born, later.issued)
      )
    }
  }

  expect at_a_lapse > 20
}

test "the pairs are those that a walk finds, where loads are partly fixed" {
  set_time_limit(120s)
  var at_the_fixed_part = 0, with_fewer = 0
  for seed in 0..600 {
    (book, trip) = world_with_fixed_loads(seed)
    pairs = checked_pairs(seed, book, trip)
    with_fewer += Int(pairs.size < teaching_pairs(book, world(seed).1).size)
    at_the_fixed_part += pairs.count(
      pair => pair.fact == :vehicle_load
        and 0 < trip.vehicle.fixed_kg == pair.within.trip.vehicle.load_kg
    )
  }

  expect at_the_fixed_part > 5 and with_fewer > 20
}

// The words by which a student would take a fact to be named.
table words_for(fact: Fact) -> Str {
  :vehicle_max or :trailer_max                 => "a permitted maximum"
  :vehicle_empty                               => "the vehicle's empty weight"
  :passenger_seats                             => "the seats"
  :date                                        => "the day of the trip"
  :issued(_)                                   => "an issue date"
  :circumstance(_)                             => "a circumstance"
  :vehicle_load or :trailer_load               => "a load"
  :tows_braked or :tows_unbraked or :train_max => "a towing limit"
  :trailer_brakes                              => "the brakes"
}

fn passes_named(name: Str, book: Rulebook, trip: Trip) -> Bool {
  if name == "license" { is_covered(book, trip) } else { not is_overloaded(trip) }
}

// Tries every valid value of a fact, including the issue dates that no pair may use.
fn can_be_passed(name: Str, book: Rulebook, trip: Trip, fact: Fact) -> Bool {
  for step in [-1, 1] {
    var changed = stepped(trip, fact, step)
    while changed is some(next) {
      if passes_named(name, book, next) { return true }
      changed = stepped(next, fact, step)
    }
  }

  false
}

test "each failed test with no pair has a line, and no change to a fact that it names passes it" {
  set_time_limit(120s)
  var seen = Map<Text, Int>()
  for seed in 0..1000 {
    for (book, trip) in [world(seed), world_of_ages(seed), world_with_fixed_loads(seed)] {
      pairs = teaching_pairs(book, trip)
      failed = ["license", "load"].filter(name => not passes_named(name, book, trip))
      unpaired = failed.filter(name => pairs.all(pair => test_of(pair.fact) != name))

      // A pair takes four lines, and a blank one parts it from whatever comes next.
      paragraphs = lesson(book, trip).split_where(text => text.is_empty()).list()
      sizes = pairs.map(_ => 4) + [unpaired.size].filter(size => size > 0)
      expect (seed, paragraphs.map(each => each.size)) == (seed, sizes) and not sizes.is_empty()

      lines = paragraphs[paragraphs.size - 1]
      for position, name in unpaired {
        expect lines[position].starts_with("There is no teaching pair for the {name} test: ")
        named = every_fact(trip).filter(fact => lines[position].contains(words_for(fact)))
        expect (seed, named.filter(fact => can_be_passed(name, book, trip, fact))) == (seed, [])
        seen.increment(if pairs.is_empty() { "{name}" } else { "{name}, after pairs" })
      }
    }
  }

  expect seen["license"] > 100 and seen["load"] > 20
  expect seen["license, after pairs"] > 20 and seen["load, after pairs"] > 20
}

// Says whether the rulebook puts this requirement on this right, with this code and these
// exceptions.
fn is_set_for(book: Rulebook, trip: Trip, right: Right, reason: Reason) -> Bool {
  asked = reason.requirement
  always_holds = reason.unless.is_empty() and asked.source is not :trailer_option
  if asked.source is :code(name) {
    codes = trip.driver.codes
      + medical_codes_on_lines(book, trip)
      + trip.driver.license[right.line].codes
      + right.granted_codes
    return codes.has(name) and always_holds and match asked.condition {
      :limit(limit) => book.codes[name].limits.has(limit)
      :circumstance(need) => book.codes[name].needs.has(need)
      else => false
    }
  }

  category = book.categories[right.category]
  if asked.condition is :limit(limit) and not category.vehicle.has(limit) {
    return asked.source is :trailer_option
      and category.trailers.any(option => option.has(limit))
      and category.trailers.all(option => option.has(limit) != reason.unless.has(option))
  }

  rule = right.older_rule.map(position => book.older_rules[position])
  always_holds and match asked.condition {
    :limit(_) => true
    :min_age(years) => years == (rule?.min_age else category.min_age)
    :issued_from(line, first) => line == right.line and rule?.issued_from == first
    :issued_before(line, end) => line == right.line and rule?.issued_before == end
    :old_enough_at_issue(line, ages) => line == right.line
      and rule is not none
      and ages.todays == book.categories[trip.driver.license[line].category].min_age
    :circumstance(_) => false
  }
}

test "a pair's limit is one that the rulebook sets for its right, by the code that it names" {
  set_time_limit(120s)
  var with_code = 0, with_exception = 0, by_age_at_issue = 0
  for seed in 0..3500 {
    (book, trip) = if seed < 3000 { world(seed) } else { world_of_ages(seed) }
    for pair in teaching_pairs(book, trip) {
      :license(right, reason) = pair.limit else continue
      expect (seed, is_set_for(book, trip, right, reason)) == (seed, true)
      with_code += Int(reason.requirement.source is :code(_))
      with_exception += Int(not reason.unless.is_empty())
      by_age_at_issue += Int(reason.requirement.condition is :old_enough_at_issue(_, _))
    }
  }

  expect with_code > 100 and with_exception > 20 and by_age_at_issue > 20
}
