// The facts that a teaching pair can vary. Each is a whole number, so that one search serves them
// all: kilograms, seats, a day's number, or 0 and 1 for no and yes.
import time { Date }
import ./rulebook { Rulebook }
import ./trip { Seats, Trip, max_weight }

pub type Fact =
  | vehicle_max
  | trailer_max
  | vehicle_empty
  | passenger_seats
  | date
  | issued(line: Size)
  | circumstance(Text)
  | vehicle_load
  | trailer_load
  | tows_braked
  | tows_unbraked
  | train_max
  | trailer_brakes

// Returns the facts that this trip has, with every circumstance that a code might ask for.
pub fn facts_of(book: Rulebook, trip: Trip) -> List<Fact> {
  var facts: List<Fact> = [:vehicle_max, :vehicle_empty, :passenger_seats, :vehicle_load, :date]
  if trip.trailer is not none {
    facts.append([:trailer_max, :trailer_load, :trailer_brakes, :tows_braked, :tows_unbraked])
    if trip.vehicle.train_max_kg is not none { facts.push(:train_max) }
  }

  for line in 0..trip.driver.license.size { facts.push(:issued(line)) }

  var needs = Set<Text>()
  for _, code in book.codes { needs.extend(code.needs) }
  for name in needs { facts.push(:circumstance(name)) }

  facts
}

fn absent() -> never { panic("a fact is one that facts_of gave for this trip") }

pub fn Fact.value(self, trip: Trip) -> Int {
  match self {
    :vehicle_max => trip.vehicle.max_kg
    :trailer_max => trip.trailer?.max_kg else absent()
    :vehicle_empty => trip.vehicle.empty_kg
    :passenger_seats => Int(trip.vehicle.passenger_seats)
    :date => trip.date.day_number()
    :issued(line) => trip.driver.license[line].issued.day_number()
    :circumstance(name) => Int(trip.circumstances.has(name))
    :vehicle_load => trip.vehicle.load_kg
    :trailer_load => trip.trailer?.load_kg else absent()
    :tows_braked => trip.vehicle.tows_braked_kg
    :tows_unbraked => trip.vehicle.tows_unbraked_kg
    :train_max => trip.vehicle.train_max_kg else absent()
    :trailer_brakes => Int(trip.trailer?.has_brakes else absent())
  }
}

// Returns the least and the greatest value that make sense, with the rest of the trip as it is.
pub fn Fact.extremes(self, book: Rulebook, trip: Trip) -> (Int, Int) {
  match self {
    :vehicle_max => (trip.vehicle.empty_kg, max_weight)
    :trailer_max => (trip.trailer?.empty_kg else absent(), max_weight)
    :vehicle_empty => (1, trip.vehicle.max_kg)
    :passenger_seats => (0, Int(u16.max_value()))
    :date => {
      last_issue = trip.driver.license.map(line => line.issued).max() else trip.driver.born
      (last_issue.day_number(), Date { year: 9999, month: 12, day: 31 }.day_number())
    }
    :issued(line) => (earliest_issue(book, trip, line).day_number(), trip.date.day_number())
    :vehicle_load | :trailer_load | :tows_braked | :tows_unbraked | :train_max => (0, max_weight)
    :circumstance(_) | :trailer_brakes => (0, 1)
  }
}

// An example mustn't reach an older rule by giving a license to a child.
fn earliest_issue(book: Rulebook, trip: Trip, line: Size) -> Date {
  held = trip.driver.license[line]
  var age = book.categories[held.category].min_age
  for rule in book.older_rules {
    if rule.holders_of == held.category and rule.min_age is some(older_age) {
      age = min(age, older_age)
    }
  }

  birthday = trip.driver.born.plus_months(12 * Int(age)) else return held.issued
  min(birthday, held.issued)
}

// Returns the trip with this fact set to a value, which has to be within its extremes.
pub fn Fact.set(self, trip: Trip, value: Int) -> Trip {
  var changed = trip
  match self {
    :vehicle_max => changed.vehicle.max_kg = value
    :trailer_max => (changed.trailer else absent()).max_kg = value
    :vehicle_empty => changed.vehicle.empty_kg = value
    :passenger_seats => changed.vehicle.passenger_seats = Seats(value)
    :date => changed.date = Date.from_day_number(value)
    :issued(line) => changed.driver.license[line].issued = Date.from_day_number(value)
    :circumstance(name) => if value == 1 {
      changed.circumstances.add(name)
    } else {
      changed.circumstances.swap_remove(name)
    }
    :vehicle_load => changed.vehicle.load_kg = value
    :trailer_load => (changed.trailer else absent()).load_kg = value
    :tows_braked => changed.vehicle.tows_braked_kg = value
    :tows_unbraked => changed.vehicle.tows_unbraked_kg = value
    :train_max => changed.vehicle.train_max_kg = value
    :trailer_brakes => (changed.trailer else absent()).has_brakes = value == 1
  }

  changed
}

pub fn Fact.is_weight(self) -> Bool {
  self is not :passenger_seats | :date | :issued(_) | :circumstance(_) | :trailer_brakes
}

// Each fact is varied to teach one test: these the load test, and the others the license test.
pub fn Fact.is_about_loads(self) -> Bool {
  self is :vehicle_load | :trailer_load | :tows_braked | :tows_unbraked | :train_max
    | :trailer_brakes
}
