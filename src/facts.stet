// The facts that a teaching pair can vary. Each is a whole number, so that one search serves them
// all: kilograms, seats, a day's number, or 0 and 1 for no and yes.
import time { Date }
import ./decision { Test }
import ./issue_dates { earliest_issue, may_move_issue_to }
import ./rights { knows_license }
import ./rulebook { Rulebook }
import ./trip { Driver, Seats, Trailer, Trip, Vehicle, max_weight }

pub type Fact =
  | vehicle_max
  | trailer_max
  | vehicle_empty
  | passenger_seats
  | date
  | issued(line: Size)
  | circumstance(Text)
  | vehicle_load
  | trailer_load
  | tows_braked
  | tows_unbraked
  | train_max
  | trailer_brakes

// Returns the facts that this trip has, with every circumstance that a code might ask for.
pub fn facts_of(book: Rulebook, trip: Trip) -> List<Fact> {
  var facts: List<Fact> = [:vehicle_max, :vehicle_empty, :passenger_seats, :vehicle_load, :date]
  if trip.trailer is not none {
    facts.append([:trailer_max, :trailer_load, :trailer_brakes, :tows_braked, :tows_unbraked])
    if trip.vehicle.train_max_kg is not none { facts.push(:train_max) }
  }

  for line in 0..trip.driver.license.size { facts.push(:issued(line)) }

  var needs = Set<Text>()
  for _, code in book.codes { needs.extend(code.needs) }
  for name in needs { facts.push(:circumstance(name)) }

  facts
}

fn absent() -> never { panic("a fact is one that facts_of gave for this trip") }

pub fn Fact.value(self, trip: Trip) -> Int {
  match self {
    :vehicle_max => trip.vehicle.max_kg
    :trailer_max => trip.trailer?.max_kg else absent()
    :vehicle_empty => trip.vehicle.empty_kg
    :passenger_seats => Int(trip.vehicle.passenger_seats)
    :date => trip.date.day_number()
    :issued(line) => trip.driver.license[line].issued.day_number()
    :circumstance(name) => Int(trip.circumstances.has(name))
    :vehicle_load => trip.vehicle.load_kg
    :trailer_load => trip.trailer?.load_kg else absent()
    :tows_braked => trip.vehicle.braked_limit_kg()
    :tows_unbraked => trip.vehicle.tows_unbraked_kg
    :train_max => trip.vehicle.train_max_kg else absent()
    :trailer_brakes => Int(trip.trailer?.has_brakes else absent())
  }
}

// Returns the least and the greatest value that make sense, with the rest of the trip as it is.
pub fn Fact.extremes(self, book: Rulebook, trip: Trip) -> (Int, Int) {
  claim succeeds
    and if self is :issued(line) {
      result.0 <= @value(trip) <= result.1 and every date: Date {
        (result.0 <= date.day_number()) == may_move_issue_to(book, trip.driver, line, date)
      }
    }

  match self {
    :vehicle_max => (trip.vehicle.empty_kg, max_weight)
    :trailer_max => (trip.trailer?.empty_kg else absent(), max_weight)
    :vehicle_empty => (1, trip.vehicle.max_kg)
    :passenger_seats => (0, Int(u16.max_value()))
    :date => {
      last_issue = trip.driver.license.map(line => line.issued).max() else trip.driver.born
      (last_issue.day_number(), Date { year: 9999, month: 12, day: 31 }.day_number())
    }
    :issued(line) => (earliest_issue(book, trip.driver, line).day_number(), trip.date.day_number())
    :vehicle_load => (trip.vehicle.fixed_kg, max_weight)
    :trailer_load => (trip.trailer?.fixed_kg else absent(), max_weight)
    :tows_braked | :tows_unbraked | :train_max => (0, max_weight)
    :circumstance(_) | :trailer_brakes => (0, 1)
  }
}

// Returns the trip with this fact set to a value, which has to be within its extremes.
pub fn Fact.set(self, trip: Trip, value: Int) -> Trip {
  require self is not :circumstance(_) | :trailer_brakes or 0 <= value <= 1

  claim @value(result) == value
  claim agree_except_in(self, trip, result)

  // No fact is a name, so `decide` accepts the result if it accepts the trip.
  claim every book: Rulebook {
    knows_license(book, result.driver) == knows_license(book, trip.driver)
  }

  var changed = trip
  match self {
    :vehicle_max => changed.vehicle.max_kg = value
    :trailer_max => (changed.trailer else absent()).max_kg = value
    :vehicle_empty => changed.vehicle.empty_kg = value
    :passenger_seats => changed.vehicle.passenger_seats = Seats(value)
    :date => changed.date = Date.from_day_number(value)
    :issued(line) => changed.driver.license[line].issued = Date.from_day_number(value)
    :circumstance(name) => if value == 1 {
      changed.circumstances.add(name)
    } else {
      changed.circumstances.swap_remove(name)
    }
    :vehicle_load => changed.vehicle.load_kg = value
    :trailer_load => (changed.trailer else absent()).load_kg = value
    :tows_braked => changed.vehicle.tows_braked_kg = value
    :tows_unbraked => {
      // A braked limit that was left out would move too, and that would change two facts.
      changed.vehicle.tows_braked_kg = trip.vehicle.braked_limit_kg()
      changed.vehicle.tows_unbraked_kg = value
    }
    :train_max => changed.vehicle.train_max_kg = value
    :trailer_brakes => (changed.trailer else absent()).has_brakes = value == 1
  }

  changed
}

// Goes through every field of two trips. They may differ only in the one that the fact names.
pub spec fn agree_except_in(fact: Fact, a: Trip, b: Trip) -> Bool {
  (fact is :date or a.date == b.date)
    and drivers_agree_except_in(fact, a.driver, b.driver)
    and vehicles_agree_except_in(fact, a.vehicle, b.vehicle)
    and trailers_agree_except_in(fact, a.trailer, b.trailer)
    and every name: Text {
      fact == :circumstance(name) or a.circumstances.has(name) == b.circumstances.has(name)
    }
}

spec fn drivers_agree_except_in(fact: Fact, a: Driver, b: Driver) -> Bool {
  a.born == b.born
    and a.codes == b.codes
    and a.license.size == b.license.size
    and every i in 0..a.license.size {
      a.license[i].category == b.license[i].category
        and a.license[i].codes == b.license[i].codes
        and ((fact is :issued(line) and line == i) or a.license[i].issued == b.license[i].issued)
    }
}

spec fn vehicles_agree_except_in(fact: Fact, a: Vehicle, b: Vehicle) -> Bool {
  a.fixed_kg == b.fixed_kg
    and (fact is :vehicle_max or a.max_kg == b.max_kg)
    and (fact is :vehicle_empty or a.empty_kg == b.empty_kg)
    and (fact is :vehicle_load or a.load_kg == b.load_kg)
    and (fact is :passenger_seats or a.passenger_seats == b.passenger_seats)
    and (fact is :tows_braked or a.braked_limit_kg() == b.braked_limit_kg())
    and (fact is :tows_unbraked or a.tows_unbraked_kg == b.tows_unbraked_kg)
    and (fact is :train_max or a.train_max_kg == b.train_max_kg)
}

spec fn trailers_agree_except_in(fact: Fact, one: Trailer?, other: Trailer?) -> Bool {
  (some(a), some(b)) = (one, other) else return one is none and other is none
  a.empty_kg == b.empty_kg
    and a.fixed_kg == b.fixed_kg
    and (fact is :trailer_max or a.max_kg == b.max_kg)
    and (fact is :trailer_load or a.load_kg == b.load_kg)
    and (fact is :trailer_brakes or a.has_brakes == b.has_brakes)
}

// Goes by the trips' own fields, and not by `Fact.value`: the one that the fact names differs by
// exactly one kilogram, seat or day, or is a yes against a no.
pub spec fn are_one_step_apart(fact: Fact, a: Trip, b: Trip) -> Bool {
  match fact {
    :vehicle_max => differ_by_one(a.vehicle.max_kg, b.vehicle.max_kg)
    :vehicle_empty => differ_by_one(a.vehicle.empty_kg, b.vehicle.empty_kg)
    :vehicle_load => differ_by_one(a.vehicle.load_kg, b.vehicle.load_kg)
    :tows_braked => differ_by_one(a.vehicle.braked_limit_kg(), b.vehicle.braked_limit_kg())
    :tows_unbraked => differ_by_one(a.vehicle.tows_unbraked_kg, b.vehicle.tows_unbraked_kg)
    :train_max => differ_by_one(a.vehicle.train_max_kg, b.vehicle.train_max_kg)
    :trailer_max => differ_by_one(a.trailer?.max_kg, b.trailer?.max_kg)
    :trailer_load => differ_by_one(a.trailer?.load_kg, b.trailer?.load_kg)
    :passenger_seats =>
      differ_by_one(Int(a.vehicle.passenger_seats), Int(b.vehicle.passenger_seats))
    :date => differ_by_a_day(a.date, b.date)
    :issued(line) =>
      differ_by_a_day(a.driver.license.get(line)?.issued, b.driver.license.get(line)?.issued)
    :circumstance(name) => a.circumstances.has(name) != b.circumstances.has(name)
    :trailer_brakes =>
      a.trailer is some(one) and b.trailer is some(other) and one.has_brakes != other.has_brakes
  }
}

spec fn differ_by_one(a: Int?, b: Int?) -> Bool {
  a is some(one) and b is some(other) and (one - other).abs() == 1
}

spec fn differ_by_a_day(a: Date?, b: Date?) -> Bool {
  a is some(one) and b is some(other) and differ_by_one(one.day_number(), other.day_number())
}

pub fn Fact.is_weight(self) -> Bool {
  self is not :passenger_seats | :date | :issued(_) | :circumstance(_) | :trailer_brakes
}

// Returns the one test that a pair varies this fact for.
pub fn Fact.teaches(self) -> Test {
  match self {
    :vehicle_max | :trailer_max | :vehicle_empty | :passenger_seats => :license
    :date | :issued(_) | :circumstance(_) => :license
    :vehicle_load | :trailer_load | :trailer_brakes => :load
    :tows_braked | :tows_unbraked | :train_max => :load
  }
}
