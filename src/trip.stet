// A trip is the question that a student asks: may this driver take this combination out on this
// day?
import json { Json }
import time { Date }

// A million tonnes. No vehicle comes close, and a sum of a few weights can't overflow.
pub const max_weight = 1_000_000_000

pub type Kg = Int where 0 <= it <= max_weight
pub type Seats = u16

pub data Vehicle {
  max_kg: Kg,  // The permitted maximum, from the vehicle's plate.
  empty_kg: Kg,
  load_kg: Kg,                 // All that it carries on this trip, including people.
  fixed_kg: Kg = 0,            // The part of the load that has to stay where it is.
  passenger_seats: Seats,      // The driver's seat doesn't count.
  tows_braked_kg: Kg? = none,  // As it was written. `braked_limit_kg` is the limit that applies.
  tows_unbraked_kg: Kg = 0,
  train_max_kg: Kg? = none,  // The most that it and a trailer may actually weigh together.
}
  where 1 <= empty_kg <= max_kg, "empty_kg must be from 1 to max_kg",
    fixed_kg <= load_kg, "fixed_kg must be from 0 to load_kg"

pub data Trailer {
  max_kg: Kg,  // The permitted maximum, from the trailer's plate.
  empty_kg: Kg,
  load_kg: Kg,
  fixed_kg: Kg = 0,  // The part of the load that has to stay where it is.
  has_brakes: Bool,
}
  where 1 <= empty_kg <= max_kg, "empty_kg must be from 1 to max_kg",
    fixed_kg <= load_kg, "fixed_kg must be from 0 to load_kg"

// One line of a license, with the restriction codes that are printed beside it.
pub data LicenseLine { category: Text, issued: Date, codes: List<Text> = [] }

pub data Driver {
  born: Date,
  license: List<LicenseLine>,
  codes: List<Text> = [],  // These restrict every line of the license.
} where license.all(line => born <= line.issued), "a category was issued before the driver was born"

pub data Trip {
  date: Date,
  driver: Driver,
  vehicle: Vehicle,
  trailer: Trailer? = none,
  circumstances: Set<Text> = Set(),  // What a restriction code may ask for, such as "glasses".
}
  where driver.born <= date and driver.license.all(line => line.issued <= date),
    "the trip is before the driver's birth, or before a category was issued"

pub Trip is Json

pub fn Vehicle.actual_kg(self) -> Int { @empty_kg + @load_kg }

// What a vehicle may tow without brakes it may also tow with them, unless it has a figure for that.
pub fn Vehicle.braked_limit_kg(self) -> Kg { @tows_braked_kg else @tows_unbraked_kg }

// Returns the most that the vehicle may tow, for a trailer with this one's brakes or lack of them.
pub fn Vehicle.towing_limit_kg(self, towed: Trailer) -> Kg {
  if towed.has_brakes { @braked_limit_kg() } else { @tows_unbraked_kg }
}

pub fn Trailer.actual_kg(self) -> Int { @empty_kg + @load_kg }

pub fn Driver.age_on(self, date: Date) -> Int {
  spec has_had_birthday =
    date.month > @born.month or (date.month == @born.month and date.day >= @born.day)
  claim if @born <= date { result == date.year - @born.year - Int(not has_had_birthday) }

  @born.months_until(date) / 12
}

// Returns the first day on which the driver has this age, or none if that's after the year 9999.
pub fn Driver.birthday(self, age: u8) -> Date? {
  claim if result is some(first) { @born <= first }
  claim every date: Date {
    if @born <= date {
      (@age_on(date) >= age) == (result is some(first) and first <= date)
    }
  }

  // Only February 29 can be missing from a year.
  year = @born.year + Int(age)
  Date.of(year, @born.month, @born.day) else Date.of(year, 3, 1)
}

// Reads a trip from JSON. An unknown field is refused, since it may be a misspelled limit.
pub fn Trip.parse(source: [u8]) -> Trip {
  trip = json.decode_strict<Trip>(source)

  // The decoder takes a null for a figure that is left out, but it may be meant as "can't tow".
  document = json.parse(source)
  if document.at("vehicle").get("tows_braked_kg") is some(figure) { _ = figure.decode<Kg>() }
  trip
}
