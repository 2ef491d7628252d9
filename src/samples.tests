// A rulebook and trips for the tests of every module.
import time { Date }
import ./rulebook { Rulebook }
import ./trip { Driver, Kg, LicenseLine, Trailer, Trip, Vehicle }

pub const classroom_rules: [u8] = embed "../examples/rules.json"

pub fn classroom() -> Rulebook { Rulebook.parse(classroom_rules) }

pub fn day(text: Str) -> Date { Date.read(text) else panic("a test names a real date") }

pub fn line(category: Str, issued: Str = "2020-06-01", take codes: List<Text> = []) -> LicenseLine {
  LicenseLine { category, issued: day(issued), codes }
}

// An unloaded van that can tow nearly anything.
pub fn van(max_kg: Kg) -> Vehicle {
  Vehicle {
    max_kg,
    empty_kg: 2000,
    load_kg: 0,
    passenger_seats: 2,
    tows_braked_kg: 3500,
    tows_unbraked_kg: 750,
  }
}

// An unloaded trailer with brakes.
pub fn trailer(max_kg: Kg) -> Trailer {
  Trailer { max_kg, empty_kg: 300, load_kg: 0, has_brakes: true }
}

// A trip by a driver who is old enough for every category.
pub fn trip_of(take license: List<LicenseLine>, vehicle: Vehicle, towed: Trailer? = none) -> Trip {
  Trip {
    date: day("2027-01-08"),
    driver: Driver { born: day("1970-03-15"), license },
    vehicle,
    trailer: towed,
  }
}
