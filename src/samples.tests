// A rulebook and trips for the tests of every module.
import time { Date }
import ./rulebook { Rulebook }
import ./trip { Driver, Kg, LicenseLine, Trailer, Trip, Vehicle }

pub const classroom_rules: [u8] = embed "../examples/rules.json"

pub fn classroom() -> Rulebook { Rulebook.parse(classroom_rules) }

// The classroom's rules, with other trailer options for B.
pub fn classroom_where_b_tows(options: Str) -> Rulebook {
  Rulebook.parse(
    classroom_rules.replace(`[["trailer_max <= 750"], ["combined_max <= 3500"]]`, options)
  )
}

// The classroom's rules, with one more older rule ahead of the others. It's given as JSON.
pub fn classroom_with_older_rule(rule: Str) -> Rulebook {
  list_start = `"older_rules": [`
  Rulebook.parse(classroom_rules.replace(list_start, "{list_start}{rule},"))
}

pub const horsebox: [u8] = embed "../examples/horsebox.json"

// A holder of B, with a car of 2,400 kg and an empty, braked horsebox of 1,300 kg.
pub fn horsebox_trip() -> Trip { Trip.parse(horsebox) }

pub fn day(text: Str) -> Date { Date.read(text) else panic("a test names a real date") }

pub fn line(category: Str, issued: Str = "2020-06-01", take codes: List<Text> = []) -> LicenseLine {
  LicenseLine { category, issued: day(issued), codes }
}

// An unloaded van that can tow nearly anything.
pub fn van(max_kg: Kg) -> Vehicle {
  Vehicle {
    max_kg,
    empty_kg: 2000,
    load_kg: 0,
    passenger_seats: 2,
    tows_braked_kg: 3500,
    tows_unbraked_kg: 750,
  }
}

// An unloaded trailer with brakes.
pub fn trailer(max_kg: Kg) -> Trailer {
  Trailer { max_kg, empty_kg: 300, load_kg: 0, has_brakes: true }
}

// Unless `born` says otherwise, the driver is old enough for every category.
pub fn trip_of(
  take license: List<LicenseLine>,
  vehicle: Vehicle,
  towed: Trailer? = none,
  born: Str = "1970-03-15",
  date: Str = "2027-01-08",
) -> Trip {
  Trip { date: day(date), driver: Driver { born: day(born), license }, vehicle, trailer: towed }
}

// A trip with no trailer, by a driver who has one line on the license.
pub fn trip_by(born: Str, take held: LicenseLine, max_kg: Kg) -> Trip {
  trip_of([held], van(max_kg), born: born)
}

// A car with 160 kg of people and 160 kg of luggage, and a horse in a horsebox. Together they weigh
// 3,620 kg.
pub fn horse_trip(train_max_kg: Kg) -> Trip {
  car = Vehicle {
    max_kg: 2400,
    empty_kg: 1750,
    load_kg: 320,
    fixed_kg: 160,
    passenger_seats: 4,
    tows_braked_kg: 2000,
    tows_unbraked_kg: 750,
    train_max_kg,
  }

  towed = Trailer { max_kg: 1800, empty_kg: 1000, load_kg: 550, fixed_kg: 550, has_brakes: true }
  trip_of([line("BE", "2020-01-01")], car, towed, born: "2001-05-20")
}

// B is issued at 17, and used to come with C1.
pub fn car_rules() -> Rulebook {
  Rulebook.parse("""
    \{"categories": \{
      "B": \{"min_age": 17, "vehicle": ["vehicle_max <= 3500"],
        "trailers": [["trailer_max <= 750"], ["combined_max <= 3500"]]},
      "C1": \{"min_age": 18, "vehicle": ["vehicle_max > 3500", "vehicle_max <= 7500"]}},
    "older_rules": [\{"name": "car licenses before 1997", "holders_of": "B",
      "issued_before": "1997-01-01", "grants": [\{"category": "C1"}]}]}
    """)
}

// C is issued at 21, and was issued at 18 until a year before it stopped coming with C-old.
pub fn lorry_rules() -> Rulebook {
  Rulebook.parse("""
    \{"categories": \{
      "C": \{"min_age": 21, "vehicle": ["vehicle_max <= 18000"]},
      "C-old": \{"min_age": 21, "vehicle": ["vehicle_max <= 32000"]}},
    "older_rules": [
      \{"name": "C at 18", "holders_of": "C", "issued_before": "1989-01-01", "min_age": 18,
        "grants": [\{"category": "C"}]},
      \{"name": "lorry licenses before 1990", "holders_of": "C", "issued_before": "1990-01-01",
        "grants": [\{"category": "C-old"}]}]}
    """)
}
