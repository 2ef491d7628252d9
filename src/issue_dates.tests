// How far back a pair may move an issue date, judged by the license test itself. Random worlds
// seldom move one back, so these try every case of a small world that's made for it.
import time { Date }
import ./decision { decide }
import ./pairs { teaching_pairs }
import ./rulebook { Category, Definitions, Grant, OlderRule, Rulebook }
import ./samples { day, trailer, van }
import ./trip { Driver, LicenseLine, Trailer, Trip }

// The ages are tiny, so that a test can try every day of the driver's life. Only "towing" covers a
// trailer.
fn rulebook_with(take older_rules: List<OlderRule>) -> Rulebook {
  categories: Map<Text, Category> = Map.of_pairs([
    ("car", Category { min_age: 2, vehicle: [] }),
    ("van", Category { min_age: 2, vehicle: [], implies: ["car"] }),
    ("moped", Category { min_age: 0, vehicle: [] }),
    ("towing", Category { min_age: 3, vehicle: [], trailers: [[]] }),
  ])
  Rulebook.new(Definitions { categories, older_rules })
}

fn car_trip(born: Date, issued: Date, date: Date, towed: Trailer?) -> Trip {
  driver = Driver { born, license: [LicenseLine { category: "car", issued }] }
  Trip { date, driver, vehicle: van(3500), trailer: towed }
}

// Says whether a car license would have been of use on the day that it was issued.
fn is_old_enough(book: Rulebook, born: Date, issued: Date) -> Bool {
  decide(book, car_trip(born, issued, issued, none)).entitlement.covering
    .any(terms => terms.right.category == "car")
}

// Each side of every birthday and period below.
const last_days: List<Text> = [
  "2001-02-27", "2001-02-28", "2001-03-01", "2001-05-31", "2001-06-01", "2002-02-27", "2002-02-28",
  "2002-03-01",
]

test "a pair reaches back to an older rule exactly when the driver was old enough by then" {
  born = day(each("2000-02-28", "2000-02-29"))
  (issued_from, issued_before) = each<(Date?, Date)>(
    (none, day("2001-03-01")),
    (none, day("2003-01-01")),
    (day("2001-06-01"), day("2003-01-01")),
  )
  lower_age = OlderRule {
    name: "young drivers",
    holders_of: each("car", "van"),
    issued_from,
    issued_before,
    grants: [Grant { category: each("car", "van", "moped") }],
    min_age: 1,
  }

  ages_only = rulebook_with([lower_age])
  first_day = born.through(day("2002-12-31"))
      .first_where(date => is_old_enough(ages_only, born, date))
    else panic("everyone is old enough at 2")

  for last_day in last_days.map(text => day(text)) {
    towing = OlderRule {
      name: "early drivers",
      holders_of: "car",
      issued_before: last_day.plus_days(1) else panic("that's a date"),
      grants: [Grant { category: "towing" }],
    }

    trip = car_trip(born, day("2005-01-01"), day("2006-01-01"), trailer(750))
    reached = teaching_pairs(rulebook_with([lower_age, towing]), trip)
      .map(pair => pair.within.trip.driver.license[0].issued)
    expect reached == [last_day].filter(date => date >= first_day)
  }
}
