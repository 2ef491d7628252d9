import ./decision { decide }
import ./samples { classroom, day, line, lorry_rules, trailer, trip_by, trip_of, van }

fn getting(book: Rulebook, trip: Trip, category: Str) -> List<Way> {
  ways_by_getting(book, Papers.of(trip), category)
}

test "following a way moves the day, and adds a line with no codes and the circumstances" {
  var trip = trip_of([line("B", codes: ["78"])], van(3500), trailer(750))
  trip.circumstances.add("glasses")
  way = Way { date: day("2030-01-01"), category: "C", circumstances: Set.of(["unpaid trip"]) }

  var expected = copy trip
  expected.date = day("2030-01-01")
  expected.driver.license.push(line("C", "2030-01-01"))
  expected.circumstances.add("unpaid trip")
  expect way.follow(trip) == expected
}

test "a right that is held may need a birthday, and the circumstances that the trip lacks" {
  var trip = trip_by("2008-02-29", line("C", "2026-06-01", ["78", "01"]), 12_000)
  trip.circumstances.add("glasses")
  way = Way { date: day("2029-03-01"), circumstances: Set.of(["automatic gearbox"]) }
  expect ways_by_held_rights(classroom(), Papers.of(trip)) == [way]
  expect decide(classroom(), way.follow(trip)).verdict == :allowed
}

test "waiting doesn't move a line that is held into an older rule's period" {
  expect ways_by_held_rights(classroom(), Papers.of(trip_of([line("B")], van(7500)))) == []
}

test "a new line sheds a line's codes, but not the driver's" {
  var trip = trip_of([line("B", codes: ["78"])], van(3500))
  trip.driver.codes.push("01")
  expect getting(classroom(), trip, "B")
    == [Way { date: trip.date, category: "B", circumstances: Set.of(["glasses"]) }]
}

test "the driver must be old enough for the category to get, and not just for what it implies" {
  trip = trip_by("2008-06-01", line("B", "2026-06-01"), 7500)
  expect getting(classroom(), trip, "C").map(way => way.date)
    == [day("2029-06-01"), day("2029-06-01")]
}

test "a new line keeps an older rule's rights only if it can be issued in the period" {
  (born, days) = each(("1970-12-31", "1988-12-31"), ("1971-01-01", ""))
  trip = Trip {
    date: day("1985-01-01"),
    driver: Driver { born: day(born), license: [] },
    vehicle: van(18_000),
  }

  // C-old is no use before 21, and a line that is issued then is too late for it.
  expect getting(lorry_rules(), trip, "C")[1..].map(way => "{way.date}").join("") == days
  expect getting(lorry_rules(), Trip { ..trip, vehicle: van(18_001) }, "C") == []
}

test "nobody is told to wait until after the year 9999" {
  (born, count) = each(("9978-12-31", 1), ("9979-01-01", 0))
  trip = Trip {
    date: day("9990-01-01"),
    driver: Driver { born: day(born), license: [line("C", "9989-01-01")] },
    vehicle: van(12_000),
  }

  expect ways_by_held_rights(classroom(), Papers.of(trip)).size == count
  expect getting(classroom(), trip, "C").size == count
}
