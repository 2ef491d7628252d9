import ./samples { classroom, classroom_with_older_rule, day, line, trailer, trip_of, van }
import ./trip { Driver, Trailer, Vehicle }

// Each pair as its fact, the value within the limit, and the value beyond it.
fn summary(trip: Trip, book: Rulebook = classroom()) -> List<(Fact, Int, Int)> {
  teaching_pairs(book, trip)
    .map(pair => (pair.fact, pair.fact.value(pair.within.trip), pair.fact.value(pair.beyond.trip)))
}

fn days(fact: Fact, within: Str, beyond: Str) -> (Fact, Int, Int) {
  (fact, day(within).day_number(), day(beyond).day_number())
}

test "a refused trip shows each fact that would get it covered" {
  expect summary(trip_of([line("B")], van(2400), trailer(1300))) == [
    (:vehicle_max, 2200, 2201),
    (:trailer_max, 1100, 1101),
    days(:issued(0), "1996-12-31", "1997-01-01"),
  ]
}

test "an allowed trip shows the limits that it would reach, nearest first" {
  expect summary(trip_of([line("B")], Vehicle { ..van(3400), load_kg: 1390 }))
    == [(:vehicle_load, 1400, 1401), (:vehicle_max, 3500, 3501), (:passenger_seats, 8, 9)]
}

test "a limit doesn't decide while another option or right still covers the trip" {
  // The trailer passes 750 kg on the way, and the van passes from B to C1.
  expect summary(trip_of([line("B")], van(2000), trailer(700))).has((:trailer_max, 1500, 1501))
  expect summary(trip_of([line("B"), line("C1")], van(3000))).has((:vehicle_max, 7500, 7501))
}

test "a category with two bounds has a pair at each" {
  expect summary(trip_of([line("C1")], van(4000))).filter(pair => pair.0 == :vehicle_max)
    == [(:vehicle_max, 3501, 3500), (:vehicle_max, 7500, 7501)]
}

test "an excluded boundary is on the far side" {
  expect summary(trip_of([line("D1")], Vehicle { ..van(3500), passenger_seats: 30 }))
    == [(:passenger_seats, 16, 17)]
}

test "an overloaded trip shows only the load test" {
  towed = Trailer { ..trailer(1300), load_kg: 500, has_brakes: false }
  expect summary(trip_of([line("BE")], van(3500), towed))
    == [(:trailer_load, 450, 451), (:tows_unbraked, 800, 799), (:trailer_brakes, 1, 0)]
}

test "a birthday or a circumstance can decide" {
  young = trip_of([line("C", "2026-06-01")], van(8000), born: "2008-02-29")
  expect summary(young).has(days(:date, "2029-03-01", "2029-02-28"))

  expect summary(trip_of([line("B", codes: ["78"])], van(3500)))
    == [(:circumstance("automatic gearbox"), 1, 0)]
}

test "a pair names the limit that lies between its examples" {
  pair =
    teaching_pairs(classroom(), trip_of([line("B", "1990-01-01")], van(7000), trailer(1300)))[0]
  expect pair.limit is :license(right, reason)
    and right.category == "C1E"
    and reason.requirement.source == :code("107")
  expect (pair.within.verdict, pair.beyond.verdict) == (:allowed, :not_covered)
}

test "a pair with no allowed side comes last" {
  towed = Trailer { ..trailer(800), load_kg: 480 }
  pairs = teaching_pairs(classroom(), trip_of([line("B")], van(3500), towed))
  expect pairs.map(pair => (pair.fact, pair.within.verdict))
    == [(:vehicle_max, :allowed), (:issued(0), :allowed), (:trailer_max, :overloaded)]
}

test "there is no pair if no one limit decides" {
  expect summary(trip_of([], van(3500))) == []
  expect summary(trip_of([line("B", codes: ["78"])], van(9000))) == []
}

test "a young driver who just missed an older rule's lower age gets a pair at its end" {
  book = classroom_with_older_rule("""
    \{"name": "young lorry drivers", "holders_of": "C", "min_age": 18,
      "issued_before": "2026-09-01", "grants": [\{"category": "C"}]}
    """)

  young = trip_of([line("C", "2026-10-01")], van(8000), born: "2008-01-01")
  expect summary(young, book).has(days(:issued(0), "2026-08-31", "2026-09-01"))
}

test "a pair is found at the far end of a fact's range" {
  rules = """
    \{"categories": \{"X": \{"min_age": 9, "trailers": [["trailer_max < 1000000000"]],
      "vehicle": ["vehicle_max < 1000000000", "passenger_seats < 65535"]}}}
    """
  book = Rulebook.parse(rules)
  var trip = trip_of([line("X")], van(3500), trailer(750))
  expect summary(trip, book).has((:vehicle_max, 999_999_999, 1_000_000_000))
  expect summary(trip, book).has((:trailer_max, 999_999_999, 1_000_000_000))
  expect summary(trip, book).has((:passenger_seats, 65_534, 65_535))

  trip.date = day("9995-01-01")
  trip.driver = Driver { born: day("9990-12-31"), license: [line("X", "9995-01-01")] }
  expect summary(trip, book) == [days(:date, "9999-12-31", "9999-12-30")]
}

test "a pair is found at the heaviest load and the highest towing limits" {
  vehicle = Vehicle { ..van(1_000_000_000), empty_kg: 1, tows_braked_kg: 1_000_000_000 }
  towed = Trailer { ..trailer(1_000_000_000), empty_kg: 1 }
  found = summary(trip_of([line("CE")], vehicle, towed))
  expect found.has((:vehicle_load, 999_999_999, 1_000_000_000))
  expect found.has((:trailer_load, 999_999_999, 1_000_000_000))

  full = Trailer { ..towed, load_kg: 999_999_999, has_brakes: false }
  expect summary(trip_of([line("CE")], vehicle, full))
    .has((:tows_unbraked, 1_000_000_000, 999_999_999))
}

test "an issue date can move up to the day of the trip, and no further" {
  var trip = trip_of([line("B", "1996-06-01")], van(7500))
  trip.date = day("1997-01-01")
  expect summary(trip).has(days(:issued(0), "1996-12-31", "1997-01-01"))
  trip.date = day("1996-12-31")
  expect summary(trip).all(pair => pair.0 != :issued(0))
}
