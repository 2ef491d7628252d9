import ./samples { classroom, classroom_rules, day, line, trailer, trip_of, van }
import ./trip { Vehicle }

fn trip_with_every_fact() -> Trip {
  trip_of(
    [line("B", "1990-01-01"), line("C")],
    Vehicle { ..van(3500), train_max_kg: 5000 },
    trailer(750),
  )
}

test "a trip without a trailer has no facts about towing" {
  expect facts_of(classroom(), trip_of([line("B")], van(3500))) == [
    :vehicle_max,
    :vehicle_empty,
    :passenger_seats,
    :vehicle_load,
    :date,
    :issued(0),
    :circumstance("glasses"),
    :circumstance("automatic gearbox"),
    :circumstance("unpaid trip"),
  ]
}

test "each fact can be set to its extremes, and no other fact moves" {
  book = classroom()
  trip = trip_with_every_fact()
  facts = facts_of(book, trip)
  expect facts.size == 16

  for fact in facts {
    (least, greatest) = fact.extremes(book, trip)
    for value in [least, greatest] {
      changed = fact.set(trip, value)
      expect fact.value(changed) == value
      expect facts.all(other => other == fact or other.value(changed) == other.value(trip))
      expect fact.set(changed, fact.value(trip)) == trip
    }
  }
}

test "an issue date goes back only to when the driver was old enough" {
  var trip = trip_with_every_fact()
  expect earliest_issue(classroom(), trip, 1) == day("1991-03-15")

  lower_age = `"holders_of": "C", "min_age": 18`
  book = Rulebook.parse(classroom_rules.replace(`"holders_of": "BE"`, lower_age))
  expect earliest_issue(book, trip, 1) == day("1988-03-15")

  trip.driver.license[1].issued = day("1980-01-01")
  expect earliest_issue(book, trip, 1) == day("1980-01-01")
}

test "someone born on February 29 isn't old enough for an issue until March 1" {
  var trip = trip_of([line("C", "2026-01-01")], van(8000))
  trip.driver.born = day("2000-02-29")
  expect earliest_issue(classroom(), trip, 0) == day("2021-03-01")
}

test "an issue date doesn't go back if the driver is never old enough" {
  var trip = trip_of([], van(8000))
  trip.date = day("9999-12-31")
  trip.driver = Driver { born: day("9990-01-01"), license: [line("C", "9995-01-01")] }
  expect earliest_issue(classroom(), trip, 0) == day("9995-01-01")
}
