import ./samples { classroom, line, trailer, trip_of, van }
import ./trip { Vehicle }

fn trip_with_every_fact() -> Trip {
  trip_of(
    [line("B", "1990-01-01"), line("C")],
    Vehicle { ..van(3500), train_max_kg: 5000 },
    trailer(750),
  )
}

test "a trip without a trailer has no facts about towing" {
  expect facts_of(classroom(), trip_of([line("B")], van(3500))) == [
    :vehicle_max,
    :vehicle_empty,
    :passenger_seats,
    :vehicle_load,
    :date,
    :issued(0),
    :circumstance("glasses"),
    :circumstance("automatic gearbox"),
    :circumstance("unpaid trip"),
  ]
}

test "each fact can be set to its extremes, and no other fact moves" {
  book = classroom()
  trip = trip_with_every_fact()
  facts = facts_of(book, trip)
  expect facts.size == 16

  for fact in facts {
    (least, greatest) = fact.extremes(book, trip)
    for value in [least, greatest] {
      changed = fact.set(trip, value)
      expect fact.value(changed) == value
      expect facts.all(other => other == fact or other.value(changed) == other.value(trip))
      expect fact.set(changed, fact.value(trip)) == trip
    }
  }
}
