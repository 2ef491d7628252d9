import ./rulebook { Definitions, Grant }
import ./samples { classroom, day, line, trailer, trip_of, van }
import ./trip { Vehicle }

fn trip_with_every_fact() -> Trip {
  trip_of(
    [line("B", "1990-01-01"), line("C")],
    Vehicle { ..van(3500), train_max_kg: 5000 },
    trailer(750),
  )
}

test "a trip without a trailer has no facts about towing" {
  expect facts_of(classroom(), trip_of([line("B")], van(3500))) == [
    :vehicle_max,
    :vehicle_empty,
    :passenger_seats,
    :vehicle_load,
    :date,
    :issued(0),
    :circumstance("glasses"),
    :circumstance("automatic gearbox"),
    :circumstance("unpaid trip"),
  ]
}

test "each fact can be set to its extremes, and no other fact moves" {
  book = classroom()
  trip = trip_with_every_fact()
  facts = facts_of(book, trip)
  expect facts.size == 16

  for fact in facts {
    (least, greatest) = fact.extremes(book, trip)
    for value in [least, greatest] {
      changed = fact.set(trip, value)
      expect fact.value(changed) == value
      expect facts.all(other => other == fact or other.value(changed) == other.value(trip))
      expect fact.set(changed, fact.value(trip)) == trip
    }
  }
}

// The earliest issue of C, whose minimum age is 21, with one more older rule in the classroom's.
fn earliest_lorry_issue(
  rule: OlderRule?,
  born: Str = "1970-03-15",
  issued: Str = "2026-01-01",
) -> Text {
  book = classroom()
  var older_rules = copy book.older_rules
  if rule is some(added) { older_rules.push(added) }
  extended =
    Rulebook.new(Definitions { categories: book.categories, codes: book.codes, older_rules })
  "{earliest_issue(extended, Driver { born: day(born), license: [line("C", issued)] }, 0)}"
}

fn lorries_at_18() -> OlderRule {
  OlderRule {
    name: "young lorry drivers",
    holders_of: "C",
    issued_before: day("2013-01-19"),
    grants: [Grant { category: "C" }],
    min_age: 18,
  }
}

test "an issue date goes back only to when the driver was old enough" {
  expect earliest_lorry_issue(none) == "1991-03-15"
  expect earliest_lorry_issue(lorries_at_18()) == "1988-03-15"
  expect earliest_lorry_issue(OlderRule { ..lorries_at_18(), min_age: 25 }) == "1991-03-15"
  expect earliest_lorry_issue(lorries_at_18(), issued: "1980-01-01") == "1980-01-01"
}

test "an older rule's age counts only for its holders, and for a category that it gives" {
  rule = lorries_at_18()
  expect earliest_lorry_issue(OlderRule { ..rule, holders_of: "B" }) == "1991-03-15"
  expect earliest_lorry_issue(OlderRule { ..rule, grants: [Grant { category: "BE-old" }] })
    == "1991-03-15"
  expect earliest_lorry_issue(OlderRule { ..rule, grants: [Grant { category: "CE" }] })
    == "1988-03-15"
}

test "an older rule's age counts only in its period" {
  rule = lorries_at_18()
  expect earliest_lorry_issue(OlderRule { ..rule, issued_before: day("1988-03-15") })
    == "1991-03-15"
  expect earliest_lorry_issue(OlderRule { ..rule, issued_before: day("1988-03-16") })
    == "1988-03-15"
  expect earliest_lorry_issue(OlderRule { ..rule, issued_from: day("1990-01-01") }) == "1990-01-01"
}

test "someone born on February 29 isn't old enough for an issue until March 1" {
  expect earliest_lorry_issue(none, born: "2000-02-29") == "2021-03-01"
}

test "an issue date doesn't go back if the driver is never old enough" {
  expect earliest_lorry_issue(none, born: "9990-01-01", issued: "9995-01-01") == "9995-01-01"
}
