import ./samples { classroom, classroom_with_older_rule, line, trailer, trip_of, van }
import ./trip { LicenseLine, Trailer, Vehicle }

fn verdict(take license: List<LicenseLine>, vehicle: Vehicle, towed: Trailer? = none) -> Verdict {
  decide(classroom(), trip_of(license, vehicle, towed)).verdict
}

// The verdict for a driver who was born on one day, and drives a lorry on another.
fn lorry_verdict(book: Rulebook, born: Str, issued: Str, date: Str, max_kg: u16) -> Verdict {
  decide(book, trip_of([line("C", issued)], van(max_kg), born: born, date: date)).verdict
}

test "B covers a light trailer, or a light combination" {
  expect verdict([line("B")], van(3500), trailer(750)) == :allowed
  expect verdict([line("B")], van(3500), trailer(751)) == :not_covered
  expect verdict([line("B")], van(2200), trailer(1300)) == :allowed
  expect verdict([line("B")], van(2201), trailer(1300)) == :not_covered
}

test "the license test and the load test are separate" {
  heavy = Trailer { ..trailer(1300), load_kg: 1001 }
  expect verdict([line("BE")], van(3500), heavy) == :overloaded
  expect verdict([line("B")], van(3500), heavy) == :not_covered_and_overloaded
  expect verdict([line("B")], van(3500), Trailer { ..heavy, load_kg: 0 }) == :not_covered
}

test "an empty license covers nothing" { expect verdict([], van(2000)) == :not_covered }

test "an implied category covers a trip" {
  decision = decide(classroom(), trip_of([line("CE")], van(3500), trailer(2000)))
  expect decision.entitlement.covering.map(terms => terms.right.category) == ["BE"]
}

test "two rights don't add up to one" {
  expect verdict([line("C1"), line("BE")], van(7500), trailer(2000)) == :not_covered
}

test "a driver is old enough from the birthday on" {
  expect lorry_verdict(classroom(), "2006-01-08", "2025-01-01", "2027-01-07", 8000) == :not_covered
  expect lorry_verdict(classroom(), "2006-01-08", "2025-01-01", "2027-01-08", 8000) == :allowed
  expect lorry_verdict(classroom(), "2004-02-29", "2023-01-01", "2025-02-28", 8000) == :not_covered
  expect lorry_verdict(classroom(), "2004-02-29", "2023-01-01", "2025-03-01", 8000) == :allowed
  expect lorry_verdict(classroom(), "2004-02-29", "2023-01-01", "9999-12-31", 8000) == :allowed
}

test "an implied category has its own minimum age" {
  expect lorry_verdict(classroom(), "2008-01-01", "2026-06-01", "2027-01-08", 7500) == :allowed
  expect lorry_verdict(classroom(), "2008-01-01", "2026-06-01", "2027-01-08", 7501) == :not_covered
}

test "a restriction code can ask for a circumstance" {
  var trip = trip_of([line("BE", codes: ["78"])], van(3500))
  expect decide(classroom(), trip).verdict == :not_covered
  trip.circumstances.add("automatic gearbox")
  expect decide(classroom(), trip).verdict == :allowed
}

test "a code restricts only its own line" {
  expect verdict([line("B", codes: ["78"]), line("C1")], van(5000)) == :allowed
}

test "an older rule protects a license issued before its end" {
  expect verdict([line("B", "1996-12-31")], van(7500)) == :allowed
  expect verdict([line("B", "1997-01-01")], van(7500)) == :not_covered
}

test "an older rule looks at the date of its own category" {
  expect verdict([line("D1", "1995-01-01"), line("B", "1997-01-01")], van(7500)) == :not_covered
}

test "a kept right has the older rule's codes, unless the driver earned it too" {
  old_car = line("B", "1996-12-31")
  expect verdict([old_car], van(7500), trailer(750)) == :allowed
  expect verdict([old_car], van(7500), trailer(751)) == :not_covered
  expect verdict([old_car, line("C1E")], van(7500), trailer(751)) == :allowed
}

test "an older rule can have a first day, and keep a lower age" {
  book = classroom_with_older_rule("""
    \{"name": "young lorry drivers", "holders_of": "C", "min_age": 18,
      "issued_from": "2026-03-01", "issued_before": "2026-09-01", "grants": [\{"category": "C"}]}
    """)

  verdicts = ["2026-02-28", "2026-03-01", "2026-08-31", "2026-09-01"].map(
    issued => lorry_verdict(book, "2008-01-01", issued, "2027-01-08", 8000)
  )
  expect verdicts == [:not_covered, :allowed, :allowed, :not_covered]
}
