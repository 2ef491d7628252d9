import ./decision { decide }
import ./explanation { explain }
import ./lessons { lesson }
import ./samples { car_rules, classroom, line, lorry_rules, trip_by }
import ./trip { Kg }

test "a mistyped year doesn't let a car driver take a lorry" {
  expect decide(classroom(), trip_by("1995-05-20", line("B", "1996-09-02"), 7500)).verdict
    == :not_covered
}

fn explained_for_a_baby(max_kg: Kg, empty_kg: Kg) -> Text {
  var trip = trip_by("1995-05-20", line("B", "1996-09-02"), max_kg)
  trip.vehicle.empty_kg = empty_kg
  explain(car_rules(), trip).join("\n")
}

test "a refusal sets the age at issue against the lowest age of that day" {
  expect explained_for_a_baby(7500, 4000) == """
    Verdict: not covered by the license

    License test, by permitted maximums: failed
      B doesn't cover it:
        NO  the vehicle's permitted maximum must be at most 3,500 kg: 7,500 kg
      C1 (kept with B under the rule for car licenses before 1997) doesn't cover it:
        NO  the driver must have been old enough for B when it was issued: 1 against 17
      Categories that fit this combination: C1

    Load test, by actual weights: passed
      ok  the loaded vehicle must be within its permitted maximum of 7,500 kg: 4,000 kg
    """
}

test "a line that was issued too young still has today's rights" {
  expect explained_for_a_baby(3500, 2100) == """
    Verdict: allowed

    License test, by permitted maximums: passed
      B covers it:
        ok  the driver must be at least 17: 31
        ok  the vehicle's permitted maximum must be at most 3,500 kg: 3,500 kg
      Categories that fit this combination: B

    Load test, by actual weights: passed
      ok  the loaded vehicle must be within its permitted maximum of 3,500 kg: 2,100 kg
    """
}

test "an older rule that the driver was too young for is listed only if it would have done" {
  expect explained_for_a_baby(12_000, 5000) == """
    Verdict: not covered by the license

    License test, by permitted maximums: failed
      B doesn't cover it:
        NO  the vehicle's permitted maximum must be at most 3,500 kg: 12,000 kg
      Categories that fit this combination: none

    Load test, by actual weights: passed
      ok  the loaded vehicle must be within its permitted maximum of 12,000 kg: 5,000 kg
    """
}

test "one older rule's lower age makes a driver old enough for another, from the birthday on" {
  var trip = trip_by("1970-03-01", line("C", "1988-03-01"), 26_000)
  trip.vehicle.empty_kg = 19_000
  expect explain(lorry_rules(), trip).join("\n") == """
    Verdict: allowed

    License test, by permitted maximums: passed
      C-old (kept with C under the rule for lorry licenses before 1990) covers it:
        ok  C must have been issued before 1990-01-01: 1988-03-01
        ok  the driver must have been old enough for C when it was issued: 18 against 18
        ok  the driver must be at least 21: 56
        ok  the vehicle's permitted maximum must be at most 32,000 kg: 26,000 kg
      Categories that fit this combination: C-old

    Load test, by actual weights: passed
      ok  the loaded vehicle must be within its permitted maximum of 26,000 kg: 19,000 kg
    """
}

// The reasons that are given against C-old, for a lorry that only it covers.
fn reasons_against_old_c(issued: Str) -> List<Text> {
  explain(lorry_rules(), trip_by("1970-03-01", line("C", issued), 26_000))
    .filter(text => text.contains("issued"))
}

test "the age that is asked for is that of the day of issue, and comes after the period" {
  too_young = "    NO  the driver must have been old enough for C when it was issued"
  expect reasons_against_old_c("1988-02-29") == ["{too_young}: 17 against 18"]
  expect reasons_against_old_c("1989-01-01") == ["{too_young}: 18 against 21"]
  expect reasons_against_old_c("1990-01-01") == [
    "    NO  C must have been issued before 1990-01-01: 1990-01-01",
    "{too_young}: 19 against 21",
  ]
}

test "a pair moves an issue that was too early up to the birthday" {
  var trip = trip_by("1979-06-01", line("B", "1995-01-01"), 7500)
  trip.vehicle.empty_kg = 4000
  expect lesson(car_rules(), trip).join("\n") == """
    1. Change only the day that B was issued (now 1995-01-01):
       1996-06-01  allowed
       1996-05-31  not covered by the license
       For C1 (kept with B under the rule for car licenses before 1997), the driver must have been old enough for B when it was issued.
    """
}

test "a pair doesn't allow an issue at a lower age that had ended" {
  var trip = trip_by("1970-03-01", line("C", "1995-01-01"), 26_000)
  trip.vehicle.empty_kg = 19_000
  expect lesson(lorry_rules(), trip).join("\n") == """
    1. Change only the day that C was issued (now 1995-01-01):
       1988-12-31  allowed
       1989-01-01  not covered by the license
       For C-old (kept with C under the rule for lorry licenses before 1990), the driver must have been old enough for C when it was issued.
    """
}
