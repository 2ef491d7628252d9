import ./samples {
  classroom, classroom_rules, classroom_where_b_tows, classroom_with_older_rule, day, horse_trip,
  horsebox, horsebox_trip, line, trailer, trip_of, van,
}
import ./trip { Trailer, Vehicle }

fn explained(trip: Trip) -> Text { explain(classroom(), trip).join("\n") }

test "an allowed trip shows the right that covers it, and all that it meets" {
  expect explained(trip_of([line("B")], van(2200), trailer(1300))) == """
    Verdict: allowed

    License test, by permitted maximums: passed
      B covers it:
        ok  the driver must be at least 17: 56
        ok  the vehicle's permitted maximum must be at most 3,500 kg: 2,200 kg
        ok  the number of passenger seats must be at most 8: 2
        ok  unless the trailer's permitted maximum is at most 750 kg, the combined permitted maximum must be at most 3,500 kg: 3,500 kg
      Categories that fit this combination: B, B96, BE, BE-old

    Load test, by actual weights: passed
      ok  the loaded vehicle must be within its permitted maximum of 2,200 kg: 2,000 kg
      ok  the loaded trailer must be within its permitted maximum of 1,300 kg: 300 kg
      ok  the loaded trailer must be within the vehicle's towing limit of 3,500 kg: 300 kg
    """
}

test "a refusal shows what each right lacks, and an older rule that would have covered it" {
  vehicle = Vehicle { ..van(3500), train_max_kg: 6000 }
  towed = Trailer { ..trailer(4000), load_kg: 3201 }
  expect explained(trip_of([line("B96"), line("B")], vehicle, towed)) == """
    Verdict: not covered by the license, and overloaded

    License test, by permitted maximums: failed
      B96 doesn't cover it:
        NO  the combined permitted maximum must be at most 4,250 kg: 7,500 kg
      B (implied by B96) doesn't cover it:
        NO  the trailer's permitted maximum must be at most 750 kg: 4,000 kg
        NO  or else the combined permitted maximum must be at most 3,500 kg: 7,500 kg
      B doesn't cover it:
        NO  the trailer's permitted maximum must be at most 750 kg: 4,000 kg
        NO  or else the combined permitted maximum must be at most 3,500 kg: 7,500 kg
      BE-old (kept with B under the rule for car licenses before 1997) doesn't cover it:
        NO  B must have been issued before 1997-01-01: 2020-06-01
      Categories that fit this combination: BE-old

    Load test, by actual weights: failed
      ok  the loaded vehicle must be within its permitted maximum of 3,500 kg: 2,000 kg
      ok  the loaded trailer must be within its permitted maximum of 4,000 kg: 3,501 kg
      NO  the loaded trailer must be within the vehicle's towing limit of 3,500 kg: 3,501 kg
      ok  the two together must be within the vehicle's train limit of 6,000 kg: 5,501 kg
    """
}

test "a restriction code is named with its meaning" {
  expect explained(trip_of([line("B", codes: ["78"])], van(3500)))
    .contains(`NO  by code 78 (automatics only), the trip must have "automatic gearbox": it hasn't`)
}

test "a medical code on one line is given as a reason on the others" {
  var trip = Trip { ..horsebox_trip(), trailer: none }
  trip.driver.license.push(line("C1", "2022-03-01", ["01"]))
  expect explained(trip) == """
    Verdict: not covered by the license

    License test, by permitted maximums: failed
      B doesn't cover it:
        NO  by code 01 (eyesight correction), the trip must have "glasses": it hasn't
      C1 doesn't cover it:
        NO  the vehicle's permitted maximum must be over 3,500 kg: 2,400 kg
        NO  by code 01 (eyesight correction), the trip must have "glasses": it hasn't
      Categories that fit this combination: B, B96, BE, BE-old

    Load test, by actual weights: passed
      ok  the loaded vehicle must be within its permitted maximum of 2,400 kg: 1,950 kg
    """
}

test "a limit between two weights shows both" {
  expect explained(trip_of([line("C1E")], van(7500), trailer(2001)))
    .contains("must be at most the vehicle's empty weight: 2,001 kg against 2,000 kg")
}

test "a refusal has a reason when there is no license, or no trailer is permitted" {
  expect explained(trip_of([], van(3500))).contains("The driver holds no category.")

  book = Rulebook.parse(classroom_rules.replace(`[["trailer_max <= 750"]]`, "[]"))
  expect explain(book, trip_of([line("C1")], van(7500), trailer(300)))
    .has("    NO  there must be no trailer")
}

test "an older rule that the driver missed is named once, however many of its rights would do" {
  expect explained(trip_of([line("B")], van(2400), trailer(1300))).count("before 1997)") == 1
}

test "a kept right shows both ends of its period, its own age, and its code's needs" {
  book = classroom_with_older_rule("""
    \{"name": "young drivers", "holders_of": "B", "min_age": 16,
      "issued_from": "2020-06-01", "issued_before": "2020-06-02", "grants": [\{"category": "C"}]}
    """)

  var trip = trip_of([line("D1", "1999-09-09"), line("B", codes: ["01"])], van(8000))
  trip.circumstances.add("glasses")
  expect explain(book, trip).join("\n").contains("""
      C (kept with B under the rule for young drivers) covers it:
        ok  B must have been issued on or after 2020-06-01: 2020-06-01
        ok  B must have been issued before 2020-06-02: 2020-06-01
        ok  the driver must have been old enough for B when it was issued: 50 against 17
        ok  the driver must be at least 16: 56
        ok  the vehicle's permitted maximum must be over 3,500 kg: 8,000 kg
        ok  the number of passenger seats must be at most 8: 2
        ok  by code 01 (eyesight correction), the trip must have "glasses": it has
      Categories that fit this combination: C, CE
    """)

  trip.driver.license[1].issued = day("2020-05-31")
  expect explain(book, trip)
    .has("    NO  B must have been issued on or after 2020-06-01: 2020-05-31")
}

test "a combination that no category fits says so" {
  expect explained(trip_of([line("B")], Vehicle { ..van(3500), passenger_seats: 17 }))
    .contains("Categories that fit this combination: none\n")
}

test "today's right is named before a kept one, wherever its line is" {
  expect explained(trip_of([line("B", "1990-01-01"), line("C1")], van(7500)))
    .contains("\n  C1 covers it:\n")
}

test "each older rule that the driver missed is named" {
  book = classroom_with_older_rule("""
    \{"name": "the sixties", "holders_of": "B", "issued_before": "1970-01-01",
      "grants": [\{"category": "C"}]}
    """)

  text = explain(book, trip_of([line("B")], van(7500))).join("\n")
  expect text.count("the sixties)") == 1 and text.count("before 1997)") == 1
}

// The lines about the trailer, for a 750 kg one behind a van, if B has these trailer options.
fn trailer_lines(options: Str) -> List<Text> {
  explain(classroom_where_b_tows(options), trip_of([line("B")], van(3500), trailer(750)))
    .filter(text => text.contains("the trailer's"))
}

test "a trailer's limit is given with each option that lacks it, and with no other" {
  options = """
    [["trailer_max <= 750", "trailer_max < vehicle_empty"],
      ["trailer_max <= 750", "passenger_seats < 2"], ["combined_max <= 3500"]]
    """
  expect trailer_lines(options) == [
    "    ok  unless the combined permitted maximum is at most 3,500 kg, "
      + "the trailer's permitted maximum must be at most 750 kg: 750 kg",
    "    ok  unless the trailer's permitted maximum is at most 750 kg "
      + "and the number of passenger seats is under 2, "
      + "or the combined permitted maximum is at most 3,500 kg, "
      + "the trailer's permitted maximum must be under the vehicle's empty weight: "
      + "750 kg against 2,000 kg",
  ]
}

test "a category with one trailer option has no exception, and one for any trailer has no limit" {
  expect trailer_lines(`[["trailer_max <= 750"]]`)
    == ["    ok  the trailer's permitted maximum must be at most 750 kg: 750 kg"]
  expect trailer_lines(`[["trailer_max <= 750"], []]`) == []
}

test "a trailer option's limit on the vehicle is said to be for towing, met or not" {
  book = classroom_where_b_tows(
    `[["trailer_max <= 750"], ["vehicle_max <= 2500", "trailer_max <= 1500"]]`
  )
  var trip = horsebox_trip()
  expect explain(book, trip).has(
    "    ok  unless the trailer's permitted maximum is at most 750 kg, "
      + "the vehicle's permitted maximum must be at most 2,500 kg when towing: 2,400 kg"
  )

  trip.vehicle.max_kg = 2501
  expect explain(book, trip).join("\n") == """
    Verdict: not covered by the license

    License test, by permitted maximums: failed
      B doesn't cover it:
        NO  the trailer's permitted maximum must be at most 750 kg: 1,300 kg
        NO  or else the vehicle's permitted maximum must be at most 2,500 kg when towing: 2,501 kg
      BE-old (kept with B under the rule for car licenses before 1997) doesn't cover it:
        NO  B must have been issued before 1997-01-01: 2019-09-02
      Categories that fit this combination: B96, BE, BE-old

    Load test, by actual weights: passed
      ok  the loaded vehicle must be within its permitted maximum of 2,501 kg: 1,950 kg
      ok  the loaded trailer must be within its permitted maximum of 1,300 kg: 700 kg
      ok  the loaded trailer must be within the vehicle's towing limit of 2,000 kg: 700 kg
    """
}

test "a right that two of an older rule's grants lead to is listed once" {
  // BE is granted outright, and is implied by C1E too.
  grants = `{"category": "BE", "codes": ["107"]}, {"category": "C1E"`
  book = Rulebook.parse(classroom_rules.replace(`{"category": "C1E"`, grants))
  lines = explain(book, trip_of([line("B", "1990-01-01")], van(9000)))
  expect lines.count(text => text.starts_with("  BE (kept with B")) == 1
}

test "a refusal gives all the limits that a trailer breaks in an option, and none that it meets" {
  too_heavy = "the trailer's permitted maximum must be at most the vehicle's empty weight"
  expect explain(classroom(), trip_of([line("C1E")], van(7500), trailer(4500)))[4]
    == "    NO  {too_heavy}: 4,500 kg against 2,000 kg"
  expect explain(classroom(), trip_of([line("C1E")], van(7500), trailer(4501)))[4]
    == "    NO  the combined permitted maximum must be at most 12,000 kg: 12,001 kg, "
      + "and {too_heavy}: 4,501 kg against 2,000 kg"
}

test "each line that missed an older rule is shown with its own date" {
  license = [line("D1"), line("B", "1998-02-03"), line("B", "2004-05-06")]
  expect explain(classroom(), trip_of(license, van(7500))).filter(text => text.contains("issued"))
    == [
      "    NO  B must have been issued before 1997-01-01: 1998-02-03",
      "    NO  B must have been issued before 1997-01-01: 2004-05-06",
    ]
}

test "two rights that differ only in a code that the trip obeys aren't explained twice" {
  // BE is granted with no code, and comes with C1E's code 107 too.
  grants = `{"category": "BE"}, {"category": "C1E"`
  book = Rulebook.parse(classroom_rules.replace(`{"category": "C1E"`, grants))
  lines = explain(book, trip_of([line("B", "1990-01-01")], van(8000)))
  expect lines.count(text => text.starts_with("  BE (kept with B")) == 1
}

test "a fixed load adds no weight, and isn't mentioned" {
  expect explained(horse_trip(3550)) == """
    Verdict: overloaded

    License test, by permitted maximums: passed
      BE covers it:
        ok  the driver must be at least 17: 25
        ok  the vehicle's permitted maximum must be at most 3,500 kg: 2,400 kg
        ok  the number of passenger seats must be at most 8: 4
        ok  the trailer's permitted maximum must be at most 3,500 kg: 1,800 kg
      Categories that fit this combination: B96, BE, BE-old

    Load test, by actual weights: failed
      ok  the loaded vehicle must be within its permitted maximum of 2,400 kg: 2,070 kg
      ok  the loaded trailer must be within its permitted maximum of 1,800 kg: 1,550 kg
      ok  the loaded trailer must be within the vehicle's towing limit of 2,000 kg: 1,550 kg
      NO  the two together must be within the vehicle's train limit of 3,550 kg: 3,620 kg
    """
}

test "a driver with no license is still told which categories fit" {
  var trip = Trip { ..horsebox_trip(), trailer: none }
  trip.driver.license.clear()
  expect explained(trip) == """
    Verdict: not covered by the license

    License test, by permitted maximums: failed
      The driver holds no category.
      Categories that fit this combination: B, B96, BE, BE-old

    Load test, by actual weights: passed
      ok  the loaded vehicle must be within its permitted maximum of 2,400 kg: 1,950 kg
    """
}

test "a refusal goes through each right's trailer options, or says that it has none" {
  book = Rulebook.parse("""
    \{"categories": \{
      "B1": \{"min_age": 16, "vehicle": ["vehicle_empty <= 550"]},
      "B": \{"min_age": 17, "vehicle": ["vehicle_max <= 3500"], "implies": ["B1"],
        "trailers": [["trailer_max <= 750"],
          ["trailer_max <= vehicle_empty", "combined_max <= 4250", "passenger_seats < 4"]]}}}
    """)

  trip = Trip.parse(horsebox.replace("1300", "1751"))
  expect explain(book, trip).join("\n") == """
    Verdict: not covered by the license

    License test, by permitted maximums: failed
      B doesn't cover it:
        NO  the trailer's permitted maximum must be at most 750 kg: 1,751 kg
        NO  or else the trailer's permitted maximum must be at most the vehicle's empty weight: 1,751 kg against 1,750 kg, and the number of passenger seats must be under 4 when towing: 4
      B1 (implied by B) doesn't cover it:
        NO  the vehicle's empty weight must be at most 550 kg: 1,750 kg
        NO  there must be no trailer
      Categories that fit this combination: none

    Load test, by actual weights: passed
      ok  the loaded vehicle must be within its permitted maximum of 2,400 kg: 1,950 kg
      ok  the loaded trailer must be within its permitted maximum of 1,751 kg: 700 kg
      ok  the loaded trailer must be within the vehicle's towing limit of 2,000 kg: 700 kg
    """
}

test "a kept right gives its medical, line and grant codes in order, and then its trailer's limits" {
  end = `"issued_before": "1997-01-01"`
  book = Rulebook.parse(classroom_rules.replace(end, `"issued_from": "1976-01-01", ` + end))
  lorry = Vehicle { ..van(6950), empty_kg: 3600, load_kg: 200, tows_braked_kg: 2000 }
  license = [line("B", "1976-01-01", ["78", "01"])]
  var trip = trip_of(license, lorry, horsebox_trip().trailer, born: "1958-03-14")
  trip.circumstances.extend(["automatic gearbox", "glasses"])
  expect explain(book, trip).join("\n") == """
    Verdict: allowed

    License test, by permitted maximums: passed
      C1E (kept with B under the rule for car licenses before 1997) covers it:
        ok  B must have been issued on or after 1976-01-01: 1976-01-01
        ok  B must have been issued before 1997-01-01: 1976-01-01
        ok  the driver must have been old enough for B when it was issued: 17 against 17
        ok  the driver must be at least 18: 68
        ok  the vehicle's permitted maximum must be over 3,500 kg: 6,950 kg
        ok  the vehicle's permitted maximum must be at most 7,500 kg: 6,950 kg
        ok  the number of passenger seats must be at most 8: 2
        ok  by code 01 (eyesight correction), the trip must have "glasses": it has
        ok  by code 78 (automatics only), the trip must have "automatic gearbox": it has
        ok  by code 107 (not more than 8,250 kg), the combined permitted maximum must be at most 8,250 kg: 8,250 kg
        ok  the combined permitted maximum must be at most 12,000 kg: 8,250 kg
        ok  the trailer's permitted maximum must be at most the vehicle's empty weight: 1,300 kg against 3,600 kg
      Categories that fit this combination: C1E, CE

    Load test, by actual weights: passed
      ok  the loaded vehicle must be within its permitted maximum of 6,950 kg: 3,800 kg
      ok  the loaded trailer must be within its permitted maximum of 1,300 kg: 700 kg
      ok  the loaded trailer must be within the vehicle's towing limit of 2,000 kg: 700 kg
    """
}
