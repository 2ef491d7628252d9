import ./advice { advise }
import ./rulebook { Rulebook }
import ./samples { classroom, horse_trip, horsebox_trip, line, trip_by, trip_of, van }
import ./trip { Kg, Trailer, Trip, Vehicle }

fn advised(trip: Trip, book: Rulebook = classroom()) -> Text {
  advice_lines(advise(book, trip), trip.date).join("\n")
}

fn student(category: Str, max_kg: Kg, empty_kg: Kg, load_kg: Kg, towed: Trailer? = none) -> Trip {
  vehicle = Vehicle { ..van(3500), max_kg, empty_kg, load_kg }
  trip_of([line(category, "2019-09-02")], vehicle, towed, born: "2001-05-20")
}

fn braked(max_kg: Kg, empty_kg: Kg, load_kg: Kg) -> Trailer {
  Trailer { max_kg, empty_kg, load_kg, has_brakes: true }
}

test "a van and a caravan need BE or a lighter trailer, and never BE-old" {
  expect advised(student("B", 3500, 2200, 300, braked(1500, 1200, 100))) == """
    Verdict: not covered by the license

    Unloading won't pass the license test. Any one of these will:
      - get BE
      - tow another trailer, with a permitted maximum of 750 kg
    """
}

test "an allowed trip gets only its verdict" {
  expect advised(student("BE", 3500, 2200, 1300, braked(1500, 1200, 300))) == "Verdict: allowed"
}

test "getting a category again sheds its code, and the driver's code stays" {
  var trip = student("B", 1900, 1300, 200)
  trip.vehicle.passenger_seats = 4
  trip.driver.license[0].codes.push("78")
  trip.driver.codes.push("01")
  expect advised(trip) == """
    Verdict: not covered by the license

    Unloading won't pass the license test. Any one of these will:
      - have "automatic gearbox", have "glasses"
      - get B, have "glasses"
    """
}

test "a new category doesn't replace the glasses that a line of the license asks for" {
  var trip = horsebox_trip()
  trip.driver.license[0].codes = each(["01"], ["78", "01"])
  expect advised(trip) == """
    Verdict: not covered by the license

    Unloading won't pass the license test. Any one of these will:
      - get B96, have "glasses"
    """
}

test "getting a category again doesn't shed a medical code" {
  var trip = Trip { ..horsebox_trip(), trailer: none }
  trip.driver.license[0].codes.push("01")
  expect advised(trip) == """
    Verdict: not covered by the license

    Unloading won't pass the license test. Any one of these will:
      - have "glasses"
    """
}

test "a way may have all three steps, and a vehicle alone is given one load" {
  var trip = trip_by("2008-02-29", line("B", "2025-06-10"), 12_000)
  trip.vehicle = Vehicle { ..trip.vehicle, empty_kg: 5200, load_kg: 6801 }
  trip.driver.codes.push("01")
  expect advised(trip) == """
    Verdict: not covered by the license, and overloaded

    Unloading won't pass the license test. Any one of these will:
      - wait until 2029-03-01, get C, have "glasses"

    To pass the load test, carry 6,800 kg in the vehicle, leaving 1 kg behind.
    """
}

test "a kept right may allow a lighter trailer, and moving load may leave nothing behind" {
  var trip = trip_by("1970-03-14", line("B", "1990-07-02"), 6000)
  trip.vehicle = Vehicle { ..trip.vehicle, empty_kg: 3600, load_kg: 1000, tows_braked_kg: 2800 }
  trip.trailer = braked(3000, 900, 2100)
  expect advised(trip) == """
    Verdict: not covered by the license, and overloaded

    Unloading won't pass the license test. Any one of these will:
      - get C1E
      - tow another trailer, with a permitted maximum of 2,250 kg

    To pass the load test, carry 1,200 kg in the vehicle and 1,900 kg on the trailer, leaving 0 kg behind.
    """
}

test "a trip that is only overloaded gets only the load's section" {
  var trip = student("BE", 2400, 1750, 800, braked(2000, 700, 1000))
  trip.vehicle = Vehicle {
    ..trip.vehicle,
    passenger_seats: 4,
    tows_braked_kg: 2000,
    train_max_kg: 4200,
  }

  expect advised(trip) == """
    Verdict: overloaded

    To pass the load test, carry 650 kg in the vehicle and 1,100 kg on the trailer, leaving 50 kg behind.
    """
}

test "each section says so if nothing passes its test" {
  var trip = student("B", 4600, 3000, 400)
  trip.vehicle.passenger_seats = 16
  trip.trailer = Trailer { max_kg: 1300, empty_kg: 751, load_kg: 0, has_brakes: false }

  expect advised(trip) == """
    Verdict: not covered by the license, and overloaded

    Waiting, one new category and other circumstances can't pass the license test, even together.

    No load passes the load test: even empty, this trailer is too heavy for this vehicle.
    """
}

test "another trailer is listed even if there's no way" {
  expect advised(student("B", 3500, 2200, 0, braked(3501, 1200, 0))) == """
    Verdict: not covered by the license

    Unloading won't pass the license test. Any one of these will:
      - tow another trailer, with a permitted maximum of 750 kg
    """
}

test "a way may wait for an earlier age's period, and the trailer may have to stay behind" {
  book = Rulebook.parse("""
    \{"categories": \{
      "B1": \{"min_age": 16, "vehicle": ["vehicle_max <= 550"]},
      "B": \{"min_age": 18, "vehicle": ["vehicle_max <= 3500"], "trailers": [["trailer_max < 750"]],
        "implies": ["B1"]},
      "T": \{"min_age": 21, "vehicle": ["vehicle_max <= 40000"], "trailers": [[]]}},
    "older_rules": [\{"name": "the farm trial", "holders_of": "T", "issued_from": "2027-06-01",
      "issued_before": "2028-06-01", "min_age": 17, "grants": [\{"category": "T"}]}]}
    """)

  towed = Trailer { max_kg: 200, empty_kg: 80, load_kg: 50, has_brakes: false }
  vehicle = Vehicle {
    max_kg: 550,
    empty_kg: 400,
    load_kg: 100,
    passenger_seats: 1,
    tows_braked_kg: 300,
    tows_unbraked_kg: 200,
  }

  trip = trip_of([line("B1", "2025-05-02")], vehicle, towed, born: "2009-04-10")
  expect advised(trip, book) == """
    Verdict: not covered by the license

    Unloading won't pass the license test. Any one of these will:
      - wait until 2027-04-10, get B
      - wait until 2027-06-01, get T
      - leave the trailer behind
    """
}

fn overloaded(advice: Str) -> Text { "Verdict: overloaded\n\n{advice}" }

test "the luggage stays behind, and not a part of the horse" {
  expect advised(horse_trip(3550)) == overloaded(
    "To pass the load test, carry 250 kg in the vehicle and 550 kg on the trailer, leaving 70 kg behind."
  )
}

test "what isn't fixed comes off the trailer first, and then out of the vehicle" {
  with_hay = Trailer { ..braked(1800, 1000, 700), fixed_kg: 550 }
  expect advised(Trip { ..horse_trip(3700), trailer: with_hay }) == overloaded(
    "To pass the load test, carry 320 kg in the vehicle and 630 kg on the trailer, leaving 70 kg behind."
  )
  expect advised(Trip { ..horse_trip(3460), trailer: with_hay }) == overloaded(
    "To pass the load test, carry 160 kg in the vehicle and 550 kg on the trailer, leaving 310 kg behind."
  )
}

test "load may join the horse, and the license's section is as it would be without one" {
  var trip = horse_trip(4400)
  trip.driver.license = [line("B", "2019-09-02")]
  trip.vehicle = Vehicle { ..trip.vehicle, load_kg: 950, fixed_kg: 650 }
  expect advised(trip) == """
    Verdict: not covered by the license, and overloaded

    Unloading won't pass the license test. Any one of these will:
      - get B96
      - tow another trailer, with a permitted maximum of 1,100 kg

    To pass the load test, carry 650 kg in the vehicle and 800 kg on the trailer, leaving 50 kg behind.
    """
}

test "the figure for a vehicle alone includes its fixed load" {
  var trip = student("B", 2400, 1750, 700)
  trip.vehicle = Vehicle { ..trip.vehicle, fixed_kg: 400, passenger_seats: 4, tows_braked_kg: 2000 }
  expect advised(trip)
    == overloaded("To pass the load test, carry 650 kg in the vehicle, leaving 50 kg behind.")
}

test "if no load passes, the fixed load is blamed unless the empty trailer is too heavy" {
  fixed = "No load passes the load test: even with only the fixed load, the trip is overloaded."
  expect advised(horse_trip(each(3459, 2750))) == overloaded(fixed)
  expect advised(horse_trip(2749)) == overloaded(
    "No load passes the load test: even empty, this trailer is too heavy for this vehicle."
  )

  var alone = student("B", 2400, 1750, 700)
  alone.vehicle.fixed_kg = 651
  expect advised(alone) == overloaded(fixed)
}

test "a trailer without brakes is loaded to the unbraked limit" {
  var trip = horsebox_trip()
  trip.driver.license[0].category = "BE"
  trip.trailer = Trailer { max_kg: 1300, empty_kg: 700, load_kg: 600, has_brakes: false }
  expect advised(trip) == overloaded(
    "To pass the load test, carry 650 kg in the vehicle and 50 kg on the trailer, leaving 100 kg behind."
  )
}
