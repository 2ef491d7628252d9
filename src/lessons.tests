import ./facts { facts_of }
import ./samples {
  car_rules, classroom, classroom_where_b_tows, horse_trip, horsebox, horsebox_trip, line, trailer,
  trip_by, trip_of, van,
}
import ./trip { Trailer, Vehicle, max_weight }

fn taught(trip: Trip) -> Text { lesson(classroom(), trip).join("\n") }

test "a pair shows its fact, both verdicts and the limit" {
  expect taught(trip_of([line("B")], van(3500), trailer(800))) == """
    1. Change only the trailer's permitted maximum (now 800 kg):
           750 kg  allowed
           751 kg  not covered by the license
       For B, unless the combined permitted maximum is at most 3,500 kg, the trailer's permitted maximum must be at most 750 kg.

    2. Change only the vehicle's permitted maximum (now 3,500 kg):
         2,700 kg  allowed
         2,701 kg  not covered by the license
       For B, unless the trailer's permitted maximum is at most 750 kg, the combined permitted maximum must be at most 3,500 kg.

    3. Change only the day that B was issued (now 2020-06-01):
       1996-12-31  allowed
       1997-01-01  not covered by the license
       For BE-old (kept with B under the rule for car licenses before 1997), B must have been issued before 1997-01-01.
    """
}

test "a choice is shown as yes and no" {
  towed = Trailer { ..trailer(1300), load_kg: 500, has_brakes: false }
  expect taught(trip_of([line("BE")], van(3500), towed)).ends_with("""
    3. Change only whether the trailer has brakes (now no):
              yes  allowed
               no  overloaded
       On any license, the loaded trailer must be within the vehicle's towing limit.
    """)
}

test "a trip with no pair says so" { expect taught(trip_of([], van(3500))) == no_license_pair }

const no_license_pair = "There is no teaching pair for the license test: no one change to a permitted maximum, the vehicle's empty weight, the seats, the day of the trip, an issue date or a circumstance passes it."
const no_load_pair = "There is no teaching pair for the load test: no one change to a load, a towing limit or the brakes passes it."

fn towing_on_b(vehicle: Vehicle, towed: Trailer) -> Trip {
  trip_of([line("B", "2005-01-01")], vehicle, towed, born: "1985-03-01")
}

test "a trip with no pair is told only about the facts that its failed test varies" {
  vehicle = Vehicle {
    max_kg: 2400,
    empty_kg: 2300,
    load_kg: 150,
    passenger_seats: 2,
    tows_unbraked_kg: 750,
    train_max_kg: 2600,
  }

  towed = Trailer { max_kg: 750, empty_kg: 400, load_kg: 0, has_brakes: false }

  // The empty weight does decide this trip, but it's varied only for the license test.
  lighter = Vehicle { ..vehicle, empty_kg: 2050 }
  expect decide(car_rules(), towing_on_b(lighter, towed)).verdict == :allowed
  expect lesson(car_rules(), towing_on_b(vehicle, towed)) == [no_load_pair]
}

test "a trip with no pair that fails both tests gets a line for each, the license's first" {
  vehicle = Vehicle {
    max_kg: 3500,
    empty_kg: 3400,
    load_kg: 150,
    passenger_seats: 2,
    tows_braked_kg: 2000,
    train_max_kg: 4000,
  }

  towed = Trailer { max_kg: 1500, empty_kg: 1200, load_kg: 0, has_brakes: true }
  expect lesson(car_rules(), towing_on_b(vehicle, towed)) == [no_license_pair, no_load_pair]
}

test "a failed load test with no pair gets its line after the license test's pairs" {
  var trip = horsebox_trip()
  trip.vehicle.load_kg = 700
  trip.trailer = Trailer { max_kg: 1300, empty_kg: 700, load_kg: 700, has_brakes: true }
  expect taught(trip) == """
    1. Change only the vehicle's permitted maximum (now 2,400 kg):
         2,200 kg  overloaded
         2,201 kg  not covered by the license, and overloaded
       For B, unless the trailer's permitted maximum is at most 750 kg, the combined permitted maximum must be at most 3,500 kg.

    2. Change only the trailer's permitted maximum (now 1,300 kg):
         1,100 kg  overloaded
         1,101 kg  not covered by the license, and overloaded
       For B, unless the trailer's permitted maximum is at most 750 kg, the combined permitted maximum must be at most 3,500 kg.

    There is no teaching pair for the load test: no one change to a load, a towing limit or the brakes passes it.
    """
}

test "each fact is shown with its own name and its own value" {
  vehicle = Vehicle { ..van(3400), load_kg: 120, train_max_kg: 5000 }
  towed = Trailer { ..trailer(1300), load_kg: 450 }
  var trip = trip_of([line("B", "1990-01-01"), line("C")], vehicle, towed)
  trip.circumstances.add("glasses")
  facts = facts_of(classroom(), trip).map(fact => "{title(fact, trip)}: {shown(fact, trip)}")
  expect facts.join("\n") == """
    the vehicle's permitted maximum: 3,400 kg
    the vehicle's empty weight: 2,000 kg
    the number of passenger seats: 2
    the vehicle's load: 120 kg
    the day of the trip: 2027-01-08
    the trailer's permitted maximum: 1,300 kg
    the trailer's load: 450 kg
    whether the trailer has brakes: yes
    the towing limit for a trailer with brakes: 3,500 kg
    the towing limit for a trailer without brakes: 750 kg
    the vehicle's train limit: 5,000 kg
    the day that B was issued: 1990-01-01
    the day that C was issued: 2020-06-01
    whether the trip has "glasses": yes
    whether the trip has "automatic gearbox": no
    whether the trip has "unpaid trip": no
    """
}

test "a pair about a load names the load that it changes, and the limit that it breaks" {
  towed = Trailer { ..trailer(1300), load_kg: 1001 }
  expect taught(trip_of([line("BE")], van(3500), towed)) == """
    1. Change only the trailer's load (now 1,001 kg):
         1,000 kg  allowed
         1,001 kg  overloaded
       On any license, the loaded trailer must be within its permitted maximum.
    """

  vehicle = Vehicle { ..van(3500), load_kg: 1501 }
  expect taught(trip_of([], vehicle)) == """
    1. Change only the vehicle's load (now 1,501 kg):
         1,500 kg  not covered by the license
         1,501 kg  not covered by the license, and overloaded
       On any license, the loaded vehicle must be within its permitted maximum.

    {no_license_pair}
    """
}

test "a pair at an excluded boundary says that it's excluded" {
  expect taught(trip_of([line("D1")], Vehicle { ..van(3500), passenger_seats: 30 })) == """
    1. Change only the number of passenger seats (now 30):
               16  allowed
               17  not covered by the license
       For D1, the number of passenger seats must be under 17.
    """
}

test "a limit in one of a category's trailer options isn't taught as the whole rule" {
  // B covers 4,250 kg here, so it's false that B's combinations must be at most 3,500 kg.
  expect decide(classroom(), trip_of([line("B")], van(3500), trailer(750))).verdict == :allowed
  expect lesson(classroom(), trip_of([line("B")], van(2400), trailer(1300)))[3]
    == "   For B, unless the trailer's permitted maximum is at most 750 kg, "
      + "the combined permitted maximum must be at most 3,500 kg."
}

test "a limit that holds only when towing isn't taught as if it always held" {
  book = classroom_where_b_tows(`[["vehicle_max <= 2500", "trailer_max <= 1500"]]`)
  expect decide(book, trip_of([line("B")], van(3500))).verdict == :allowed
  expect lesson(book, horsebox_trip()).join("\n") == """
    1. Change only the vehicle's permitted maximum (now 2,400 kg):
         2,500 kg  allowed
         2,501 kg  not covered by the license
       For B, the vehicle's permitted maximum must be at most 2,500 kg when towing.

    2. Change only the trailer's permitted maximum (now 1,300 kg):
         1,500 kg  allowed
         1,501 kg  not covered by the license
       For B, the trailer's permitted maximum must be at most 1,500 kg.

    3. Change only the vehicle's load (now 200 kg):
           650 kg  allowed
           651 kg  overloaded
       On any license, the loaded vehicle must be within its permitted maximum.

    4. Change only the trailer's load (now 0 kg):
           600 kg  allowed
           601 kg  overloaded
       On any license, the loaded trailer must be within its permitted maximum.

    5. Change only the towing limit for a trailer with brakes (now 2,000 kg):
           700 kg  allowed
           699 kg  overloaded
       On any license, the loaded trailer must be within the vehicle's towing limit.

    6. Change only the number of passenger seats (now 4):
                8  allowed
                9  not covered by the license
       For B, the number of passenger seats must be at most 8.
    """
}

test "with no braked limit written, brakes don't make a trailer too heavy" {
  trip = Trip.parse(horsebox.replace(`"B"`, `"BE"`).replace(`"tows_braked_kg": 2000,`, ""))
  expect decide(classroom(), trip).verdict == :allowed
  expect taught(trip) == """
    1. Change only the trailer's load (now 0 kg):
            50 kg  allowed
            51 kg  overloaded
       On any license, the loaded trailer must be within the vehicle's towing limit.

    2. Change only the towing limit for a trailer with brakes (now 750 kg):
           700 kg  allowed
           699 kg  overloaded
       On any license, the loaded trailer must be within the vehicle's towing limit.

    3. Change only the vehicle's load (now 200 kg):
           650 kg  allowed
           651 kg  overloaded
       On any license, the loaded vehicle must be within its permitted maximum.

    4. Change only the vehicle's permitted maximum (now 2,400 kg):
         3,500 kg  allowed
         3,501 kg  not covered by the license
       For BE, the vehicle's permitted maximum must be at most 3,500 kg.

    5. Change only the trailer's permitted maximum (now 1,300 kg):
         3,500 kg  allowed
         3,501 kg  not covered by the license
       For BE, the trailer's permitted maximum must be at most 3,500 kg.

    6. Change only the number of passenger seats (now 4):
                8  allowed
                9  not covered by the license
       For BE, the number of passenger seats must be at most 8.
    """
}

test "leaving out the train limit isn't a change to a towing limit" {
  vehicle = Vehicle { ..van(max_weight), empty_kg: max_weight, train_max_kg: max_weight }
  trip = trip_of([], vehicle, trailer(750))
  unlimited = Trip { ..trip, vehicle: Vehicle { ..vehicle, train_max_kg: none } }
  expect not decide(classroom(), unlimited).verdict.is_overloaded
  expect lesson(classroom(), trip) == [no_license_pair, no_load_pair]
}

test "a pair may take a load down to its fixed part, and no further" {
  var trip = horse_trip(3550)
  trip.vehicle.fixed_kg = 250
  expect taught(trip) == """
    1. Change only the vehicle's load (now 320 kg):
           250 kg  allowed
           251 kg  overloaded
       On any license, the two together must be within the vehicle's train limit.

    2. Change only the vehicle's train limit (now 3,550 kg):
         3,620 kg  allowed
         3,619 kg  overloaded
       On any license, the two together must be within the vehicle's train limit.
    """

  trip.vehicle.fixed_kg = 251
  expect teaching_pairs(classroom(), trip).map(pair => pair.fact) == [:train_max]
}

test "there is no pair if only taking off fixed load would pass" {
  vehicle = Vehicle { ..van(3500), load_kg: 1600, fixed_kg: 1501 }
  expect taught(trip_of([line("B")], vehicle)) == no_load_pair
}

test "a driver who is too young for the category held is shown an implied one, and the birthday" {
  lorry = Vehicle { ..van(12_000), empty_kg: 5200, load_kg: 200, tows_braked_kg: 2000 }
  expect taught(trip_of([line("C", "2026-06-01")], lorry, born: "2008-02-29")) == """
    1. Change only the vehicle's permitted maximum (now 12,000 kg):
         7,500 kg  allowed
         7,501 kg  not covered by the license
       For C1 (implied by C), the vehicle's permitted maximum must be at most 7,500 kg.

    2. Change only the day of the trip (now 2027-01-08):
       2029-03-01  allowed
       2029-02-28  not covered by the license
       For C, the driver must be at least 21.
    """
}

test "a trip that fails both tests gets pairs for each, though none has an allowed side" {
  var trip = horsebox_trip()
  trip.driver.license = [line("BE", "2019-09-02", ["78"])]
  trip.trailer = Trailer {
    max_kg: 1300,
    empty_kg: 700,
    load_kg: 60,
    fixed_kg: 60,
    has_brakes: false,
  }

  expect taught(trip) == """
    1. Change only the towing limit for a trailer without brakes (now 750 kg):
           760 kg  not covered by the license
           759 kg  not covered by the license, and overloaded
       On any license, the loaded trailer must be within the vehicle's towing limit.

    2. Change only whether the trailer has brakes (now no):
              yes  not covered by the license
               no  not covered by the license, and overloaded
       On any license, the loaded trailer must be within the vehicle's towing limit.

    3. Change only whether the trip has "automatic gearbox" (now no):
              yes  overloaded
               no  not covered by the license, and overloaded
       For BE, by code 78 (automatics only), the trip must have "automatic gearbox".
    """
}
