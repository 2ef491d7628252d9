import json
import ./advice { advise }
import ./explanation { explain }
import ./lessons { lesson }
import ./samples { trailer, van }
import ./trip { Trip }
import ./worlds { world_with_fixed_loads }

fn broken_rules(vehicle: Vehicle, towed: Trailer?) -> List<LoadRule> {
  load_checks(vehicle, towed).filter(check => not check.is_met()).map(check => check.rule)
}

test "a vehicle may be loaded to its permitted maximum, and not a kilogram more" {
  expect broken_rules(Vehicle { ..van(3500), load_kg: 1500 }, none) == []
  expect broken_rules(Vehicle { ..van(3500), load_kg: 1501 }, none) == [:vehicle_weight]
}

test "a trailer may be loaded to its permitted maximum, and not a kilogram more" {
  expect broken_rules(van(3500), Trailer { ..trailer(1300), load_kg: 1000 }) == []
  expect broken_rules(van(3500), Trailer { ..trailer(1300), load_kg: 1001 }) == [:trailer_weight]
}

test "the towing limit is about what the trailer weighs, and not what it may weigh" {
  vehicle = Vehicle { ..van(3500), tows_braked_kg: 1200 }
  expect broken_rules(vehicle, Trailer { ..trailer(2000), load_kg: 900 }) == []
  expect broken_rules(vehicle, Trailer { ..trailer(2000), load_kg: 901 }) == [:towed_weight]
}

test "a trailer without brakes has its own towing limit" {
  unbraked = Trailer { ..trailer(2000), has_brakes: false }
  expect broken_rules(van(3500), Trailer { ..unbraked, load_kg: 450 }) == []
  expect broken_rules(van(3500), Trailer { ..unbraked, load_kg: 451 }) == [:towed_weight]
}

test "the train limit covers both loads" {
  vehicle = Vehicle { ..van(3500), load_kg: 1000, train_max_kg: 4000 }
  expect broken_rules(vehicle, Trailer { ..trailer(2000), load_kg: 700 }) == []
  expect broken_rules(vehicle, Trailer { ..trailer(2000), load_kg: 701 }) == [:train_weight]
}

test "a vehicle with no towing limits may not tow" {
  vehicle = Vehicle { max_kg: 1500, empty_kg: 1000, load_kg: 0, passenger_seats: 4 }
  expect broken_rules(vehicle, none) == []
  expect broken_rules(vehicle, trailer(750)) == [:towed_weight]
}

test "a braked limit that is written is taken as written, even if it's the lower" {
  expect broken_rules(Vehicle { ..van(3500), tows_braked_kg: each(0, 299) }, trailer(750))
    == [:towed_weight]
}

test "the listed checks agree with the load test" (vehicle: Vehicle, towed: Trailer?) {
  expect is_within_limits(vehicle, towed) == broken_rules(vehicle, towed).is_empty()
}

test "a trip with no braked limit, read or built, is answered as if it had the unbraked one" {
  set_time_limit(120s)
  var towing_braked = 0
  for seed in 0..1000 {
    (book, trip) = world_with_fixed_loads(seed)
    figure = trip.vehicle.tows_unbraked_kg
    written = Trip { ..trip, vehicle: Vehicle { ..trip.vehicle, tows_braked_kg: figure } }
    left_out = Trip { ..trip, vehicle: Vehicle { ..trip.vehicle, tows_braked_kg: none } }
    expect Trip.parse(json.encode(written).replace("\"tows_braked_kg\":{figure},", "")) == left_out

    expect (seed, explain(book, left_out)) == (seed, explain(book, written))
    expect (seed, lesson(book, left_out)) == (seed, lesson(book, written))
    expect (seed, advise(book, left_out)) == (seed, advise(book, written))
    towing_braked += Int(
      trip.trailer?.has_brakes == true and is_within_limits(written.vehicle, written.trailer)
    )
  }

  expect towing_braked > 30
}
