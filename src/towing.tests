import ./samples { trailer, van }

fn broken_rules(vehicle: Vehicle, towed: Trailer?) -> List<LoadRule> {
  load_checks(vehicle, towed).filter(check => not check.is_met()).map(check => check.rule)
}

test "a vehicle may be loaded to its permitted maximum, and not a kilogram more" {
  expect broken_rules(Vehicle { ..van(3500), load_kg: 1500 }, none) == []
  expect broken_rules(Vehicle { ..van(3500), load_kg: 1501 }, none) == [:vehicle_weight]
}

test "a trailer may be loaded to its permitted maximum, and not a kilogram more" {
  expect broken_rules(van(3500), Trailer { ..trailer(1300), load_kg: 1000 }) == []
  expect broken_rules(van(3500), Trailer { ..trailer(1300), load_kg: 1001 }) == [:trailer_weight]
}

test "the towing limit is about what the trailer weighs, and not what it may weigh" {
  vehicle = Vehicle { ..van(3500), tows_braked_kg: 1200 }
  expect broken_rules(vehicle, Trailer { ..trailer(2000), load_kg: 900 }) == []
  expect broken_rules(vehicle, Trailer { ..trailer(2000), load_kg: 901 }) == [:towed_weight]
}

test "a trailer without brakes has its own towing limit" {
  unbraked = Trailer { ..trailer(2000), has_brakes: false }
  expect broken_rules(van(3500), Trailer { ..unbraked, load_kg: 450 }) == []
  expect broken_rules(van(3500), Trailer { ..unbraked, load_kg: 451 }) == [:towed_weight]
}

test "the train limit covers both loads" {
  vehicle = Vehicle { ..van(3500), load_kg: 1000, train_max_kg: 4000 }
  expect broken_rules(vehicle, Trailer { ..trailer(2000), load_kg: 700 }) == []
  expect broken_rules(vehicle, Trailer { ..trailer(2000), load_kg: 701 }) == [:train_weight]
}

test "a vehicle with no towing limits may not tow" {
  vehicle = Vehicle { max_kg: 1500, empty_kg: 1000, load_kg: 0, passenger_seats: 4 }
  expect broken_rules(vehicle, none) == []
  expect broken_rules(vehicle, trailer(750)) == [:towed_weight]
}

test "the listed checks agree with the load test" (vehicle: Vehicle, towed: Trailer?) {
  expect is_within_limits(vehicle, towed) == broken_rules(vehicle, towed).is_empty()
}
