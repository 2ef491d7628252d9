import ./model { is_overloaded, loaded }
import ./samples { trailer, van }
import ./trip { Trip, max_weight }
import ./worlds { world, world_with_fixed_loads }

fn carry(vehicle_kg: Kg, trailer_kg: Kg?, left_behind_kg: Int) -> Loading {
  Loading { vehicle_kg, trailer_kg, left_behind_kg }
}

test "a vehicle alone is filled to its plate, whatever its train limit" {
  vehicle = Vehicle { ..van(3500), load_kg: 1501, train_max_kg: 1 }
  expect best_loading(vehicle, none) == carry(1500, none, 1)
}

test "load moves either way before any is left behind, and no further than it must" {
  expect best_loading(Vehicle { ..van(3500), load_kg: 1600 }, trailer(1300)) == carry(1500, 100, 0)
  expect best_loading(van(3500), Trailer { ..trailer(1300), load_kg: 1100 }) == carry(100, 1000, 0)
}

test "what the train limit leaves behind comes off the trailer first" {
  vehicle = Vehicle { ..van(3500), load_kg: 500, train_max_kg: 2900 }
  towed = Trailer { ..trailer(1300), load_kg: 400 }
  expect best_loading(vehicle, towed) == carry(500, 100, 300)
  expect best_loading(Vehicle { ..vehicle, train_max_kg: 2300 }, towed) == carry(0, 0, 900)
  expect best_loading(Vehicle { ..vehicle, train_max_kg: 2299 }, towed) is none
}

test "no load passes if the empty trailer is over the towing limit for its brakes" {
  unbraked = Trailer { max_kg: 1300, empty_kg: 750, load_kg: 10, has_brakes: false }
  expect best_loading(van(3500), unbraked) == carry(10, 0, 0)
  expect best_loading(van(3500), Trailer { ..unbraked, empty_kg: 751 }) is none
}

test "more may be left behind than any one weight can be" {
  vehicle = Vehicle { ..van(2000), load_kg: max_weight }
  expect best_loading(vehicle, Trailer { ..trailer(300), load_kg: max_weight })
    == carry(0, 0, 2 * max_weight)
}

test "fixed load may fill each limit, and a kilogram more can't be carried" {
  vehicle = Vehicle { ..van(3500), load_kg: 1600, fixed_kg: 1500 }
  towed = Trailer { ..trailer(1300), load_kg: 1100, fixed_kg: 1000 }
  expect best_loading(vehicle, none) == carry(1500, none, 100)
  expect best_loading(Vehicle { ..vehicle, fixed_kg: 1501 }, none) is none
  expect best_loading(Vehicle { ..vehicle, train_max_kg: 4800 }, towed) == carry(1500, 1000, 200)
  expect best_loading(Vehicle { ..vehicle, train_max_kg: 4799 }, towed) is none

  // There's room for it in the other, but it can't move there.
  expect best_loading(Vehicle { ..vehicle, fixed_kg: 1501 }, trailer(1300)) is none
  expect best_loading(van(3500), Trailer { ..towed, fixed_kg: 1001 }) is none
}

// Tries every way to share out the load that isn't fixed.
fn model_loading(trip: Trip) -> Loading? {
  total = trip.vehicle.load_kg + (trip.trailer?.load_kg else 0)
  var passing = List<Loading>()
  for front in trip.vehicle.fixed_kg..=total {
    for back in (trip.trailer?.fixed_kg else 0)..=if trip.trailer is none {
      0
    } else {
      total - front
    } {
      loading = carry(front, trip.trailer.map(_ => Kg(back)), total - front - back)
      if not is_overloaded(loaded(trip, loading)) { passing.push(loading) }
    }
  }

  passing.min_by(each => (each.left_behind_kg, (each.vehicle_kg - trip.vehicle.load_kg).abs()))
}

test "the loading is the best of all that pass" {
  var impossible = 0, only_moved = 0, left_behind = 0
  for seed in 0..5000 {
    (_, trip) = world(seed)
    best = best_loading(trip.vehicle, trip.trailer)
    expect (seed, best) == (seed, model_loading(trip))
    impossible += Int(best is none)
    only_moved += Int(is_overloaded(trip) and best?.left_behind_kg == 0)
    left_behind += Int((best?.left_behind_kg else 0) > 0)
  }

  expect impossible > 100 and only_moved > 100 and left_behind > 100
}

test "the loading is the best of all that pass and keep the fixed load in place" {
  var ruled_out = 0, changed = 0
  for seed in 0..5000 {
    (_, trip) = world_with_fixed_loads(seed)
    best = best_loading(trip.vehicle, trip.trailer)
    expect (seed, best) == (seed, model_loading(trip))

    if_loose = model_loading(world(seed).1)
    expect (seed, passes_empty(trip.vehicle, trip.trailer)) == (seed, if_loose is not none)
    ruled_out += Int(best is none and if_loose is not none)
    changed += Int(best is not none and best != if_loose)
  }

  expect ruled_out > 100 and changed > 10
}
