// How to load a vehicle and its trailer so that they pass the load test. A license plays no part.
import ./towing { is_within_limits, obeys_plates }
import ./trip { Kg, Trailer, Vehicle }

// Each figure is a whole load, with its fixed part.
pub data Loading {
  vehicle_kg: Kg,
  trailer_kg: Kg?,  // This is none if there's no trailer.
  left_behind_kg: Int,
}

// Returns the loading that leaves the least behind, and then changes the vehicle's load the least.
// Fixed load stays where it is, so it's none if that alone is too heavy.
pub fn best_loading(vehicle: Vehicle, trailer: Trailer?) -> Loading? {
  claim if result is some(best) { is_best_loading(vehicle, trailer, best) }
  claim if result is none { cannot_carry_fixed_load(vehicle, trailer) }

  vehicle_room = vehicle.max_kg - vehicle.empty_kg
  if vehicle_room < vehicle.fixed_kg { return none }

  towed = trailer else {
    vehicle_kg = min(vehicle.load_kg, vehicle_room)
    return Loading { vehicle_kg, trailer_kg: none, left_behind_kg: vehicle.load_kg - vehicle_kg }
  }

  trailer_room = min(towed.max_kg, vehicle.towing_limit_kg(towed)) - towed.empty_kg
  var room = vehicle_room + trailer_room
  if vehicle.train_max_kg is some(train_max_kg) {
    room = min(room, train_max_kg - vehicle.empty_kg - towed.empty_kg)
  }

  if trailer_room < towed.fixed_kg or room < vehicle.fixed_kg + towed.fixed_kg { return none }

  // The vehicle has to take what the trailer can't, and must leave the trailer its fixed load.
  total = vehicle.load_kg + towed.load_kg
  carried = min(total, room)
  most = min(vehicle_room, carried - towed.fixed_kg)
  vehicle_kg = vehicle.load_kg.clamp(carried - trailer_room, most)
  Loading { vehicle_kg, trailer_kg: carried - vehicle_kg, left_behind_kg: total - carried }
}

// Says whether they would pass with no load at all, not even the fixed one.
pub fn passes_empty(vehicle: Vehicle, trailer: Trailer?) -> Bool {
  claim result == not is_overloaded_even_empty(vehicle, trailer)

  is_within_limits(Vehicle { ..vehicle, load_kg: 0, fixed_kg: 0 }, trailer.map(towed => Trailer {
    ..towed,
    load_kg: 0,
    fixed_kg: 0,
  }))
}

// It accounts for all of the load, keeps what's fixed in place, and passes. Any other that does
// leaves more behind, or as much with the vehicle's load no nearer to what it was.
pub spec fn is_best_loading(vehicle: Vehicle, trailer: Trailer?, best: Loading) -> Bool {
  total = vehicle.load_kg + (trailer?.load_kg else 0)
  (best.trailer_kg is none) == (trailer is none)
    and best.left_behind_kg >= 0
    and best.vehicle_kg + (best.trailer_kg else 0) + best.left_behind_kg == total
    and keeps_fixed(vehicle, trailer, best.vehicle_kg, best.trailer_kg else 0)
    and passes_with(vehicle, trailer, best.vehicle_kg, best.trailer_kg else 0)
    and every front: Kg {
      every back: Kg {
        left = total - front - back
        if left >= 0
            and keeps_fixed(vehicle, trailer, front, back)
            and passes_with(vehicle, trailer, front, back) {
          left > best.left_behind_kg
            or (left == best.left_behind_kg
              and (front - vehicle.load_kg).abs() >= (best.vehicle_kg - vehicle.load_kg).abs())
        }
      }
    }
}

// No loads pass, whether or not they have the fixed parts in them. Only a trailer can cause that.
pub spec fn is_overloaded_even_empty(vehicle: Vehicle, trailer: Trailer?) -> Bool {
  trailer is not none and every front: Kg {
    every back: Kg { not passes_with(vehicle, trailer, front, back) }
  }
}

// No loads pass that keep the fixed parts in place. Lighter ones may.
pub spec fn cannot_carry_fixed_load(vehicle: Vehicle, trailer: Trailer?) -> Bool {
  every front: Kg {
    every back: Kg {
      not (keeps_fixed(vehicle, trailer, front, back)
        and passes_with(vehicle, trailer, front, back))
    }
  }
}

spec fn keeps_fixed(vehicle: Vehicle, trailer: Trailer?, front: Kg, back: Kg) -> Bool {
  front >= vehicle.fixed_kg and back >= (trailer?.fixed_kg else 0)
}

// This goes by the weights alone.
spec fn passes_with(vehicle: Vehicle, trailer: Trailer?, front: Kg, back: Kg) -> Bool {
  loaded = Vehicle { ..vehicle, load_kg: front, fixed_kg: 0 }
  towed = trailer else return back == 0 and obeys_plates(loaded, none)
  obeys_plates(loaded, Trailer { ..towed, load_kg: back, fixed_kg: 0 })
}
