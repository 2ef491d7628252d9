// How to load a vehicle and its trailer so that they pass the load test. A license plays no part.
import ./trip { Kg, Trailer, Vehicle }

pub data Loading {
  vehicle_kg: Kg,
  trailer_kg: Kg?,  // This is none if there's no trailer.
  left_behind_kg: Int,
}

// Returns the loading that leaves the least behind, and then changes the vehicle's load the least.
// It's none if the trailer is too heavy even when both are empty.
pub fn best_loading(vehicle: Vehicle, trailer: Trailer?) -> Loading? {
  vehicle_room = vehicle.max_kg - vehicle.empty_kg
  towed = trailer else {
    vehicle_kg = min(vehicle.load_kg, vehicle_room)
    return Loading { vehicle_kg, trailer_kg: none, left_behind_kg: vehicle.load_kg - vehicle_kg }
  }

  tows_kg = if towed.has_brakes { vehicle.tows_braked_kg } else { vehicle.tows_unbraked_kg }
  trailer_room = min(towed.max_kg, tows_kg) - towed.empty_kg
  var room = vehicle_room + trailer_room
  if vehicle.train_max_kg is some(train_max_kg) {
    room = min(room, train_max_kg - vehicle.empty_kg - towed.empty_kg)
  }

  if trailer_room < 0 or room < 0 { return none }

  // The vehicle has to take what the trailer can't, and can't take more than there is.
  total = vehicle.load_kg + towed.load_kg
  carried = min(total, room)
  vehicle_kg = vehicle.load_kg.clamp(carried - trailer_room, min(vehicle_room, carried))
  Loading { vehicle_kg, trailer_kg: carried - vehicle_kg, left_behind_kg: total - carried }
}
