// The load test: what things actually weigh, against the limits on their plates. A license plays
// no part in it.
import ./trip { Kg, Trailer, Vehicle }

pub type LoadRule = vehicle_weight | trailer_weight | towed_weight | train_weight

pub data LoadCheck { rule: LoadRule, actual_kg: Int, limit_kg: Kg }

// A plate gives the most that is permitted, so the limit itself passes.
pub fn LoadCheck.is_met(self) -> Bool { @actual_kg <= @limit_kg }

// Returns none if the rule doesn't apply, because there's no trailer or no such limit on the plate.
pub fn LoadRule.check(self, vehicle: Vehicle, trailer: Trailer?) -> LoadCheck? {
  match self {
    :vehicle_weight => LoadCheck {
      rule: self,
      actual_kg: vehicle.actual_kg(),
      limit_kg: vehicle.max_kg,
    }
    :trailer_weight => {
      towed = try trailer
      LoadCheck { rule: self, actual_kg: towed.actual_kg(), limit_kg: towed.max_kg }
    }
    :towed_weight => {
      towed = try trailer
      limit_kg = vehicle.towing_limit_kg(towed)
      LoadCheck { rule: self, actual_kg: towed.actual_kg(), limit_kg }
    }
    :train_weight => {
      towed = try trailer
      actual_kg = vehicle.actual_kg() + towed.actual_kg()
      LoadCheck { rule: self, actual_kg, limit_kg: try vehicle.train_max_kg }
    }
  }
}

pub fn LoadRule.is_met(self, vehicle: Vehicle, trailer: Trailer?) -> Bool {
  // A pair names one rule, so it isn't enough that the four are right together.
  spec vehicle_kg = vehicle.empty_kg + vehicle.load_kg
  claim result == match (self, trailer) {
    (:vehicle_weight, _) => vehicle_kg <= vehicle.max_kg
    (_, none) => true
    (:trailer_weight, some(towed)) => towed.empty_kg + towed.load_kg <= towed.max_kg
    (:towed_weight, some(towed)) => towed.empty_kg + towed.load_kg
      <= if towed.has_brakes and vehicle.tows_braked_kg is some(most) {
        most
      } else {
        vehicle.tows_unbraked_kg
      }
    (:train_weight, some(towed)) =>
      vehicle.train_max_kg is not some(most) or vehicle_kg + towed.empty_kg + towed.load_kg <= most
  }

  check = @check(vehicle, trailer) else return true
  check.is_met()
}

pub fn load_checks(vehicle: Vehicle, trailer: Trailer?) -> List<LoadCheck> {
  LoadRule.all.filter_map(rule => rule.check(vehicle, trailer))
}

pub fn is_within_limits(vehicle: Vehicle, trailer: Trailer?) -> Bool {
  claim result == obeys_plates(vehicle, trailer)

  LoadRule.all.all(rule => rule.is_met(vehicle, trailer))
}

// The load test as a roadside officer would put it, from the weights alone.
pub spec fn obeys_plates(vehicle: Vehicle, trailer: Trailer?) -> Bool {
  vehicle_kg = vehicle.empty_kg + vehicle.load_kg
  if vehicle_kg > vehicle.max_kg { return false }
  towed = trailer else return true
  trailer_kg = towed.empty_kg + towed.load_kg
  if trailer_kg > towed.max_kg { return false }
  if towed.has_brakes and trailer_kg > (vehicle.tows_braked_kg else vehicle.tows_unbraked_kg) {
    return false
  }

  if not towed.has_brakes and trailer_kg > vehicle.tows_unbraked_kg { return false }
  train_max_kg = vehicle.train_max_kg else return true
  vehicle_kg + trailer_kg <= train_max_kg
}

// Unless a lower figure is written for a trailer with brakes, taking them off never helps.
pub proof fn brakes_do_no_harm(vehicle: Vehicle, towed: Trailer) {
  require vehicle.tows_braked_kg is not some(most) or most >= vehicle.tows_unbraked_kg

  claim if is_within_limits(vehicle, Trailer { ..towed, has_brakes: false }) {
    is_within_limits(vehicle, Trailer { ..towed, has_brakes: true })
  }
}
