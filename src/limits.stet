// The limits that an instructor writes, such as "combined_max <= 3500".
import ./trip { Kg, Seats, Trailer, Vehicle }

// What a license can depend on in a vehicle and its trailer. It has no loads, so no limit can
// mistake one for a permitted maximum.
pub data Ratings {
  vehicle_max_kg: Kg,
  vehicle_empty_kg: Kg,
  passenger_seats: Seats,
  trailer_max_kg: Kg?,
}

pub fn Ratings.of(vehicle: Vehicle, trailer: Trailer?) -> Ratings {
  // `boundaries_are_exact` covers the amounts, in which no trailer is the same as 0 kg.
  claim (result.trailer_max_kg is none) == (trailer is none)

  Ratings {
    vehicle_max_kg: vehicle.max_kg,
    vehicle_empty_kg: vehicle.empty_kg,
    passenger_seats: vehicle.passenger_seats,
    trailer_max_kg: trailer?.max_kg,
  }
}

// The same vehicle, with another trailer or none.
pub fn Ratings.towing(self, trailer_max_kg: Kg?) -> Ratings { Ratings { ..self, trailer_max_kg } }

pub table Measure | is_weight: Bool | title: Str {
  vehicle_max     | true            | "the vehicle's permitted maximum"
  vehicle_empty   | true            | "the vehicle's empty weight"
  trailer_max     | true            | "the trailer's permitted maximum"
  combined_max    | true            | "the combined permitted maximum"
  passenger_seats | false           | "the number of passenger seats"
}

// A trailer that isn't there weighs nothing.
pub fn Ratings.amount(self, measure: Measure) -> Int {
  match measure {
    :vehicle_max => @vehicle_max_kg
    :vehicle_empty => @vehicle_empty_kg
    :trailer_max => @trailer_max_kg else 0
    :combined_max => @vehicle_max_kg + (@trailer_max_kg else 0)
    :passenger_seats => Int(@passenger_seats)
  }
}

pub table Comparison | symbol: Str | words: Str {
  at_most            | "<="        | "at most"
  under              | "<"         | "under"
  at_least           | ">="        | "at least"
  over               | ">"         | "over"
}

pub type Bound = fixed(Kg) | measured(Measure)

pub data Limit { measure: Measure, comparison: Comparison, bound: Bound }

pub fn Limit.bound_amount(self, ratings: Ratings) -> Int {
  match @bound {
    :fixed(amount) => amount
    :measured(measure) => ratings.amount(measure)
  }
}

pub fn Limit.is_met(self, ratings: Ratings) -> Bool {
  amount = ratings.amount(@measure)
  bound = @bound_amount(ratings)
  match @comparison {
    :at_most => amount <= bound
    :under => amount < bound
    :at_least => amount >= bound
    :over => amount > bound
  }
}

// Returns the greatest permitted maximum that this limit lets a trailer have, which may be below 0.
// It's none if a heavier trailer never breaks the limit.
pub fn Limit.trailer_ceiling(self, ratings: Ratings) -> Int? {
  claim every kg: Kg {
    if result is some(ceiling) { @is_met(ratings.towing(kg)) == (kg <= ceiling) }
  }

  claim every kg: Kg {
    every heavier: Kg {
      if result is none and kg <= heavier and @is_met(ratings.towing(kg)) {
        @is_met(ratings.towing(heavier))
      }
    }
  }

  alone = ratings.towing(none)
  slack = @bound_amount(alone) - alone.amount(@measure)
  bound_counts_trailer = @bound is :measured(other) and other.counts_trailer()
  match (@measure.counts_trailer(), @comparison, bound_counts_trailer) {
    (true, :at_most, false) => slack
    (true, :under, false) => slack - 1
    (false, :at_least, true) => -slack
    (false, :over, true) => -slack - 1
    else => none
  }
}

pub fn Limit.names_trailer(self) -> Bool {
  @measure.counts_trailer() or (@bound is :measured(other) and other.counts_trailer())
}

fn Measure.counts_trailer(self) -> Bool { self is :trailer_max | :combined_max }

// A limit changes its answer exactly at its boundary, which only "<=" and ">=" include.
pub proof fn boundaries_are_exact(limit: Limit, vehicle: Vehicle, trailer: Trailer?) {
  spec is_met = limit.is_met(Ratings.of(vehicle, trailer))
  spec excess = on_plates(limit.measure, vehicle, trailer) - match limit.bound {
    :fixed(amount) => amount
    :measured(other) => on_plates(other, vehicle, trailer)
  }

  claim if excess < 0 { is_met == (limit.comparison is :at_most | :under) }
  claim if excess == 0 { is_met == (limit.comparison is :at_most | :at_least) }
  claim if excess > 0 { is_met == (limit.comparison is :at_least | :over) }
}

spec fn on_plates(measure: Measure, vehicle: Vehicle, trailer: Trailer?) -> Int {
  match (measure, trailer) {
    (:vehicle_max, _) | (:combined_max, none) => vehicle.max_kg
    (:combined_max, some(towed)) => vehicle.max_kg + towed.max_kg
    (:trailer_max, some(towed)) => towed.max_kg
    (:trailer_max, none) => 0
    (:vehicle_empty, _) => vehicle.empty_kg
    (:passenger_seats, _) => Int(vehicle.passenger_seats)
  }
}

pub Limit is Shown {
  fn text(self) -> Text {
    bound = match @bound {
      :fixed(amount) => "{amount}"
      :measured(measure) => "{measure.name}"
    }

    "{@measure.name} {@comparison.symbol} {bound}"
  }
}

pub Limit is FromText {
  misfit = "must be a limit such as 'combined_max <= 3500' or 'trailer_max <= vehicle_empty'"

  fn read(text: Str) -> Limit? {
    [left, symbol, right] = text.words().list() else return none
    measure = try Measure.from_name(left)
    comparison = try Comparison.all.first_where(known => known.symbol == symbol)
    Limit { measure, comparison, bound: try read_bound(right, measure) }
  }
}

// Seats can't be compared with kilograms.
fn read_bound(word: Str, measure: Measure) -> Bound? {
  if Measure.from_name(word) is some(other) {
    return if other.is_weight == measure.is_weight { :measured(other) } else { none }
  }

  :fixed(try Kg.of(try word.parse_digits(10)))
}
