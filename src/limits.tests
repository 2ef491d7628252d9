import ./samples { trailer, van }

fn meets(text: Str, vehicle: Vehicle, towed: Trailer? = none) -> Bool {
  limit = Limit.read(text) else panic("a test writes a valid limit")
  limit.is_met(Ratings.of(vehicle, towed))
}

// The answers for a van just under, at and just over 3,500 kg.
fn around_3500(text: Str) -> List<Bool> { [3499, 3500, 3501].map(kg => meets(text, van(kg))) }

test "a boundary is included or excluded as it's written" {
  expect around_3500("vehicle_max <= 3500") == [true, true, false]
  expect around_3500("vehicle_max < 3500") == [true, false, false]
  expect around_3500("vehicle_max >= 3500") == [false, true, true]
  expect around_3500("vehicle_max > 3500") == [false, false, true]
}

test "the combined maximum adds both plates" {
  expect meets("combined_max <= 3500", van(2500), trailer(1000))
  expect not meets("combined_max <= 3500", van(2500), trailer(1001))
  expect meets("combined_max <= 3500", van(3500))
}

test "a limit can compare two weights" {
  expect meets("trailer_max <= vehicle_empty", van(3500), trailer(2000))
  expect not meets("trailer_max <= vehicle_empty", van(3500), trailer(2001))
}

test "a limit can count seats" {
  expect meets("passenger_seats <= 2", van(3500))
  expect not meets("passenger_seats < 2", van(3500))
}

test "a malformed limit is refused" {
  text = each(
    "",
    "vehicle_max <=",
    "vehicle_max = 3500",
    "vehicle_max <= 3.5",
    "vehicle_max <= -1",
    "vehicle_max <= 1000000001",
    "vehicle_max <= 3500 kg",
    "trailer_load <= 750",
    "passenger_seats <= vehicle_max",
  )
  expect Limit.read(text) is none
}

test "a limit reads back from its text, unless it mixes seats and weights" (limit: Limit) {
  mixes_units = limit.bound is :measured(other) and other.is_weight != limit.measure.is_weight
  expect Limit.read("{limit}") == if mixes_units { none } else { limit }
}
