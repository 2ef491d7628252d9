import ./samples { line, trailer, trip_of, van }

const source = """
  \{
    "date": "2027-01-08",
    "driver": \{"born": "1970-03-15", "license": [\{"category": "B", "issued": "2020-06-01"}]},
    "vehicle": \{"max_kg": 3500, "empty_kg": 2000, "load_kg": 0, "passenger_seats": 2,
      "tows_braked_kg": 3500, "tows_unbraked_kg": 750},
    "trailer": \{"max_kg": 750, "empty_kg": 300, "load_kg": 0, "has_brakes": true}
  }
  """

// Returns the error for the trip above, once `part` has been replaced in it.
fn refusal(part: Str, replacement: Str) -> Text {
  _ = Trip.parse(source.replace(part, replacement)) catch e { return "{e}" }
  "accepted"
}

test "a trip is read from JSON" {
  expect Trip.parse(source) == trip_of([line("B")], van(3500), trailer(750))
}

test "a weight is a whole number of kilograms, in range" {
  expect refusal(`"max_kg": 750`, each(`"max_kg": -1`, `"max_kg": 750.5`, `"max_kg": 1000000001`))
    .contains("trailer.max_kg")
  expect refusal(`"max_kg": 750`, `"max_kg": 1000000000`) == "accepted"
}

test "nothing weighs more empty than its permitted maximum" {
  expect refusal("300", "750") == "accepted"
  expect refusal("300", each("751", "0")).contains("empty_kg must be from 1 to max_kg")
  expect refusal("2000", each("3501", "0")).contains("empty_kg must be from 1 to max_kg")
}

test "a fixed load is a whole number from 0 to its own load, and is 0 if left out" {
  (part, next) = each(("vehicle", `"passenger_seats"`), ("trailer", `"has_brakes"`))
  unloaded = `"load_kg": 0, ` + next
  loaded = `"load_kg": 9, ` + next
  expect refusal(unloaded, `"fixed_kg": ` + each("0", "9") + ", " + loaded) == "accepted"

  bad = each("10", "-1", "4.5", "1000000001", "null", "true", `"9"`)
  message = refusal(unloaded, `"fixed_kg": ` + bad + ", " + loaded)
  expect message.contains(part) and message.contains("fixed_kg")

  trip = Trip.parse(source.replace(unloaded, loaded))
  expect trip.vehicle.fixed_kg == 0 and trip.trailer?.fixed_kg == 0
}

test "a towing limit that is written has to be a weight" {
  expect refusal(`"tows_braked_kg": 3500`, `"tows_braked_kg": 0`) == "accepted"
  expect refusal(`"tows_braked_kg": 3500`, `"tows_braked_kg": ` + each("null", "-1", "1.5", `"9"`))
    .contains("vehicle.tows_braked_kg")
}

test "a missing load or a misspelled field is refused" {
  expect refusal(`"load_kg": 0, "has_brakes"`, `"has_brakes"`).contains("trailer.load_kg")
  expect refusal(`"trailer"`, `"trailor"`).contains("trailor")
}

test "birth, issue and the trip come in that order" {
  expect refusal("2020-06-01", each("1970-03-15", "2027-01-08")) == "accepted"
  expect refusal("2020-06-01", "1970-03-14").contains("issued before the driver was born")
  expect refusal("2020-06-01", "2027-01-09").contains("before a category was issued")
}
