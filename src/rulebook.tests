import ./explanation { explain }
import ./lessons { lesson }
import ./samples { classroom, classroom_rules, line, trailer, trip_of, van }
import ./trip { Trailer, Vehicle }

fn categories(vehicle: Vehicle, towed: Trailer? = none) -> Text {
  classroom().categories_for(Ratings.of(vehicle, towed)).join(" ")
}

// Returns the error for the classroom's rules, once `part` has been replaced in them.
fn refusal(part: Str, replacement: Str) -> Text {
  _ = Rulebook.parse(classroom_rules.replace(part, replacement)) catch e {
    return match e {
      json.Error(error) => "{error.path}: {error.reason}"
      UnknownName(unknown) => "{unknown}"
      EmptyCode(code) => "{code}"
    }
  }

  "accepted"
}

test "a vehicle alone needs only the vehicle limits" {
  expect categories(van(3500)) == "B B96 BE BE-old"
  expect categories(van(3501)) == "C1 C1E C CE"
  expect categories(van(7501)) == "C CE"
  expect categories(Vehicle { ..van(3500), passenger_seats: 16 }) == "D1"
  expect categories(Vehicle { ..van(3500), passenger_seats: 17 }) == ""
}

test "a trailer has to meet all the limits of one option" {
  expect categories(van(3500), trailer(750)) == "B B96 BE BE-old"
  expect categories(van(3500), trailer(751)) == "BE BE-old"
  expect categories(van(2500), trailer(1000)) == "B B96 BE BE-old"
  expect categories(van(2500), trailer(1001)) == "B96 BE BE-old"
  expect categories(van(3500), trailer(3501)) == "BE-old"
  expect categories(van(7500), trailer(2000)) == "C1E CE"
  expect categories(van(7500), trailer(2001)) == "CE"
}

test "a category with no trailer options covers no trailer" {
  category = Category { min_age: 16, vehicle: [] }
  expect category.fits(Ratings.of(van(3500), none))
  expect not category.fits(Ratings.of(van(3500), trailer(300)))
}

test "implied categories are followed to the end, each once" {
  expect classroom().with_implied("B") == ["B"]
  expect classroom().with_implied("CE") == ["CE", "C", "C1E", "C1", "BE", "B96", "B"]
}

test "categories may imply each other" {
  book = Rulebook.parse(classroom_rules.replace(`"implies": ["B"]`, `"implies": ["B96", "BE"]`))
  expect book.with_implied("B96") == ["B96", "BE"]
}

test "every name in the rules has to be defined" {
  expect refusal(`["B96"]`, `["X"]`) == "the rules define no category X"
  expect refusal(`"holders_of": "BE"`, `"holders_of": "X"`) == "the rules define no category X"
  expect refusal(`"category": "D1"`, `"category": "X"`) == "the rules define no category X"
  expect refusal(`["107"]`, `["X"]`) == "the rules define no restriction code X"
}

test "a code needs a limit or a need, in rules that are built as well as read" {
  expect refusal(`["combined_max <= 8250"]`, "[]")
    == "restriction code 107 has no limit and no need"
  expect refusal(`"limits"`, `"needs": [], "limits"`) == "accepted"

  var definitions = Definitions { categories: Map() }
  definitions.codes["61"] = Code { meaning: "daylight only" }
  expect Rulebook.new(definitions) fails EmptyCode { name: "61" }
}

test "a slip in the rules is refused, with its place" {
  expect refusal(`"C1": `, `"B": `) == "categories.B: appears twice"
  expect refusal(`"limits"`, `"limit"`).starts_with("codes.107")
  expect refusal("<= 4250", "=< 4250").contains("categories.B96.trailers[0][0]")
}

test "an older rule's period can't be empty" {
  end = `"issued_before": "1997-01-01"`
  expect refusal(end, `"issued_from": "1996-12-31", ` + end) == "accepted"
  expect refusal(end, `"issued_from": "1997-01-01", ` + end).contains("must be earlier")
}

test "a category is open unless the rules close it" {
  book = classroom()
  expect book.categories.keys().filter(name => book.categories[name].closed) == ["BE-old"]
  expect refusal(`"closed": true`, `"closed": "yes"`).starts_with("categories.BE-old.closed")
}

test "a code isn't medical unless the rules say so" {
  book = classroom()
  expect book.codes.keys().filter(name => book.is_medical(name)) == ["01"]
  expect refusal(`"medical": true`, `"medical": false`) == "accepted"
  expect refusal(`"medical": true`, `"medical": ` + each(`"yes"`, "1", "null"))
    .starts_with("codes.01.medical")
}

test "closing a category changes no explanation and no pair" {
  reopened = Rulebook.parse(classroom_rules.replace(`"closed": true`, `"closed": false`))
  held = each(line("BE-old"), line("B", "1990-01-01"), line("B"))
  trip = trip_of([held], van(3500), trailer(4000))
  expect explain(classroom(), trip) == explain(reopened, trip)
  expect lesson(classroom(), trip) == lesson(reopened, trip)
}
