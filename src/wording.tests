// A student learns the boundary from these words, so each is set beside what the library decides.
import ./entitlement { Condition }
import ./limits { Comparison, Ratings }
import ./samples { classroom, day, line, van }

fn read_limit(text: Str) -> Limit { Limit.read(text) else panic("a test writes a valid limit") }

fn worded(text: Str) -> Text { limit(read_limit(text)) }

// What an English reader takes the words to allow, just under, at and just over a boundary.
fn understood(words: Str) -> List<Bool> {
  match words {
    "under" => [true, false, false]
    "at most" => [true, true, false]
    "at least" => [false, true, true]
    "over" => [false, false, true]
    else => panic("say here what '{words}' allows")
  }
}

test "a limit's words allow just the weights that the limit does" {
  text = "vehicle_max {each(Comparison.all).symbol} 3500"
  words =
    worded(text).trim_prefix("the vehicle's permitted maximum must be ").trim_suffix(" 3,500 kg")
  expect understood(words)
    == [3499, 3500, 3501].map(kg => read_limit(text).is_met(Ratings.of(van(kg), none)))
}

test worded {
  "vehicle_max <= 3500"         => "the vehicle's permitted maximum must be at most 3,500 kg"
  "vehicle_empty < 2000"        => "the vehicle's empty weight must be under 2,000 kg"
  "trailer_max >= 750"          => "the trailer's permitted maximum must be at least 750 kg"
  "combined_max > 4250"         => "the combined permitted maximum must be over 4,250 kg"
  "passenger_seats < 17"        => "the number of passenger seats must be under 17"
  "trailer_max < vehicle_empty" => "the trailer's permitted maximum must be under the vehicle's empty weight"
}

fn two_lines() -> Driver {
  Driver { born: day("1970-03-15"), license: [line("B"), line("BE")] }
}

fn demand(take condition: Condition) -> Text {
  requirement(classroom(), two_lines(), Requirement { condition })
}

test "an older rule's period includes its first day and not its end, and names its own line" {
  expect demand(:issued_from(1, day("1997-01-01")))
    == "BE must have been issued on or after 1997-01-01"
  expect demand(:issued_before(1, day("2013-01-19")))
    == "BE must have been issued before 2013-01-19"
}

test "a minimum age includes the birthday" {
  expect demand(:min_age(21)) == "the driver must be at least 21"
}

test "a right names the line and the older rule that it comes from" {
  expect right(classroom(), two_lines(), Right { category: "BE", line: 1 }) == "BE"
  expect right(classroom(), two_lines(), Right { category: "B", line: 1 }) == "B (implied by BE)"
  expect right(classroom(), two_lines(), Right { category: "BE-old", line: 1, older_rule: 1 })
    == "BE-old (kept with BE under the rule for trailer licenses before 2013)"
}
