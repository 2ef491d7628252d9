// A student learns the boundary from these words, so each is set beside what the library decides.
import ./explanation { explain }
import ./lessons { lesson }
import ./limits { Comparison, Ratings }
import ./rulebook { Category }
import ./samples { classroom, day, line, van }
import ./worlds { world }

fn read_limit(text: Str) -> Limit { Limit.read(text) else panic("a test writes a valid limit") }

fn worded(text: Str) -> Text { limit(read_limit(text)) }

// What an English reader takes the words to allow, just under, at and just over a boundary.
fn understood(words: Str) -> List<Bool> {
  match words {
    "under" => [true, false, false]
    "at most" => [true, true, false]
    "at least" => [false, true, true]
    "over" => [false, false, true]
    else => panic("say here what '{words}' allows")
  }
}

test "a limit's words allow just the weights that the limit does" {
  text = "vehicle_max {each(Comparison.all).symbol} 3500"
  words =
    worded(text).trim_prefix("the vehicle's permitted maximum must be ").trim_suffix(" 3,500 kg")
  expect understood(words)
    == [3499, 3500, 3501].map(kg => read_limit(text).is_met(Ratings.of(van(kg), none)))
}

test worded {
  "vehicle_max <= 3500"         => "the vehicle's permitted maximum must be at most 3,500 kg"
  "vehicle_empty < 2000"        => "the vehicle's empty weight must be under 2,000 kg"
  "trailer_max >= 750"          => "the trailer's permitted maximum must be at least 750 kg"
  "combined_max > 4250"         => "the combined permitted maximum must be over 4,250 kg"
  "passenger_seats < 17"        => "the number of passenger seats must be under 17"
  "trailer_max < vehicle_empty" => "the trailer's permitted maximum must be under the vehicle's empty weight"
}

fn two_lines() -> Driver {
  Driver { born: day("1970-03-15"), license: [line("B"), line("BE")] }
}

fn demand(take condition: Condition) -> Text {
  requirement(classroom(), two_lines(), Requirement { condition })
}

test "an older rule's period includes its first day and not its end, and names its own line" {
  expect demand(:issued_from(1, day("1997-01-01")))
    == "BE must have been issued on or after 1997-01-01"
  expect demand(:issued_before(1, day("2013-01-19")))
    == "BE must have been issued before 2013-01-19"
}

test "a minimum age includes the birthday" {
  expect demand(:min_age(21)) == "the driver must be at least 21"
}

test "a right names the line and the older rule that it comes from" {
  expect right(classroom(), two_lines(), Right { category: "BE", line: 1 }) == "BE"
  expect right(classroom(), two_lines(), Right { category: "B", line: 1 }) == "B (implied by BE)"
  expect right(classroom(), two_lines(), Right { category: "BE-old", line: 1, older_rule: 1 })
    == "BE-old (kept with BE under the rule for trailer licenses before 2013)"
}

// All that may be said of a category's limits. One from a trailer option has to speak of the
// trailer or of towing, or a student would take it to hold for the vehicle alone.
fn true_demands(category: Category) -> List<Text> {
  for_towing = category.trailers.flat_map(option => option).map(each => {
    written = "{each}"
    names_trailer = written.contains("trailer_max") or written.contains("combined_max")
    if names_trailer { limit(each) } else { "{limit(each)} when towing" }
  })

  category.vehicle.map(each => limit(each)) + for_towing
}

// Returns the limits that a line says must be met, without the figures and the words around them.
fn demands_in(text: Str) -> List<Text> {
  text.split_text(", ").filter_map(part => {
    start = part.trim().trim_prefix("ok  ").trim_prefix("NO  ")
    words = start.trim_prefix("or else ").trim_prefix("and ").cut(':').0.trim_suffix(".")
    is_demand = Measure.all.any(measure => words.starts_with("{measure.title} must be"))
    if is_demand { "{words}" } else { none }
  })
}

test "check and pairs say 'when towing' of just the limits that need it" {
  set_time_limit(120s)
  var seen = Map<Text, Int>()
  for seed in 0..2000 {
    (book, trip) = world(seed)
    var name = ""
    for text in explain(book, trip) + lesson(book, trip) {
      // A right's heading and a pair's sentence each begin with the category's one letter.
      if text.ends_with(" it:") or text.starts_with("   For ") {
        name = text.trim().trim_prefix("For ").first_bytes(1)
      }

      demands = if text.contains("by code") { List<Text>() } else { demands_in(text) }
      for words in demands {
        expect (seed, words, true_demands(book.categories[name]).has(words)) == (seed, words, true)
        if words.ends_with("when towing") { seen.increment(text.trim().first_bytes(2)) }
      }

      // A code's limit and an "unless" clause keep their words.
      expect text.count("when towing") == demands.count(words => words.ends_with("when towing"))
    }
  }

  // That's lines that are met, lines that aren't, and pairs.
  expect seen.size == 3 and seen.all((_, count) => count > 20)
}
