// Words teaching pairs for a class.
import time { Date }
import ./decision { Test, Verdict, decide }
import ./facts { Fact }
import ./limits { Measure }
import ./pairs { Example, Pair, teaching_pairs }
import ./rulebook { Rulebook }
import ./trip { Trip }
import ./wording

// Returns a trip's teaching pairs as lines of text. It fails when `decide` does.
pub fn lesson(book: Rulebook, trip: Trip) -> List<Text> {
  found = teaching_pairs(book, trip)
  var lines = List<Text>()
  for position, pair in found {
    if position > 0 { lines.push("") }
    lines.push(
      "{position + 1}. Change only {title(pair.fact, trip)} (now {shown(pair.fact, trip)}):"
    )
    lines.push(example_line(pair.fact, pair.within))
    lines.push(example_line(pair.fact, pair.beyond))
    lines.push("   {limit_sentence(book, pair)}")
  }

  unpaired = no_pair_lines(decide(book, trip).verdict, found)
  if not found.is_empty() and not unpaired.is_empty() { lines.push("") }
  lines + unpaired
}

// Returns a line for each failed test that has no pair.
fn no_pair_lines(verdict: Verdict, found: [Pair]) -> List<Text> {
  Test.all
    .filter(which => not verdict.passes(which) and not has_pair(found, which))
    .map(which => no_pair_line(which))
}

fn has_pair(found: [Pair], which: Test) -> Bool { found.any(pair => pair.fact.teaches() == which) }

// Each line names just the facts that are varied for its test.
fn no_pair_line(which: Test) -> Text {
  match which {
    :license => "There is no teaching pair for the license test: no one change to a permitted "
      + "maximum, the vehicle's empty weight, the seats, the day of the trip, an issue date or a "
      + "circumstance passes it."
    :load => "There is no teaching pair for the load test: no one change to a load, a towing limit "
      + "or the brakes passes it."
  }
}

fn example_line(fact: Fact, example: Example) -> Text {
  "   {shown(fact, example.trip).pad_start(10)}  {example.verdict.words}"
}

fn limit_sentence(book: Rulebook, pair: Pair) -> Text {
  driver = pair.within.trip.driver
  match pair.limit {
    :license(right, reason) =>
      "For {wording.right(book, driver, right)}, {wording.reason(book, driver, reason)}."
    :load(rule) => "On any license, {wording.load_rule(rule)}."
  }
}

fn title(fact: Fact, trip: Trip) -> Text {
  match fact {
    :vehicle_max => Measure.vehicle_max.title
    :trailer_max => Measure.trailer_max.title
    :vehicle_empty => Measure.vehicle_empty.title
    :passenger_seats => Measure.passenger_seats.title
    :date => "the day of the trip"
    :issued(line) => "the day that {trip.driver.license[line].category} was issued"
    :circumstance(name) => "whether the trip has \"{name}\""
    :vehicle_load => "the vehicle's load"
    :trailer_load => "the trailer's load"
    :tows_braked => "the towing limit for a trailer with brakes"
    :tows_unbraked => "the towing limit for a trailer without brakes"
    :train_max => "the vehicle's train limit"
    :trailer_brakes => "whether the trailer has brakes"
  }
}

fn shown(fact: Fact, trip: Trip) -> Text {
  value = fact.value(trip)
  if fact.is_weight() { return wording.kg(value) }
  match fact {
    :date | :issued(_) => "{Date.from_day_number(value)}"
    :circumstance(_) | :trailer_brakes => if value == 1 { "yes" } else { "no" }
    else => value.with_commas()
  }
}
