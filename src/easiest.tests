// The model here tries every day, category and set of circumstances, and calls none of the
// library's logic.
import time { Date }
import ./model { followed, is_covered, leads_to, may_be_issued }
import ./samples { classroom, classroom_rules, line, trailer, trip_of, van }
import ./trip { Trip }
import ./worlds { circumstances, last_telling_day, world, world_of_learners }

fn categories_to_get(book: Rulebook, trip: Trip) -> List<Text> {
  easiest_ways(book, Papers.of(trip)).filter_map(way => way.category)
}

test "a category isn't advised if one that it implies would do, through any chain" {
  expect categories_to_get(classroom(), trip_of([line("B")], van(2400), trailer(1300))) == ["B96"]
  expect categories_to_get(classroom(), trip_of([], van(3500))) == ["B"]
}

test "a closed category is never the one to get" {
  trip = trip_of([line("B")], van(3500), trailer(3501))
  reopened = Rulebook.parse(classroom_rules.replace(`"closed": true`, `"closed": false`))
  expect categories_to_get(classroom(), trip) == []
  expect categories_to_get(reopened, trip) == ["BE-old"]
}

test "a closed category may be implied by the one to get" {
  book = Rulebook.parse(classroom_rules.replace(`["C", "C1E"]`, `["C", "C1E", "BE-old"]`))
  expect categories_to_get(book, trip_of([line("B")], van(3500), trailer(3501))) == ["CE"]
}

test "categories that imply each other are both advised" {
  book = Rulebook.parse(classroom_rules.replace(`"implies": ["B"]`, `"implies": ["B", "BE"]`))
  expect categories_to_get(book, trip_of([line("B")], van(3500), trailer(1500))) == ["B96", "BE"]
}

fn passes(book: Rulebook, trip: Trip, way: Way) -> Bool {
  if way.category is some(name) {
    if book.categories[name].closed { return false }
    if not may_be_issued(book, name, trip.driver.born, way.date) { return false }
  }

  is_covered(book, followed(trip, way))
}

fn no_harder(book: Rulebook, one: Way, other: Way) -> Bool {
  one.date <= other.date
    and one.circumstances.all(name => other.circumstances.has(name))
    and match (one.category, other.category) {
      (none, _) => true
      (some(_), none) => false
      (some(lower), some(higher)) => leads_to(book, higher, lower, book.categories.size)
    }
}

// In a random world, every birthday and every end of a period is near February 29, day 60.
fn days_from(start: Date) -> List<Date> {
  start.through(last_telling_day).filter(date => 57 <= date.day_of_year() <= 63)
}

fn model_ways(book: Rulebook, trip: Trip) -> List<Way> {
  var categories: List<Text?> = [none], choices: List<List<Text>> = [[]]
  for name, _ in book.categories { categories.push(name) }
  for name in circumstances { choices = choices + choices.map(chosen => chosen + [name]) }

  // Of ways that differ only in their day, the first is easier than the rest.
  days = days_from(trip.date)
  ways = categories.flat_map(category => choices.filter_map(chosen => {
    tried = days.map(date => Way { date, category, circumstances: Set.of(chosen) })
    tried.first_where(way => passes(book, trip, way))
  }))

  ways.filter(
    way => not ways.any(other => no_harder(book, other, way) and not no_harder(book, way, other))
  )
}

test "the ways are exactly those of the model that have none easier" {
  set_time_limit(120s)
  var seen = Map<Text, Int>()
  for seed in 0..4000 {
    (book, trip) = if seed < 3000 { world_of_learners(seed) } else { world(seed) }
    ways = easiest_ways(book, Papers.of(trip))
    expected = model_ways(book, trip)
    expect (seed, ways.size) == (seed, expected.size)
    expect (seed, expected.filter(way => not ways.has(way))) == (seed, [])

    if ways.is_empty() { seen.increment("no way") }
    if ways.size > 2 { seen.increment("three ways") }
    if ways.any(one => ways.any(other => one != other and no_harder(book, one, other))) {
      seen.increment("a tie")
    }

    for way in ways {
      expect way.follow(trip) == followed(trip, way)
      if way.circumstances.size == 2 { seen.increment("two circumstances") }
      if way.category is none and way.date > trip.date { seen.increment("only waiting") }
      name = way.category else continue
      if trip.driver.license.any(held => held.category == name) { seen.increment("held already") }
      if trip.driver.age_on(way.date) < book.categories[name].min_age {
        seen.increment("an earlier age")
      }

      if way.date > trip.date and book.older_rules.any(rule => rule.issued_from == way.date) {
        seen.increment("a period to come")
      }
    }
  }

  expect seen.size == 8 and seen.all((_, count) => count > 20)
}
