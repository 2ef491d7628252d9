import ./decision { decide }
import ./pairs { teaching_pairs }
import ./rulebook { Category, Definitions, Grant, OlderRule }
import ./samples { classroom, day, line, lorry_rules, trailer, van }
import ./trip { LicenseLine, Trailer, Trip }

// The earliest issue of C, whose minimum age is 21, with one more older rule in the classroom's.
fn earliest_lorry_issue(
  rule: OlderRule?,
  born: Str = "1970-03-15",
  issued: Str = "2026-01-01",
) -> Text {
  book = classroom()
  var older_rules = copy book.older_rules
  if rule is some(added) { older_rules.push(added) }
  extended =
    Rulebook.new(Definitions { categories: book.categories, codes: book.codes, older_rules })
  "{earliest_issue(extended, Driver { born: day(born), license: [line("C", issued)] }, 0)}"
}

fn lorries_at_18() -> OlderRule {
  OlderRule {
    name: "young lorry drivers",
    holders_of: "C",
    issued_before: day("2013-01-19"),
    grants: [Grant { category: "C" }],
    min_age: 18,
  }
}

test "an issue date goes back only to when the driver was old enough" {
  expect earliest_lorry_issue(none) == "1991-03-15"
  expect earliest_lorry_issue(lorries_at_18()) == "1988-03-15"
  expect earliest_lorry_issue(OlderRule { ..lorries_at_18(), min_age: 25 }) == "1991-03-15"
  expect earliest_lorry_issue(lorries_at_18(), issued: "1980-01-01") == "1980-01-01"
}

test "an older rule's age counts only for its holders, and for a category that it gives" {
  rule = lorries_at_18()
  expect earliest_lorry_issue(OlderRule { ..rule, holders_of: "B" }) == "1991-03-15"
  expect earliest_lorry_issue(OlderRule { ..rule, grants: [Grant { category: "BE-old" }] })
    == "1991-03-15"
  expect earliest_lorry_issue(OlderRule { ..rule, grants: [Grant { category: "CE" }] })
    == "1988-03-15"
}

test "an older rule's age counts only in its period" {
  rule = lorries_at_18()
  expect earliest_lorry_issue(OlderRule { ..rule, issued_before: day("1988-03-15") })
    == "1991-03-15"
  expect earliest_lorry_issue(OlderRule { ..rule, issued_before: day("1988-03-16") })
    == "1988-03-15"
  expect earliest_lorry_issue(OlderRule { ..rule, issued_from: day("1990-01-01") }) == "1990-01-01"
}

test "someone born on February 29 isn't old enough for an issue until March 1" {
  expect earliest_lorry_issue(none, born: "2000-02-29") == "2021-03-01"
}

test "an issue date doesn't go back if the driver is never old enough" {
  expect earliest_lorry_issue(none, born: "9990-01-01", issued: "9995-01-01") == "9995-01-01"
}

// Random worlds seldom move an issue date back, so this is a small world that's made for it. The
// ages are tiny, so that a test can try every day of the driver's life. Only "towing" covers a
// trailer.
fn rulebook_with(take older_rules: List<OlderRule>) -> Rulebook {
  categories: Map<Text, Category> = Map.of_pairs([
    ("car", Category { min_age: 2, vehicle: [] }),
    ("van", Category { min_age: 2, vehicle: [], implies: ["car"] }),
    ("moped", Category { min_age: 0, vehicle: [] }),
    ("towing", Category { min_age: 3, vehicle: [], trailers: [[]] }),
  ])
  Rulebook.new(Definitions { categories, older_rules })
}

fn car_trip(born: Date, issued: Date, date: Date, towed: Trailer?) -> Trip {
  driver = Driver { born, license: [LicenseLine { category: "car", issued }] }
  Trip { date, driver, vehicle: van(3500), trailer: towed }
}

// Says whether a car license would have been of use on the day that it was issued.
fn could_drive_at_once(book: Rulebook, born: Date, issued: Date) -> Bool {
  decide(book, car_trip(born, issued, issued, none)).entitlement.covering
    .any(terms => terms.right.category == "car")
}

// Each side of every birthday and period below.
const last_days: List<Text> = [
  "2001-02-27", "2001-02-28", "2001-03-01", "2001-05-31", "2001-06-01", "2002-02-27", "2002-02-28",
  "2002-03-01",
]

test "a pair reaches back to the last day of an older rule on which the driver was old enough" {
  born = day(each("2000-02-28", "2000-02-29"))
  (issued_from, issued_before) = each<(Date?, Date)>(
    (none, day("2001-03-01")),
    (none, day("2003-01-01")),
    (day("2001-06-01"), day("2003-01-01")),
  )
  lower_age = OlderRule {
    name: "young drivers",
    holders_of: each("car", "van"),
    issued_from,
    issued_before,
    grants: [Grant { category: each("car", "van", "moped") }],
    min_age: 1,
  }

  ages_only = rulebook_with([lower_age])
  good_days =
    born.through(day("2002-03-01")).filter(date => could_drive_at_once(ages_only, born, date))

  for last_day in last_days.map(text => day(text)) {
    towing = OlderRule {
      name: "early drivers",
      holders_of: "car",
      issued_before: last_day.plus_days(1) else panic("that's a date"),
      grants: [Grant { category: "towing" }],
    }

    trip = car_trip(born, day("2005-01-01"), day("2006-01-01"), trailer(750))
    reached = teaching_pairs(rulebook_with([lower_age, towing]), trip)
      .map(pair => pair.within.trip.driver.license[0].issued)
    expect reached == good_days.filter(date => date <= last_day).last_items(1)
  }
}

test "a driver who has missed an earlier age's period has to wait for today's age" {
  ages = IssueAges.of(lorry_rules(), "C")
  driver = Driver { born: day("1970-03-15"), license: [] }
  expect first_issue_day(ages, driver, day("1980-01-01")) == day("1988-03-15")
  expect first_issue_day(ages, driver, day("1988-12-31")) == day("1988-12-31")
  expect first_issue_day(ages, driver, day("1989-01-01")) == day("1991-03-15")
  expect first_issue_day(ages, driver, day("2027-01-08")) == day("2027-01-08")

  too_late = Driver { born: day("9979-01-01"), license: [] }
  expect first_issue_day(ages, too_late, too_late.born) is none
}
