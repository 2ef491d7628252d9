// How early a category can be issued, which limits both teaching pairs and advice.
import time { Date }
import ./issue_ages { EarlierAge, IssueAges, is_old_enough }
import ./rulebook { Rulebook }
import ./trip { Driver }

// The day isn't earlier than the line's own, or else the driver was old enough by then.
pub spec fn may_move_issue_to(book: Rulebook, driver: Driver, line: Size, date: Date) -> Bool {
  held = driver.license.get(line) else return false
  held.issued <= date or any day: Date { day <= date and is_old_enough(book, driver, line, day) }
}

// An example mustn't reach an older rule by giving a license to a child. This returns the first day
// on which the driver was old enough for the line's category, or its own day if that's earlier.
pub fn earliest_issue(book: Rulebook, driver: Driver, line: Size) -> Date {
  require line < driver.license.size

  claim succeeds and result <= driver.license[line].issued
  claim succeeds and every date: Date {
    (result <= date) == may_move_issue_to(book, driver, line, date)
  }

  held = driver.license[line]
  first = first_issue_day(IssueAges.of(book, held.category), driver, driver.born)
  min(held.issued, first else held.issued)
}

// Returns the first day from `start` on which the driver is old enough for a category, or none if
// that's after the year 9999.
pub fn first_issue_day(ages: IssueAges, driver: Driver, start: Date) -> Date? {
  claim if result is some(first) { start <= first and is_issue_day(ages, driver, first) }
  claim every date: Date {
    if start <= date and is_issue_day(ages, driver, date) {
      result is some(first) and first <= date
    }
  }

  var earliest = driver.birthday(ages.todays).map(birthday => max(birthday, start))
  for age in ages.earlier {
    first = first_day_under(age, driver, start) else continue
    earliest = min(first, earliest else first)
  }

  earliest
}

pub spec fn is_issue_day(ages: IssueAges, driver: Driver, date: Date) -> Bool {
  driver.born <= date and ages.allow(driver.age_on(date), date)
}

// Returns the first day from `start`, in an earlier age's period, on which the driver has reached
// it.
fn first_day_under(age: EarlierAge, driver: Driver, start: Date) -> Date? {
  claim if result is some(first) { start <= first and has_reached(driver, age, first) }
  claim every date: Date {
    if start <= date and has_reached(driver, age, date) { result is some(first) and first <= date }
  }

  birthday = try driver.birthday(age.years)
  first = max(max(birthday, start), age.issued_from else start)
  if first < age.issued_before { first } else { none }
}

spec fn has_reached(driver: Driver, age: EarlierAge, date: Date) -> Bool {
  age.applies_on(date) and driver.born <= date and driver.age_on(date) >= age.years
}
