// How far back a teaching pair may move the day that a category was issued.
import time { Date }
import ./issue_ages { EarlierAge, IssueAges, is_old_enough }
import ./rulebook { Rulebook }
import ./trip { Driver }

// The day isn't earlier than the line's own, or else the driver was old enough by then.
pub spec fn may_move_issue_to(book: Rulebook, driver: Driver, line: Size, date: Date) -> Bool {
  held = driver.license.get(line) else return false
  held.issued <= date or any day: Date { day <= date and is_old_enough(book, driver, line, day) }
}

// An example mustn't reach an older rule by giving a license to a child. This returns the first day
// on which the driver was old enough for the line's category, or its own day if that's earlier.
pub fn earliest_issue(book: Rulebook, driver: Driver, line: Size) -> Date {
  require line < driver.license.size

  claim succeeds and result <= driver.license[line].issued
  claim succeeds and every date: Date {
    (result <= date) == may_move_issue_to(book, driver, line, date)
  }

  held = driver.license[line]
  ages = IssueAges.of(book, held.category)
  var earliest = min(held.issued, driver.birthday(ages.todays) else held.issued)
  spec by_todays_age = earliest
  for done, age in ages.earlier {
    invariant earliest <= by_todays_age
    invariant earliest == held.issued or is_old_enough(book, driver, line, earliest)
    invariant every date: Date {
      every each in ages.earlier[..done] {
        if has_reached(driver, each, date) { earliest <= date }
      }
    }

    if first_day_under(age, driver) is some(first) { earliest = min(earliest, first) }
  }

  earliest
}

// Returns the first day of an earlier age's period on which the driver had reached it.
fn first_day_under(age: EarlierAge, driver: Driver) -> Date? {
  claim if result is some(first) { has_reached(driver, age, first) }
  claim every date: Date {
    if has_reached(driver, age, date) { result is some(first) and first <= date }
  }

  birthday = try driver.birthday(age.years)
  first = max(birthday, age.issued_from else birthday)
  if first < age.issued_before { first } else { none }
}

spec fn has_reached(driver: Driver, age: EarlierAge, date: Date) -> Bool {
  age.applies_on(date) and driver.born <= date and driver.age_on(date) >= age.years
}
