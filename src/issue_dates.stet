// How far back a teaching pair may move the day that a category was issued.
import time { Date }
import ./rulebook { OlderRule, Rulebook }
import ./trip { Driver }

// An example mustn't reach an older rule by giving a license to a child. This returns the first day
// on which the driver was old enough for the line's category, or its own day if that's earlier.
pub fn earliest_issue(book: Rulebook, driver: Driver, line: Size) -> Date {
  held = driver.license[line]
  birthday = driver.birthday(book.categories[held.category].min_age)
  var earliest = min(held.issued, birthday else held.issued)
  for rule in book.older_rules {
    if first_day_under(book, rule, driver, held.category) is some(first) {
      earliest = min(earliest, first)
    }
  }

  earliest
}

// Returns the first day of a rule's period on which its own minimum age lets the driver have a
// category. As in the license test, that age is only for what the rule gives.
fn first_day_under(book: Rulebook, rule: OlderRule, driver: Driver, category: Str) -> Date? {
  if rule.holders_of != category { return none }
  birthday = try driver.birthday(try rule.min_age)
  first = max(birthday, rule.issued_from else birthday)
  if first >= rule.issued_before { return none }
  if rule.grants.any(grant => book.with_implied(grant.category).has(category)) {
    first
  } else {
    none
  }
}
