// How far back a teaching pair may move the day that a category was issued.
part proofs/issue_ages

import time { Date }
import ./entitlement { is_old_enough }
import ./rights { Right, is_given }
import ./rulebook { OlderRule, Rulebook, comes_with }
import ./trip { Driver }

// The day isn't earlier than the line's own, or else the driver was old enough by then.
pub spec fn may_move_issue_to(book: Rulebook, driver: Driver, line: Size, date: Date) -> Bool {
  held = driver.license.get(line) else return false
  held.issued <= date or any day: Date { day <= date and is_old_enough(book, driver, line, day) }
}

// An example mustn't reach an older rule by giving a license to a child. This returns the first day
// on which the driver was old enough for the line's category, or its own day if that's earlier.
pub fn earliest_issue(book: Rulebook, driver: Driver, line: Size) -> Date {
  require line < driver.license.size

  claim succeeds and result <= driver.license[line].issued
  claim succeeds and every date: Date {
    (result <= date) == may_move_issue_to(book, driver, line, date)
  }

  held = driver.license[line]
  birthday = driver.birthday(book.categories[held.category].min_age)
  var earliest = min(held.issued, birthday else held.issued)
  proof with_todays_age(book, driver, line, earliest)
  spec by_todays_age = earliest
  for position, rule in book.older_rules {
    invariant earliest <= by_todays_age
    invariant earliest == held.issued or is_old_enough(book, driver, line, earliest)
    invariant every date: Date {
      every i in 0..position {
        if has_age_under(book, book.older_rules[i], driver, held.category, date) {
          earliest <= date
        }
      }
    }

    if first_day_under(book, rule, driver, held.category) is some(first) {
      proof with_an_older_age(book, driver, line, position, first)
      earliest = min(earliest, first)
    }
  }

  earliest
}

// Returns the first day of a rule's period on which its own minimum age lets the driver have a
// category. As in the license test, that age is only for what the rule gives.
fn first_day_under(book: Rulebook, rule: OlderRule, driver: Driver, category: Str) -> Date? {
  proved require book.older_rules.has(rule)

  claim succeeds and if result is some(first) { has_age_under(book, rule, driver, category, first) }
  claim succeeds and every date: Date {
    if has_age_under(book, rule, driver, category, date) { result is some(first) and first <= date }
  }

  if rule.holders_of != category { return none }
  birthday = try driver.birthday(try rule.min_age)
  first = max(birthday, rule.issued_from else birthday)
  if first >= rule.issued_before { return none }
  if rule.grants.any(grant => book.with_implied(grant.category).has(category)) {
    first
  } else {
    none
  }
}

spec fn has_age_under(
  book: Rulebook,
  rule: OlderRule,
  driver: Driver,
  category: Str,
  date: Date,
) -> Bool {
  age = rule.min_age else return false
  rule.holders_of == category
    and (any grant in rule.grants { comes_with(book.categories, grant.category, category) })
    and (rule.issued_from else date) <= date
    and date < rule.issued_before
    and driver.born <= date
    and driver.age_on(date) >= age
}
