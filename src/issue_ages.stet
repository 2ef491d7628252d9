// How old a driver had to be for a category, on the day that it was issued.
import time { Date }
import ./rulebook { Age, OlderRule, Rulebook, comes_with }
import ./trip { Driver }

// The minimum age that an older rule sets for a category, and that rule's period.
pub data EarlierAge { years: Age, issued_from: Date?, issued_before: Date }

// All the minimum ages that one category has had. Each right that is kept with it shares the list.
pub data IssueAges { todays: Age, earlier: Frozen<List<EarlierAge>> }

// The category has to be one that the rules define.
pub fn IssueAges.of(book: Rulebook, category: Str) -> IssueAges {
  claim succeeds and are_ages_for(result, book, category)

  var earlier = List<EarlierAge>()
  for rule in book.older_rules {
    if rule.holders_of != category { continue }
    years = rule.min_age else continue
    if rule.grants.any(grant => book.with_implied(grant.category).has(category)) {
      earlier.push(EarlierAge {
        years,
        issued_from: rule.issued_from,
        issued_before: rule.issued_before,
      })
    }
  }

  IssueAges { todays: book.categories[category].min_age, earlier: Frozen.of(earlier) }
}

pub fn IssueAges.allow(self, age: Int, date: Date) -> Bool {
  age >= @todays or @earlier.any(each => each.applies_on(date) and age >= each.years)
}

pub fn IssueAges.lowest_on(self, date: Date) -> Age {
  claim every age: Int { (age >= result) == @allow(age, date) }

  var lowest = @todays
  for each in @earlier {
    if each.applies_on(date) { lowest = min(lowest, each.years) }
  }

  lowest
}

// Returns each day on which a driver may be old enough and not the day before, or the reverse.
pub fn IssueAges.turning_days(self, driver: Driver) -> List<Date> {
  var days: List<Date?> = [driver.birthday(@todays)]
  for each in @earlier {
    days.append([driver.birthday(each.years), each.issued_from, each.issued_before])
  }

  days.filter_map(day => day)
}

pub fn EarlierAge.applies_on(self, date: Date) -> Bool {
  (@issued_from else date) <= date < @issued_before
}

// Had a line been issued on this day, the driver would have been old enough for its category.
pub spec fn is_old_enough(book: Rulebook, driver: Driver, line: Size, date: Date) -> Bool {
  held = driver.license.get(line) else return false
  driver.born <= date and may_be_issued(book, held.category, driver.age_on(date), date)
}

// What it means for an age to be enough on a day, read straight from the rulebook.
pub spec fn may_be_issued(book: Rulebook, name: Str, age: Int, date: Date) -> Bool {
  category = book.categories.get(name) else return false
  age >= category.min_age
    or any rule in book.older_rules { has_age_under(book, rule, name, age, date) }
}

spec fn has_age_under(book: Rulebook, rule: OlderRule, name: Str, age: Int, date: Date) -> Bool {
  min_age = rule.min_age else return false
  rule.holders_of == name
    and (any grant in rule.grants { comes_with(book.categories, grant.category, name) })
    and (rule.issued_from else date) <= date
    and date < rule.issued_before
    and age >= min_age
}

// On every day, these allow just the ages that the rulebook does.
pub spec fn are_ages_for(ages: IssueAges, book: Rulebook, category: Str) -> Bool {
  every date: Date {
    every age: Int {
      ages.allow(age, date) == may_be_issued(book, category, age, date)
    }
  }
}
