// Ways to pass the license test with the same vehicle and trailer: waiting, getting one category
// and adding circumstances.
part proofs/new_lines

import time { Date }
import ./decision { covers, is_licensed }
import ./issue_ages { IssueAges, may_be_issued }
import ./issue_dates { first_issue_day, is_issue_day }
import ./papers { Papers }
import ./requirements { Requirement }
import ./rights { Restrictions, Right, is_given, knows_license, restricts_every_line }
import ./rulebook { Rulebook }
import ./terms { Terms, are_true_terms, terms_of }
import ./trip { Driver, LicenseLine, Trip }

pub data Way {
  date: Date,                        // The trip's own day, if there's no need to wait.
  category: Text? = none,            // The one to get on that day.
  circumstances: Set<Text> = Set(),  // Those to add to the trip's.
}

// Returns the trip as it is once this way has been followed. Its day can't be before the trip's.
pub fn Way.follow(self, trip: Trip) -> Trip {
  claim is_followed(self, Papers.of(trip), Papers.of(result))
  claim result.vehicle == trip.vehicle, result.trailer == trip.trailer

  Trip {
    ..trip,
    date: @date,
    driver: @license(trip.driver),
    circumstances: trip.circumstances.union(@circumstances),
  }
}

fn Way.change(self, papers: Papers) -> Papers {
  claim is_followed(self, papers, result)

  Papers {
    date: @date,
    driver: @license(papers.driver),
    ratings: papers.ratings,
    circumstances: papers.circumstances.union(@circumstances),
  }
}

fn Way.license(self, driver: Driver) -> Driver {
  category = @category else return driver
  Driver { ..driver, license: driver.license + [LicenseLine { category, issued: @date }] }
}

// What it means to follow a way: nothing changes but the day, the new line and the circumstances.
pub spec fn is_followed(way: Way, before: Papers, after: Papers) -> Bool {
  after.date == way.date
    and after.ratings == before.ratings
    and after.driver.born == before.driver.born
    and after.driver.codes == before.driver.codes
    and has_new_line(way, before.driver.license, after.driver.license)
    and every name: Text {
      after.circumstances.has(name)
        == (before.circumstances.has(name) or way.circumstances.has(name))
    }
}

spec fn has_new_line(way: Way, before: [LicenseLine], after: [LicenseLine]) -> Bool {
  category = way.category else return after == before
  after.size == before.size + 1
    and (every i in 0..before.size { after[i] == before[i] })
    and after[before.size].category == category
    and after[before.size].issued == way.date
    and after[before.size].codes.is_empty()
}

// The way doesn't go back in time, and any category is open to a driver of this age on its day.
pub spec fn may_follow(book: Rulebook, papers: Papers, way: Way) -> Bool {
  if way.date < papers.date { return false }
  name = way.category else return true
  category = book.categories.get(name) else return false
  not category.closed and may_be_issued(book, name, papers.driver.age_on(way.date), way.date)
}

// The way may be followed, and there are papers that follow it and pass the license test.
pub spec fn is_way(book: Rulebook, papers: Papers, way: Way) -> Bool {
  may_follow(book, papers, way)
    and any after: Papers { is_followed(way, papers, after) and is_licensed(book, after) }
}

// The way may be followed, and all papers that follow it pass the license test.
pub spec fn is_sure_way(book: Rulebook, papers: Papers, way: Way) -> Bool {
  may_follow(book, papers, way) and every after: Papers {
    if is_followed(way, papers, after) { is_licensed(book, after) }
  }
}

// The way gets the same category as the other, no later, and adds no circumstance that it doesn't.
pub spec fn shortens(way: Way, other: Way) -> Bool {
  way.category == other.category and way.date <= other.date and every name: Text {
    other.circumstances.has(name) or not way.circumstances.has(name)
  }
}

// Returns the easiest way for each right that the driver has, if it can be made to cover the trip.
// It fails when `decide` does.
pub fn ways_by_held_rights(book: Rulebook, papers: Papers) -> List<Way> {
  require papers.driver.born <= papers.date

  claim succeeds == knows_license(book, papers.driver)
  claim if succeeds {
    every way in result { is_sure_way(book, papers, way) }
  }

  claim if succeeds {
    every other: Way {
      if other.category is none and is_way(book, papers, other) {
        any way in result { shortens(way, other) }
      }
    }
  }

  rights = terms_of(book, papers.driver)
  var ways = List<Way>()
  for done, terms in rights {
    invariant every other: Way {
      every each in rights[..done] {
        if other.category is none and papers.date <= other.date and meets(other, papers, each) {
          any way in ways { shortens(way, other) }
        }
      }
    }

    if way_by_held_right(terms, papers) is some(way) {
      proof held_right_is_enough(book, papers, terms, way)
      ways.push(way)
    }
  }

  prove every other: Way {
    if other.category is none and is_way(book, papers, other) {
      any terms in rights { meets(other, papers, terms) }
    }
  }

  ways
}

// The same, for each right that would come with a new line for an open category.
pub fn ways_by_getting(book: Rulebook, papers: Papers, category: Str) -> List<Way> {
  require papers.driver.born <= papers.date
  require book.categories.get(category) is some(wanted) and not wanted.closed

  claim if knows_license(book, papers.driver) { succeeds }
  claim if succeeds {
    every way in result { is_sure_way(book, papers, way) }
  }

  claim if succeeds {
    every other: Way {
      if other.category == category and is_way(book, papers, other) {
        is_way(book, papers, Way { ..other, category: none })
          or any way in result { shortens(way, other) }
      }
    }
  }

  // One right has to cover the whole trip, so the lines that are held add only medical codes.
  learner = without_lines_keeping_medical_codes(book, papers)
  today = Way { date: papers.date, category }
  newly_licensed = today.change(learner)
  rights = terms_of(book, newly_licensed.driver)
  ages = IssueAges.of(book, category)
  var ways = List<Way>()
  for done, terms in rights {
    invariant every way in ways { is_sure_way(book, learner, way) and way.category == category }
    invariant every other: Way {
      every each in rights[..done] {
        if other.category == category
            and may_follow(book, learner, other)
            and meets(other, learner, each) {
          any way in ways { shortens(way, other) }
        }
      }
    }

    if way_by_new_right(terms, learner, category, ages) is some(way) {
      proof new_right_is_enough(book, learner, newly_licensed.driver, terms, way)
      ways.push(way)
    }
  }

  prove every other: Way {
    if other.category == category and is_way(book, learner, other) {
      any terms in rights { meets(other, learner, terms) }
    }
  }

  prove every way in ways { is_sure_way(book, papers, way) } by {
    held_lines_do_no_harm(book, papers, way)
  }

  prove every other: Way {
    if other.category == category and is_way(book, papers, other) {
      is_way(book, papers, Way { ..other, category: none }) or is_way(book, learner, other)
    }
  } by {
    one_line_is_enough(book, papers, other)
  }

  ways
}

// The license is emptied, and its medical codes move onto the driver, since they'd restrict a new
// line too.
fn without_lines_keeping_medical_codes(book: Rulebook, papers: Papers) -> Papers {
  codes = Restrictions.of(book, papers.driver).on_every_line
  Papers { ..papers, driver: Driver { ..papers.driver, license: [], codes } }
}

spec fn meets(way: Way, papers: Papers, terms: Terms) -> Bool {
  any after: Papers { is_followed(way, papers, after) and terms.hold_for(after) }
}

fn way_by_held_right(terms: Terms, papers: Papers) -> Way? {
  require papers.driver.born <= papers.date

  claim if result is some(way) {
    way.category is none and papers.date <= way.date and meets(way, papers, terms)
  }

  claim every other: Way {
    if other.category is none and papers.date <= other.date and meets(other, papers, terms) {
      result is some(way) and shortens(way, other)
    }
  }

  date = try first_day_of_age(terms, papers)
  way = Way { date, circumstances: missing_circumstances(terms, papers) }
  if terms.are_met(way.change(papers)) { way } else { none }
}

fn way_by_new_right(terms: Terms, papers: Papers, category: Str, ages: IssueAges) -> Way? {
  require papers.driver.born <= papers.date, papers.driver.license.is_empty()
  proved require every requirement in terms.requirements {
    if requirement.condition is :old_enough_at_issue(_, asked) { allow_the_same(asked, ages) }
  }

  claim if result is some(way) {
    way.category == category
      and papers.date <= way.date
      and is_issue_day(ages, papers.driver, way.date)
      and meets(way, papers, terms)
  }

  claim every other: Way {
    if other.category == category
        and papers.date <= other.date
        and is_issue_day(ages, papers.driver, other.date)
        and meets(other, papers, terms) {
      result is some(way) and shortens(way, other)
    }
  }

  // The line is issued on the way's day, so it can wait for an older rule's period to begin.
  start = first_day_in_period(terms, try first_day_of_age(terms, papers))

  // A later day can only miss the end of that period, so if this one fails then they all do.
  date = try first_issue_day(ages, papers.driver, start)
  way = Way { date, category, circumstances: missing_circumstances(terms, papers) }
  if terms.are_met(way.change(papers)) { way } else { none }
}

spec fn allow_the_same(a: IssueAges, b: IssueAges) -> Bool {
  every date: Date {
    every age: Int { a.allow(age, date) == b.allow(age, date) }
  }
}

// Returns the first day from the trip's own on which the driver is old enough to use a right, or
// none if that's after the year 9999.
fn first_day_of_age(terms: Terms, papers: Papers) -> Date? {
  require papers.driver.born <= papers.date

  claim every date: Date {
    (result is some(first) and first <= date)
      == (papers.date <= date and is_of_age(terms.requirements, papers.driver, date))
  }

  var first = papers.date
  for requirement in terms.requirements {
    :min_age(years) = requirement.condition else continue
    first = max(first, try papers.driver.birthday(years))
  }

  first
}

spec fn is_of_age(requirements: [Requirement], driver: Driver, date: Date) -> Bool {
  every requirement in requirements {
    if requirement.condition is :min_age(years) { driver.age_on(date) >= years }
  }
}

// Returns the first day from `start` that isn't before the period of a right's older rule.
fn first_day_in_period(terms: Terms, start: Date) -> Date {
  claim every date: Date {
    (result <= date) == (start <= date and has_begun(terms.requirements, date))
  }

  var day = start
  for requirement in terms.requirements {
    if requirement.condition is :issued_from(_, first) { day = max(day, first) }
  }

  day
}

spec fn has_begun(requirements: [Requirement], date: Date) -> Bool {
  every requirement in requirements {
    if requirement.condition is :issued_from(_, first) { first <= date }
  }
}

fn missing_circumstances(terms: Terms, papers: Papers) -> Set<Text> {
  claim every name: Text {
    result.has(name)
      == (not papers.circumstances.has(name)
        and terms.requirements.any(requirement => requirement.condition == :circumstance(name)))
  }

  var missing = Set<Text>()
  for requirement in terms.requirements {
    :circumstance(name) = requirement.condition else continue
    if not papers.circumstances.has(name) { missing.add(name) }
  }

  missing
}
