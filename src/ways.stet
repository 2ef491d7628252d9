// Ways to pass the license test with the same vehicle and trailer: waiting, getting one category
// and adding circumstances.
import time { Date }
import ./entitlement { Papers, Terms, terms_of }
import ./issue_ages { IssueAges }
import ./issue_dates { first_issue_day }
import ./rulebook { Rulebook }
import ./trip { Driver, LicenseLine, Trip }

pub data Way {
  date: Date,                        // The trip's own day, if there's no need to wait.
  category: Text? = none,            // The one to get on that day.
  circumstances: Set<Text> = Set(),  // Those to add to the trip's.
}

// Returns the trip as it is once this way has been followed. Its day can't be before the trip's.
pub fn Way.follow(self, trip: Trip) -> Trip {
  Trip {
    ..trip,
    date: @date,
    driver: @license(trip.driver),
    circumstances: trip.circumstances.union(@circumstances),
  }
}

fn Way.change(self, papers: Papers) -> Papers {
  Papers {
    date: @date,
    driver: @license(papers.driver),
    ratings: papers.ratings,
    circumstances: papers.circumstances.union(@circumstances),
  }
}

fn Way.license(self, driver: Driver) -> Driver {
  category = @category else return driver
  Driver { ..driver, license: driver.license + [LicenseLine { category, issued: @date }] }
}

// Returns the easiest way for each right that the driver has, if it can be made to cover the trip.
// It fails when `decide` does.
pub fn ways_by_held_rights(book: Rulebook, papers: Papers) -> List<Way> {
  terms_of(book, papers.driver).filter_map(terms => way_by_held_right(terms, papers))
}

// The same, for each right that would come with a new line for this category.
pub fn ways_by_getting(book: Rulebook, papers: Papers, category: Str) -> List<Way> {
  // One right has to cover the whole trip, so the lines that are held play no part.
  learner = Papers { ..papers, driver: Driver { ..papers.driver, license: [] } }
  today = Way { date: papers.date, category }
  rights = terms_of(book, today.license(learner.driver))
  ages = IssueAges.of(book, category)
  rights.filter_map(terms => way_by_new_right(terms, learner, category, ages))
}

fn way_by_held_right(terms: Terms, papers: Papers) -> Way? {
  date = try first_day_of_age(terms, papers)
  way = Way { date, circumstances: missing_circumstances(terms, papers) }
  if terms.are_met(way.change(papers)) { way } else { none }
}

fn way_by_new_right(terms: Terms, papers: Papers, category: Str, ages: IssueAges) -> Way? {
  // The line is issued on the way's day, so it can wait for an older rule's period to begin.
  var start = try first_day_of_age(terms, papers)
  for requirement in terms.requirements {
    if requirement.condition is :issued_from(_, first) { start = max(start, first) }
  }

  // A later day can only miss the end of that period, so if this one fails then they all do.
  date = try first_issue_day(ages, papers.driver, start)
  way = Way { date, category, circumstances: missing_circumstances(terms, papers) }
  if terms.are_met(way.change(papers)) { way } else { none }
}

// Returns the first day from the trip's own on which the driver is old enough to use a right, or
// none if that's after the year 9999.
fn first_day_of_age(terms: Terms, papers: Papers) -> Date? {
  var first = papers.date
  for requirement in terms.requirements {
    :min_age(years) = requirement.condition else continue
    first = max(first, try papers.driver.birthday(years))
  }

  first
}

fn missing_circumstances(terms: Terms, papers: Papers) -> Set<Text> {
  var missing = Set<Text>()
  for requirement in terms.requirements {
    :circumstance(name) = requirement.condition else continue
    if not papers.circumstances.has(name) { missing.add(name) }
  }

  missing
}
