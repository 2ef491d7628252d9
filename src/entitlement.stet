// The license test: whether a right covers a trip. It sees only the trip's papers, which have no
// loads in them.
import time { Date }
import ./limits { Limit, Ratings }
import ./rights { Right }
import ./rulebook { Age, Rulebook, allows_trailer }
import ./trip { Driver, Trip }

pub data Papers { date: Date, driver: Driver, ratings: Ratings, circumstances: Set<Text> }

pub fn Papers.of(trip: Trip) -> Papers {
  Papers {
    date: trip.date,
    driver: trip.driver,
    ratings: Ratings.of(trip.vehicle, trip.trailer),
    circumstances: trip.circumstances,
  }
}

pub fn Papers.age(self) -> Int { @driver.born.months_until(@date) / 12 }

// Each of these changes its answer at most once as any one fact of a trip grows. The search for
// teaching pairs depends on that.
pub type Condition =
  | limit(Limit)
  | min_age(Age)
  | issued_from(line: Size, first: Date)
  | issued_before(line: Size, end: Date)
  | circumstance(Text)

pub fn Condition.is_met(self, papers: Papers) -> Bool {
  match self {
    :limit(limit) => limit.is_met(papers.ratings)
    :min_age(years) => papers.age() >= years
    :issued_from(line, first) => papers.driver.license[line].issued >= first
    :issued_before(line, end) => papers.driver.license[line].issued < end
    :circumstance(name) => papers.circumstances.has(name)
  }
}

// A condition, with the restriction code that sets it if one does.
pub data Requirement { condition: Condition, code: Text? = none }

// All that one right asks of a trip.
pub data Terms {
  right: Right,
  requirements: List<Requirement>,
  trailers: List<List<Limit>>,  // A trailer has to meet all the limits in one of these lists.
}

// The right has to be one that `rights_of` gave for this rulebook and driver.
pub fn Terms.of(book: Rulebook, driver: Driver, take right: Right) -> Terms {
  category = book.categories[right.category]
  var conditions = List<Condition>(), min_age = category.min_age
  if right.older_rule is some(position) {
    rule = book.older_rules[position]
    if rule.issued_from is some(first) { conditions.push(:issued_from(right.line, first)) }
    conditions.push(:issued_before(right.line, rule.issued_before))
    min_age = rule.min_age else min_age
  }

  conditions.push(:min_age(min_age))
  for limit in category.vehicle { conditions.push(:limit(limit)) }

  var requirements = conditions.map(condition => Requirement { condition })
  for name in right.codes(driver) {
    code = book.codes[name]
    for limit in code.limits {
      requirements.push(Requirement { condition: :limit(limit), code: name })
    }

    for need in code.needs {
      requirements.push(Requirement { condition: :circumstance(need), code: name })
    }
  }

  Terms { right, requirements, trailers: category.trailers }
}

pub fn Terms.are_met(self, papers: Papers) -> Bool {
  @requirements.all(requirement => requirement.condition.is_met(papers))
    and allows_trailer(@trailers, papers.ratings)
}

// Returns the requirements that aren't met, which leaves out the trailer options.
pub fn Terms.unmet(self, papers: Papers) -> List<Requirement> {
  @requirements.filter(requirement => not requirement.condition.is_met(papers))
}

// Returns all that a covered trip meets: the requirements, and the first option that its trailer
// fits.
pub fn Terms.relied_on(self, papers: Papers) -> List<Requirement> {
  if papers.ratings.trailer_max_kg is none { return @requirements }
  option = @trailers.first_where(limits => limits.all(limit => limit.is_met(papers.ratings)))
    else panic("a covered trailer fits an option")
  @requirements + option.map(limit => Requirement { condition: :limit(limit) })
}
