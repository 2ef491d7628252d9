// The license test for one right: all that it asks of a trip, and whether the papers meet that.
import ./issue_ages { IssueAges, are_ages_for }
import ./license_spec { is_in_time, meets_all, obeys_code, permits }
import ./limits { Limit }
import ./papers { Papers }
import ./requirements { Requirement, Source, all_met }
import ./rights { Restrictions, Right, is_given, knows_license, restricts_every_line, rights_of }
import ./rulebook { Age, Rulebook, allows_trailer }
import ./trip { Driver }

// All that one right asks of a trip.
pub data Terms {
  right: Right,
  requirements: List<Requirement>,     // All of these have to be met, with a trailer or without.
  trailer_options: List<List<Limit>>,  // A trailer has to meet all the limits in one of these too.
}

// Returns the terms of each of a driver's rights. It fails when `rights_of` does.
pub fn terms_of(book: Rulebook, driver: Driver) -> List<Terms> {
  claim succeeds == knows_license(book, driver)
  claim if succeeds {
    every right: Right {
      result.any(terms => terms.right == right) == is_given(book, driver, right)
    }
  }

  claim if succeeds {
    every terms in result { are_true_terms(book, driver, terms) }
  }

  rights = rights_of(book, driver)
  ages = driver.license.map(held => IssueAges.of(book, held.category))
  restrictions = Restrictions.of(book, driver)
  rights.map(right => Terms.of(book, right, ages[right.line], restrictions.on_right(right)))
}

// The terms are met exactly when their right permits a trip by this driver, whenever the license's
// lines were issued.
pub spec fn are_true_terms(book: Rulebook, driver: Driver, terms: Terms) -> Bool {
  all_read_line(book, driver, terms.right.line, terms.requirements) and every papers: Papers {
    if differ_only_in_issue_dates(papers.driver, driver) {
      terms.hold_for(papers) == permits(book, terms.right, papers)
    }
  }
}

// No requirement looks at another line of the license, or at the ages for another category.
spec fn all_read_line(
  book: Rulebook,
  driver: Driver,
  line: Size,
  requirements: [Requirement],
) -> Bool {
  held = driver.license.get(line) else return false
  every requirement in requirements {
    match requirement.condition {
      :issued_from(read_line, _) | :issued_before(read_line, _) => read_line == line
      :old_enough_at_issue(read_line, ages) =>
        read_line == line and are_ages_for(ages, book, held.category)
      :limit(_) | :min_age(_) | :circumstance(_) => true
    }
  }
}

spec fn differ_only_in_issue_dates(a: Driver, b: Driver) -> Bool {
  a.born == b.born
    and a.codes == b.codes
    and a.license.size == b.license.size
    and every i in 0..a.license.size {
      a.license[i].category == b.license[i].category and a.license[i].codes == b.license[i].codes
    }
}

// `ages` are those for the category on the right's line, and `codes` are all that restrict it.
fn Terms.of(book: Rulebook, take right: Right, ages: IssueAges, codes: [Text]) -> Terms {
  claim result.right == old right
  claim every driver: Driver {
    if driver.license.get(result.right.line) is some(held)
        and are_ages_for(ages, book, held.category)
        and are_codes_on(codes, book, driver, result.right) {
      are_true_terms(book, driver, result)
    }
  }

  category = book.categories[right.category]
  requirements = time_requirements(book, right, category.min_age, ages)
    + limit_requirements(category.vehicle, :right)
    + code_requirements(book, codes)
  Terms { right, requirements, trailer_options: category.trailers }
}

spec fn are_codes_on(codes: [Text], book: Rulebook, driver: Driver, right: Right) -> Bool {
  held = driver.license.get(right.line) else return false
  every name: Text {
    codes.has(name)
      == (restricts_every_line(book, driver, name)
        or held.codes.has(name)
        or right.granted_codes.has(name))
  }
}

// The minimum age, and for an older rule, its period and the age at issue.
fn time_requirements(
  book: Rulebook,
  right: Right,
  min_age: Age,
  ages: IssueAges,
) -> List<Requirement> {
  claim every papers: Papers {
    if papers.driver.license.get(right.line) is some(line)
        and are_ages_for(ages, book, line.category) {
      all_met(result, papers) == is_in_time(book, right, line.issued, min_age, papers)
    }
  }

  position = right.older_rule else return [Requirement { condition: :min_age(min_age) }]
  rule = book.older_rules[position]
  before = Requirement { condition: :issued_before(right.line, rule.issued_before) }
  at_issue = Requirement { condition: :old_enough_at_issue(right.line, ages) }
  age = Requirement { condition: :min_age(rule.min_age else min_age) }
  first = rule.issued_from else return [before, at_issue, age]
  [Requirement { condition: :issued_from(right.line, first) }, before, at_issue, age]
}

fn limit_requirements(limits: [Limit], source: Source) -> List<Requirement> {
  claim every papers: Papers { all_met(result, papers) == meets_all(limits, papers) }

  limits.map(limit => Requirement { condition: :limit(limit), source })
}

fn need_requirements(needs: [Text], code: Str) -> List<Requirement> {
  claim every papers: Papers {
    all_met(result, papers) == needs.all(need => papers.circumstances.has(need))
  }

  needs.map(need => Requirement { condition: :circumstance(need), source: :code(code) })
}

fn code_requirements(book: Rulebook, names: [Text]) -> List<Requirement> {
  claim every requirement in result { requirement.condition is :limit(_) | :circumstance(_) }
  claim every papers: Papers {
    all_met(result, papers) == names.all(name => obeys_code(book, name, papers))
  }

  var requirements = List<Requirement>()
  for name in names {
    code = book.codes[name]
    requirements.append(limit_requirements(code.limits, :code(name)))
    requirements.append(need_requirements(code.needs, name))
  }

  requirements
}

pub spec fn Terms.hold_for(self, papers: Papers) -> Bool {
  all_met(@requirements, papers)
    and (papers.ratings.trailer_max_kg is none
      or any option in @trailer_options { meets_all(option, papers) })
}

pub fn Terms.are_met(self, papers: Papers) -> Bool {
  claim result == @hold_for(papers)

  @requirements.all(requirement => requirement.condition.is_met(papers))
    and allows_trailer(@trailer_options, papers.ratings)
}

// Returns every limit that a trip has to meet if its trailer is to go by this option.
pub fn Terms.limits_with(self, option: [Limit]) -> List<Limit> {
  claim every limit: Limit {
    result.has(limit)
      == (option.has(limit) or @requirements.any(each => each.condition == :limit(limit)))
  }

  var limits =
    @requirements.filter_map(each => if each.condition is :limit(limit) { limit } else { none })
  limits.extend(option)
  limits
}
