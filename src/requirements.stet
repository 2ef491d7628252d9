// The single things that a right can ask of a trip.
import time { Date }
import ./issue_ages { IssueAges }
import ./limits { Limit }
import ./papers { Papers }
import ./rulebook { Age }
import ./trip { Driver }

// A case that can change its answer more than once as a fact grows has to be in `one_way_parts`.
pub type Condition =
  | limit(Limit)
  | min_age(Age)
  | issued_from(line: Size, first: Date)
  | issued_before(line: Size, end: Date)
  | old_enough_at_issue(line: Size, ages: IssueAges)
  | circumstance(Text)

pub fn Condition.is_met(self, papers: Papers) -> Bool {
  match self {
    :limit(limit) => limit.is_met(papers.ratings)
    :min_age(years) => papers.age() >= years
    :issued_from(line, first) => papers.driver.license[line].issued >= first
    :issued_before(line, end) => papers.driver.license[line].issued < end
    :old_enough_at_issue(line, ages) => {
      issued = papers.driver.license[line].issued
      ages.allow(papers.driver.age_on(issued), issued)
    }
    :circumstance(name) => papers.circumstances.has(name)
  }
}

// The search for teaching pairs needs conditions that change their answer at most once as any one
// fact of a trip grows. Wherever this condition changes its answer, one of those returned does.
pub fn Condition.one_way_parts(self, driver: Driver) -> List<Condition> {
  // A driver can be old enough by an earlier age, too young once it ends, and old enough again.
  :old_enough_at_issue(line, ages) = self else return [self]
  ages.turning_days(driver).map(day => Condition.issued_from(line, day))
}

// What sets a requirement.
pub type Source =
  | right           // The right's category, or its older rule.
  | code(Text)      // A restriction code.
  | trailer_option  // One of the category's trailer options, so a vehicle alone needn't meet it.

pub data Requirement { condition: Condition, source: Source = :right }

pub spec fn all_met(requirements: [Requirement], papers: Papers) -> Bool {
  every requirement in requirements { requirement.condition.holds_for(papers) }
}

// This is `is_met` for any papers, even those without the line that it reads.
pub spec fn Condition.holds_for(self, papers: Papers) -> Bool {
  match self {
    :issued_from(line, _) | :issued_before(line, _) | :old_enough_at_issue(line, _) =>
      line < papers.driver.license.size and @is_met(papers)
    :limit(_) | :min_age(_) | :circumstance(_) => @is_met(papers)
  }
}
