// Explains a verdict to a student.
import ./decision { Entitlement, decide }
import ./limits { Limit, Ratings }
import ./papers { Papers }
import ./reasons { relied_on, shortfall }
import ./requirements { Condition, Requirement }
import ./rulebook { Rulebook, allows_trailer }
import ./terms { Terms }
import ./towing { LoadCheck }
import ./trip { Trip }
import ./wording

// Returns the verdict and its reasons, as lines of text. It fails when `decide` does.
pub fn explain(book: Rulebook, trip: Trip) -> List<Text> {
  decision = decide(book, trip)
  categories = decision.entitlement.categories
  names = if categories.is_empty() { "none" } else { categories.join(", ") }

  var lines: List<Text> = ["Verdict: {decision.verdict.words}", ""]
  lines.push("License test, by permitted maximums: {outcome(decision.verdict.passes(:license))}")
  lines.append(license_lines(book, Papers.of(trip), decision.entitlement))
  lines.push("  Categories that fit this combination: {names}")
  lines.push("")
  lines.push("Load test, by actual weights: {outcome(decision.verdict.passes(:load))}")
  lines + decision.loads.map(check => load_line(check))
}

fn outcome(has_passed: Bool) -> Str {
  if has_passed { "passed" } else { "failed" }
}

fn mark(is_met: Bool) -> Str {
  if is_met { "ok" } else { "NO" }
}

fn load_line(check: LoadCheck) -> Text {
  weights = "of {wording.kg(check.limit_kg)}: {wording.kg(check.actual_kg)}"
  "  {mark(check.is_met())}  {wording.load_rule(check.rule)} {weights}"
}

// One right that covers the trip is reason enough. A refusal has to answer for each of them.
fn license_lines(book: Rulebook, papers: Papers, entitlement: Entitlement) -> List<Text> {
  if papers.driver.license.is_empty() { return ["  The driver holds no category."] }
  if entitlement.covering.first() is some(terms) { return covering_lines(book, papers, terms) }

  in_force = entitlement.falling_short.filter(terms => is_in_period(terms, papers))

  // An older rule from another period only matters if it would have covered the trip, and one of
  // its rights is enough to say so.
  var just_missed = entitlement.falling_short.filter(terms => only_misses_period(terms, papers))
  just_missed.dedup_by(terms => (terms.right.line, terms.right.older_rule))

  // Two rights read the same if they differ only in a code that the trip obeys.
  paragraphs = (in_force + just_missed).map(terms => shortfall_lines(book, papers, terms))
  Set.of(paragraphs).keys().flat_map(lines => lines)
}

fn is_in_period(terms: Terms, papers: Papers) -> Bool {
  terms.requirements.all(each => not is_about_period(each) or each.condition.is_met(papers))
}

fn only_misses_period(terms: Terms, papers: Papers) -> Bool {
  allows_trailer(terms.trailer_options, papers.ratings)
    and terms.requirements.all(each => is_about_period(each) or each.condition.is_met(papers))
}

// The age at issue counts as part of an older rule's period.
fn is_about_period(requirement: Requirement) -> Bool {
  requirement.condition is :issued_from(_, _) | :issued_before(_, _) | :old_enough_at_issue(_, _)
}

fn covering_lines(book: Rulebook, papers: Papers, terms: Terms) -> List<Text> {
  var lines: List<Text> = ["  {wording.right(book, papers.driver, terms.right)} covers it:"]
  for reason in relied_on(terms, papers) {
    demand = wording.reason(book, papers.driver, reason)
    condition = reason.requirement.condition
    lines.push("    {mark(condition.is_met(papers))}  {demand}: {found(condition, papers)}")
  }

  lines
}

fn shortfall_lines(book: Rulebook, papers: Papers, terms: Terms) -> List<Text> {
  lacks = shortfall(terms, papers)
  var lines: List<Text> = ["  {wording.right(book, papers.driver, terms.right)} doesn't cover it:"]
  for unmet in lacks.requirements { lines.push("    NO  {unmet_words(book, papers, unmet)}") }

  options = lacks.trailer_options else return lines
  if options.is_empty() { lines.push("    NO  there must be no trailer") }
  for position, option in options {
    lead = if position == 0 { "" } else { "or else " }
    clauses = option.map(unmet => unmet_words(book, papers, unmet))
    lines.push("    NO  {lead}{clauses.join(", and ")}")
  }

  lines
}

fn unmet_words(book: Rulebook, papers: Papers, unmet: Requirement) -> Text {
  "{wording.requirement(book, papers.driver, unmet)}: {found(unmet.condition, papers)}"
}

// What the trip has, to set beside what a condition asks.
fn found(condition: Condition, papers: Papers) -> Text {
  match condition {
    :limit(limit) => measured(limit, papers.ratings)
    :min_age(_) => "{papers.age()}"
    :issued_from(line, _) | :issued_before(line, _) => "{papers.driver.license[line].issued}"
    :old_enough_at_issue(line, ages) => {
      issued = papers.driver.license[line].issued
      "{papers.driver.age_on(issued)} against {ages.lowest_on(issued)}"
    }
    :circumstance(name) => if papers.circumstances.has(name) { "it has" } else { "it hasn't" }
  }
}

fn measured(limit: Limit, ratings: Ratings) -> Text {
  amount = wording.amount(limit.measure, ratings.amount(limit.measure))
  :measured(other) = limit.bound else return amount
  "{amount} against {wording.amount(other, ratings.amount(other))}"
}
