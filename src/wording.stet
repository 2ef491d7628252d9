// The English for rights, requirements, load rules and ways, which explanations, teaching pairs and
// advice share.
import time { Date }
import ./limits { Limit, Measure }
import ./reasons { Reason }
import ./requirements { Condition, Requirement }
import ./rights { Right }
import ./rulebook { Rulebook }
import ./towing { LoadRule }
import ./trip { Driver }
import ./ways { Way }

pub fn kg(amount: Int) -> Text { "{amount.with_commas()} kg" }

pub fn amount(measure: Measure, number: Int) -> Text {
  if measure.is_weight { kg(number) } else { number.with_commas() }
}

// Names a category, and says how the driver comes to have it.
pub fn right(book: Rulebook, driver: Driver, given: Right) -> Text {
  held = driver.license[given.line].category
  if given.older_rule is some(position) {
    "{given.category} (kept with {held} under the rule for {book.older_rules[position].name})"
  } else if held != given.category {
    "{given.category} (implied by {held})"
  } else {
    held
  }
}

fn limit(given: Limit, verb: Str = "must be") -> Text {
  bound = match given.bound {
    :fixed(number) => amount(given.measure, number)
    :measured(other) => "{other.title}"
  }

  "{given.measure.title} {verb} {given.comparison.words} {bound}"
}

pub fn requirement(book: Rulebook, driver: Driver, given: Requirement) -> Text {
  words = condition_words(driver, given.condition)
  match given.source {
    :right => words
    :code(name) => "by code {name} ({book.codes[name].meaning}), {words}"
    :trailer_option => {
      // It would seem to hold for a vehicle alone, unless it names the trailer.
      names_trailer = given.condition is :limit(asked) and asked.names_trailer()
      if names_trailer { words } else { "{words} when towing" }
    }
  }
}

fn condition_words(driver: Driver, given: Condition) -> Text {
  match given {
    :limit(asked) => limit(asked)
    :min_age(years) => "the driver must be at least {years}"
    :issued_from(line, first) =>
      "{driver.license[line].category} must have been issued on or after {first}"
    :issued_before(line, end) =>
      "{driver.license[line].category} must have been issued before {end}"
    :old_enough_at_issue(line, _) =>
      "the driver must have been old enough for {driver.license[line].category} when it was issued"
    :circumstance(name) => "the trip must have \"{name}\""
  }
}

pub fn reason(book: Rulebook, driver: Driver, given: Reason) -> Text {
  exceptions(given.unless) + requirement(book, driver, given.requirement)
}

fn exceptions(options: [List<Limit>]) -> Text {
  if options.is_empty() { return "" }
  clauses = options.map(option => option.map(each => limit(each, "is")).join(" and "))
  "unless {clauses.join(", or ")}, "
}

pub table load_rule(rule: LoadRule) -> Str {
  :vehicle_weight => "the loaded vehicle must be within its permitted maximum"
  :trailer_weight => "the loaded trailer must be within its permitted maximum"
  :towed_weight   => "the loaded trailer must be within the vehicle's towing limit"
  :train_weight   => "the two together must be within the vehicle's train limit"
}

// Lists a way's steps, for a trip that was to be made on `date`.
pub fn way(given: Way, date: Date) -> Text {
  var steps = List<Text>()
  if given.date > date { steps.push("wait until {given.date}") }
  if given.category is some(category) { steps.push("get {category}") }
  for name in given.circumstances.keys().sorted() { steps.push("have \"{name}\"") }
  steps.join(", ")
}
