// Teaching pairs: two trips that are one step apart in one fact, on opposite sides of a limit.
import ./decision { Decision, Verdict, covers, decide }
import ./facts { Fact, agree_except_in, are_one_step_apart, facts_of }
import ./issue_ages { is_old_enough }
import ./issue_dates { may_move_issue_to }
import ./papers { Papers }
import ./reasons { Reason, relied_on }
import ./requirements { Condition }
import ./rights { Right, knows_license }
import ./rulebook { Rulebook }
import ./towing { LoadRule }
import ./trip { Driver, Trip }

pub data Example { trip: Trip, verdict: Verdict }

pub type DecidingLimit = license(Right, Reason) | load(LoadRule)

pub data Pair {
  fact: Fact,
  limit: DecidingLimit,
  within: Example,  // This one meets the limit.
  // This one doesn't. It's one kilogram, seat or day away, or the opposite choice.
  beyond: Example,
}

// Returns the nearest pair in each direction for each fact, with the most telling first. For an
// allowed trip, they show the limits that it would reach first. For any other, they show what would
// get it through a test that it fails. It fails when `decide` does.
pub fn teaching_pairs(book: Rulebook, trip: Trip) -> List<Pair> {
  claim succeeds == knows_license(book, trip.driver)
  claim if succeeds {
    every pair in result { is_sound(book, trip, pair) }
  }

  claim if succeeds {
    every pair in result { moves_no_issue_too_early(book, trip, pair) }
  }

  decision = decide(book, trip)
  conditions = conditions_of(decision, trip.driver)

  var pairs = List<Pair>()
  for fact in facts_of(book, trip) {
    invariant every pair in pairs {
      is_sound(book, trip, pair) and moves_no_issue_too_early(book, trip, pair)
    }

    if decision.verdict is not :allowed and decision.verdict.passes(fact.teaches()) { continue }
    (least, greatest) = fact.extremes(book, trip)
    for end in [least, greatest] {
      steps = steps_toward(trip, fact, end, conditions)
      if first_pair(book, trip, fact, steps) is some(pair) { pairs.push(pair) }
    }
  }

  pairs.sorted_by(pair => rank(pair, trip))
}

// Both examples are the given trip but for one fact, in which they're one step apart. Each has the
// verdict that `decide` gives it, and those differ. One meets the pair's limit, and the other
// doesn't.
spec fn is_sound(book: Rulebook, trip: Trip, pair: Pair) -> Bool {
  within = pair.within
  beyond = pair.beyond
  agree_except_in(pair.fact, trip, within.trip)
    and agree_except_in(pair.fact, trip, beyond.trip)
    and are_one_step_apart(pair.fact, within.trip, beyond.trip)
    and is_judged(book, within)
    and is_judged(book, beyond)
    and within.verdict != beyond.verdict
    and meets(within.trip, pair.limit)
    and not meets(beyond.trip, pair.limit)
    and names_a_right_that_decides(book, pair.limit, within.trip, beyond.trip)
    and relies_on_no_underage_issue(book, within)
    and relies_on_no_underage_issue(book, beyond)
}

// A limit of the license is named with a right that the driver has, and that covers only one side.
spec fn names_a_right_that_decides(
  book: Rulebook,
  limit: DecidingLimit,
  within: Trip,
  beyond: Trip,
) -> Bool {
  :license(right, _) = limit else return true
  covers(book, right, Papers.of(within)) and not covers(book, right, Papers.of(beyond))
}

// This limits the verdict, whatever the dates: an example that is called covered has a right of
// today's, or one that is kept with a line that the driver was old enough for.
spec fn relies_on_no_underage_issue(book: Rulebook, given: Example) -> Bool {
  driver = given.trip.driver
  not given.verdict.is_covered or any right: Right {
    covers(book, right, Papers.of(given.trip))
      and driver.license.get(right.line) is some(held)
      and (right.older_rule is none or is_old_enough(book, driver, right.line, held.issued))
  }
}

// This limits the search, whatever the verdicts: it never moves an issue date back to before the
// driver was first old enough.
spec fn moves_no_issue_too_early(book: Rulebook, trip: Trip, pair: Pair) -> Bool {
  :issued(line) = pair.fact else return true
  (pair.within.trip.driver.license.get(line) is some(inside)
      and may_move_issue_to(book, trip.driver, line, inside.issued))
    and (pair.beyond.trip.driver.license.get(line) is some(outside)
      and may_move_issue_to(book, trip.driver, line, outside.issued))
}

spec fn meets(trip: Trip, limit: DecidingLimit) -> Bool {
  match limit {
    :license(_, reason) => reason.requirement.condition.is_met(Papers.of(trip))
    :load(rule) => rule.is_met(trip.vehicle, trip.trailer)
  }
}

spec fn is_judged(book: Rulebook, given: Example) -> Bool {
  decision = decide(book, given.trip) catch _ { return false }
  decision.verdict == given.verdict
}

// Pairs with an allowed side come first. Among them weights do, and then the nearest.
fn rank(pair: Pair, trip: Trip) -> (Bool, Bool, Int) {
  distance = (pair.fact.value(pair.within.trip) - pair.fact.value(trip)).abs()
  (pair.within.verdict is not :allowed, not pair.fact.is_weight(), distance)
}

// The one-way parts of every condition of every right. No fact changes which rights a driver has,
// only which are met.
fn conditions_of(decision: Decision, driver: Driver) -> Set<Condition> {
  var conditions = Set<Condition>()
  for terms in decision.entitlement.covering + decision.entitlement.falling_short {
    for requirement in terms.requirements { conditions.add(requirement.condition) }
    for option in terms.trailer_options {
      for limit in option { conditions.add(:limit(limit)) }
    }
  }

  Set.of(conditions.keys().flat_map(condition => condition.one_way_parts(driver)))
}

// A test can change its outcome many times as a fact grows, but only where one of its conditions
// does. This returns those places between the trip's own value and `end`, nearest first. Each is
// the lower of two neighboring values.
fn steps_toward(trip: Trip, fact: Fact, end: Int, conditions: Set<Condition>) -> List<Int> {
  claim every step in result { min(fact.value(trip), end) <= step }

  start = fact.value(trip)
  low = min(start, end)
  high = max(start, end)
  steps = match fact.teaches() {
    :license => conditions.filter_map(
      condition => find_step(low, high, value => condition.is_met(Papers.of(fact.set(trip, value))))
    )
    :load => LoadRule.all.filter_map(rule => find_step(low, high, value => {
      changed = fact.set(trip, value)
      rule.is_met(changed.vehicle, changed.trailer)
    }))
  }

  var nearest_first = steps.sorted_by(step => if end < start { -step } else { step })
  nearest_first.dedup()
  nearest_first
}

// Bisects for the value after which `is_met` changes, which it may do only once.
fn find_step(least: Int, greatest: Int, is_met: fn(Int) -> Bool) -> Int? {
  claim if result is some(step) { least <= step }

  at_least = is_met(least)
  if is_met(greatest) == at_least { return none }

  var low = least, high = greatest
  while high - low > 1 {
    middle = low + (high - low) / 2
    if is_met(middle) == at_least { low = middle } else { high = middle }
  }

  low
}

fn first_pair(book: Rulebook, trip: Trip, fact: Fact, steps: [Int]) -> Pair? {
  claim if knows_license(book, trip.driver) { succeeds }
  claim if succeeds and result is some(pair) { is_sound(book, trip, pair) }
  claim if succeeds and result is some(pair) {
    pair.fact == fact and steps.has(min(fact.value(pair.within.trip), fact.value(pair.beyond.trip)))
  }

  taught = fact.teaches()
  for step in steps {
    lower = example(book, fact.set(trip, step))
    upper = example(book, fact.set(trip, step + 1))

    // The rest of the proof is much quicker once this is known.
    prove are_one_step_apart(fact, lower.trip, upper.trip),
      are_one_step_apart(fact, upper.trip, lower.trip)
    lower_passes = lower.verdict.passes(taught)
    if lower_passes == upper.verdict.passes(taught) { continue }

    (within, beyond) = if lower_passes { (lower, upper) } else { (upper, lower) }
    limit = match taught {
      :license => license_limit(book, within.trip, beyond.trip)
      :load => load_limit(beyond.trip)
    }

    return Pair { fact, limit, within, beyond }
  }

  none
}

fn example(book: Rulebook, take trip: Trip) -> Example {
  claim succeeds == knows_license(book, (old trip).driver)
  claim if succeeds { identical(result.trip, old trip) and is_judged(book, result) }
  claim if succeeds and not result.verdict.is_covered {
    every right: Right { not covers(book, right, Papers.of(result.trip)) }
  }

  verdict = decide(book, trip).verdict
  Example { trip, verdict }
}

fn load_limit(beyond: Trip) -> DecidingLimit {
  rule = LoadRule.all.first_where(each => not each.is_met(beyond.vehicle, beyond.trailer))
    else panic("an overloaded trip breaks a rule")
  :load(rule)
}

// Every right that covers one trip falls short of the other. This names what the first one lacks.
fn license_limit(book: Rulebook, within: Trip, beyond: Trip) -> DecidingLimit {
  claim succeeds == knows_license(book, within.driver)
  claim if succeeds { meets(within, result) and not meets(beyond, result) }
  claim if succeeds {
    result is :license(right, _) and covers(book, right, Papers.of(within))
  }

  decision = decide(book, within)
  terms = decision.entitlement.covering.first() else panic("a covered trip has a right")
  inside = Papers.of(within)
  outside = Papers.of(beyond)
  reasons = relied_on(terms, inside)
  reason = reasons.first_where(
    each => each.requirement.condition.is_met(inside)
      and not each.requirement.condition.is_met(outside)
  ) else panic("a trip that isn't covered lacks something that a covered one has")
  :license(terms.right, reason)
}
