// The library's main question: may this driver make this trip?
import ./license_spec { obeys_medical_codes, permits }
import ./limits { Ratings }
import ./papers { Papers }
import ./rights { Right, is_given, knows_license }
import ./rulebook { Rulebook, is_defined_for }
import ./terms { Terms, terms_of }
import ./towing { LoadCheck }
import ./trip { Trailer, Trip, Vehicle }

pub table Verdict            | is_covered: Bool | is_overloaded: Bool | words: Str {
  allowed                    | true             | false               | "allowed"
  not_covered                | false            | false               | "not covered by the license"
  overloaded                 | true             | true                | "overloaded"
  not_covered_and_overloaded | false            | true                | "not covered by the license, and overloaded"
}

// The two tests that a trip has to pass.
pub type Test = license | load

pub fn Verdict.passes(self, which: Test) -> Bool {
  match which {
    :license => @is_covered
    :load => not @is_overloaded
  }
}

table verdict_of(is_covered: Bool, is_within_limits: Bool) -> Verdict {
  true  | true  => :allowed
  true  | false => :overloaded
  false | true  => :not_covered
  false | false => :not_covered_and_overloaded
}

// The outcome of the license test.
pub data Entitlement {
  covering: List<Terms>,       // The driver's rights that cover the trip, today's rules first.
  falling_short: List<Terms>,  // The driver's other rights.
  categories: List<Text>,      // Every category that fits the combination, held or not.
}

pub data Decision { verdict: Verdict, entitlement: Entitlement, loads: List<LoadCheck> }

// The driver has this right, and it permits all of the trip.
pub spec fn covers(book: Rulebook, right: Right, papers: Papers) -> Bool {
  is_given(book, papers.driver, right) and permits(book, right, papers)
}

pub spec fn is_licensed(book: Rulebook, papers: Papers) -> Bool {
  any right: Right { covers(book, right, papers) }
}

fn entitlement_of(book: Rulebook, papers: Papers) -> Entitlement {
  claim succeeds == knows_license(book, papers.driver)
  claim if succeeds { result.covering.is_empty() == not is_licensed(book, papers) }

  claim if succeeds {
    every right: Right {
      result.covering.any(terms => terms.right == right) == covers(book, right, papers)
    }
  }

  claim if succeeds {
    every name: Text {
      result.categories.has(name) == is_defined_for(book, name, papers.ratings)
    }
  }

  terms = terms_of(book, papers.driver)
  Entitlement {
    covering: terms.filter(each => each.are_met(papers)),
    falling_short: terms.filter(each => not each.are_met(papers)),
    categories: book.categories_for(papers.ratings),
  }
}

// Fails if the license has a category or a code that the rules don't define.
pub fn decide(book: Rulebook, trip: Trip) -> Decision {
  claim succeeds == knows_license(book, trip.driver)
  claim if succeeds {
    result.verdict.is_covered == is_licensed(book, Papers.of(trip))
  }

  // The rights that it gives as reasons are all those that cover the trip, and no others.
  claim if succeeds {
    every right: Right {
      result.entitlement.covering.any(terms => terms.right == right)
        == covers(book, right, Papers.of(trip))
    }
  }

  claim if succeeds {
    result.verdict.is_overloaded == not towing.obeys_plates(trip.vehicle, trip.trailer)
  }

  // The categories that it names are all those that fit the plates, and no others.
  claim if succeeds {
    every name: Text {
      result.entitlement.categories.has(name)
        == is_defined_for(book, name, Ratings.of(trip.vehicle, trip.trailer))
    }
  }

  // It takes both tests, so no license makes an overloaded trip allowed.
  claim if succeeds {
    (result.verdict is :allowed)
      == (is_licensed(book, Papers.of(trip)) and towing.obeys_plates(trip.vehicle, trip.trailer))
  }

  // No trip is allowed without a license.
  claim if succeeds and result.verdict is :allowed { not trip.driver.license.is_empty() }

  // No line of a license gets around a medical code on another.
  claim if succeeds and result.verdict.is_covered {
    obeys_medical_codes(book, trip.driver.license, Papers.of(trip))
  }

  entitlement = entitlement_of(book, Papers.of(trip))
  is_covered = not entitlement.covering.is_empty()
  Decision {
    verdict: verdict_of(is_covered, towing.is_within_limits(trip.vehicle, trip.trailer)),
    entitlement,
    loads: towing.load_checks(trip.vehicle, trip.trailer),
  }
}

// Two trips that differ only in their loads get the same license test: the same outcome, the same
// rights and the same categories.
pub proof fn loads_never_change_the_license_test(book: Rulebook, a: Trip, b: Trip) {
  require differ_only_in_loads(a, b)

  claim license_test(book, a) == license_test(book, b)
}

// What `decide` says about the license, or none if it fails. This is only for the proof above.
fn license_test(book: Rulebook, trip: Trip) -> (Bool, Entitlement)? {
  decision = decide(book, trip) catch _ { return none }
  (decision.verdict.is_covered, decision.entitlement)
}

// That includes how much of each load is fixed.
pub spec fn differ_only_in_loads(a: Trip, b: Trip) -> Bool {
  a.date == b.date
    and a.driver == b.driver
    and identical(a.circumstances, b.circumstances)
    and a.vehicle
      == Vehicle { ..b.vehicle, load_kg: a.vehicle.load_kg, fixed_kg: a.vehicle.fixed_kg }
    and match (a.trailer, b.trailer) {
      (some(one), some(other)) => one
        == Trailer { ..other, load_kg: one.load_kg, fixed_kg: one.fixed_kg }
      (none, none) => true
      else => false
    }
}
