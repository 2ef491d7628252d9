// What the license test would say to a lighter trailer, or to none.
import ./decision { is_licensed }
import ./license_spec { meets_all, permits }
import ./limits { Limit, Ratings }
import ./papers { Papers }
import ./requirements { all_met }
import ./rights { knows_license }
import ./rulebook { Rulebook }
import ./terms { Terms, terms_of }
import ./trip { Kg }

pub type TrailerAdvice =
  | lower_maximum(Kg)  // This may be below the empty weight of the trip's own trailer.
  | leave_behind

// Returns the greatest lower permitted maximum that passes the license test, or else says whether
// the vehicle alone does. It fails when `decide` does.
pub fn trailer_advice(book: Rulebook, papers: Papers) -> TrailerAdvice? {
  claim succeeds == knows_license(book, papers.driver)
  claim if succeeds { is_best_trailer_advice(book, papers, result) }

  rights = terms_of(book, papers.driver)
  max_kg = try papers.ratings.trailer_max_kg

  var greatest: Kg = 0
  for done, terms in rights {
    invariant greatest == 0 or (greatest < max_kg and is_licensed(book, papers.towing(greatest)))
    invariant every kg: Kg {
      every each in rights[..done] {
        if greatest < kg < max_kg { not permits(book, each.right, papers.towing(kg)) }
      }
    }

    greatest = max(greatest, heaviest_trailer(terms, papers, max_kg))
  }

  prove none_passes_between(book, papers, greatest, max_kg)
  if greatest > 0 { return :lower_maximum(greatest) }
  alone = papers.towing(none)
  if rights.any(terms => terms.are_met(alone)) { :leave_behind } else { none }
}

pub spec fn is_best_trailer_advice(book: Rulebook, papers: Papers, advice: TrailerAdvice?) -> Bool {
  max_kg = papers.ratings.trailer_max_kg else return advice is none
  if advice is some(:lower_maximum(kg)) {
    return 1 <= kg < max_kg
      and passes_towing(book, papers, kg)
      and none_passes_between(book, papers, kg, max_kg)
  }

  none_passes_between(book, papers, 0, max_kg)
    and (advice is some(:leave_behind)) == passes_towing(book, papers, none)
}

spec fn none_passes_between(book: Rulebook, papers: Papers, low: Kg, high: Kg) -> Bool {
  every kg: Kg {
    if low < kg < high { not passes_towing(book, papers, kg) }
  }
}

// This doesn't call `Papers.towing`, so that a slip there can't hide from the claims.
spec fn passes_towing(book: Rulebook, papers: Papers, trailer_max_kg: Kg?) -> Bool {
  is_licensed(book, Papers { ..papers, ratings: Ratings { ..papers.ratings, trailer_max_kg } })
}

// Returns the greatest permitted maximum under `max_kg` that meets a right's terms, or 0 if none
// does.
fn heaviest_trailer(terms: Terms, papers: Papers, max_kg: Kg) -> Kg {
  claim result == 0 or (result < max_kg and terms.hold_for(papers.towing(result)))
  claim every kg: Kg {
    if result < kg < max_kg { not terms.hold_for(papers.towing(kg)) }
  }

  var heaviest: Kg = 0
  for done, option in terms.trailer_options {
    invariant heaviest == 0 or (heaviest < max_kg and terms.hold_for(papers.towing(heaviest)))
    invariant every kg: Kg {
      every each in terms.trailer_options[..done] {
        if heaviest < kg < max_kg { not is_met_by(terms, each, papers.towing(kg)) }
      }
    }

    // If any lighter trailer passes by this option, so does the heaviest that its limits allow.
    kg = ceiling(terms.limits_with(option), papers.ratings, max_kg - 1)
    if kg > heaviest and terms.are_met(papers.towing(kg)) { heaviest = kg }
  }

  heaviest
}

spec fn is_met_by(terms: Terms, option: [Limit], papers: Papers) -> Bool {
  all_met(terms.requirements, papers) and meets_all(option, papers)
}

// Returns the greatest permitted maximum, up to `most`, that isn't too heavy for any of the limits.
fn ceiling(limits: [Limit], ratings: Ratings, most: Int) -> Int {
  claim result <= most
  claim every kg: Kg {
    if kg <= most and limits.all(limit => limit.is_met(ratings.towing(kg))) {
      kg <= result and every heavier: Kg {
        if kg <= heavier <= result { limits.all(limit => limit.is_met(ratings.towing(heavier))) }
      }
    }
  }

  min(most, limits.filter_map(limit => limit.trailer_ceiling(ratings)).min() else most)
}
