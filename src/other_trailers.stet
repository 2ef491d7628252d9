// What the license test would say to a lighter trailer, or to none.
import ./entitlement { Papers, Terms, terms_of }
import ./limits { Limit, Ratings }
import ./rulebook { Rulebook }
import ./trip { Kg }

pub type TrailerAdvice =
  | lower_maximum(Kg)  // This may be below the empty weight of the trip's own trailer.
  | leave_behind

// Returns the greatest lower permitted maximum that passes the license test, or else says whether
// the vehicle alone does. It fails when `decide` does.
pub fn trailer_advice(book: Rulebook, papers: Papers) -> TrailerAdvice? {
  rights = terms_of(book, papers.driver)
  max_kg = try papers.ratings.trailer_max_kg

  var towing = papers, greatest = 0
  for terms in rights {
    for option in terms.trailers {
      // If a right covers any lighter trailer by this option, it covers the heaviest that fits.
      kg = ceiling(terms, option, papers.ratings, max_kg - 1)
      if kg <= greatest { continue }
      towing.ratings.trailer_max_kg = kg
      if terms.are_met(towing) { greatest = kg }
    }
  }

  if greatest > 0 { return :lower_maximum(greatest) }
  towing.ratings.trailer_max_kg = none
  if rights.any(terms => terms.are_met(towing)) { :leave_behind } else { none }
}

// Returns the greatest permitted maximum, up to `most`, that isn't too heavy for a right's
// requirements or for one of its trailer options.
fn ceiling(terms: Terms, option: [Limit], ratings: Ratings, most: Int) -> Int {
  var kg = most
  for requirement in terms.requirements {
    :limit(limit) = requirement.condition else continue
    kg = min(kg, limit.trailer_ceiling(ratings) else kg)
  }

  for limit in option { kg = min(kg, limit.trailer_ceiling(ratings) else kg) }

  kg
}
