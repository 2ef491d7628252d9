// What it would take to make a trip.
import ./decision { Verdict, decide, is_licensed }
import ./easiest { are_easiest_ways, easiest_ways }
import ./loading {
  Loading, best_loading, cannot_carry_fixed_load, is_best_loading, is_overloaded_even_empty,
  passes_empty,
}
import ./other_trailers { TrailerAdvice, is_best_trailer_advice, trailer_advice }
import ./papers { Papers }
import ./rights { knows_license }
import ./rulebook { Rulebook }
import ./towing { obeys_plates }
import ./trip { Trailer, Trip, Vehicle }
import ./ways { Way }
import ./wording

// A test that the trip passes gets no advice.
pub data Advice { verdict: Verdict, license: LicenseAdvice?, load: LoadAdvice? }

// Any one of the ways passes the license test, and so does the change of trailer.
pub data LicenseAdvice { ways: List<Way>, trailer: TrailerAdvice? }

// This is for the trip's own vehicle and trailer. If no load passes, it says what is to blame.
pub type LoadAdvice =
  | carry(Loading)
  | trailer_too_heavy     // They wouldn't pass even if both were empty.
  | fixed_load_too_heavy  // They would pass empty, but no load that has the fixed parts does.

// Fails when `decide` does.
pub fn advise(book: Rulebook, trip: Trip) -> Advice {
  claim succeeds == knows_license(book, trip.driver)
  claim if succeeds { result.verdict == decide(book, trip).verdict }
  claim if succeeds {
    is_right_about_license(book, Papers.of(trip), result.license)
  }

  claim if succeeds { is_right_about_load(trip.vehicle, trip.trailer, result.load) }

  verdict = decide(book, trip).verdict
  Advice {
    verdict,
    license: if verdict.is_covered { none } else { license_advice(book, Papers.of(trip)) },
    load: if verdict.is_overloaded { load_advice(trip.vehicle, trip.trailer) } else { none },
  }
}

pub spec fn is_right_about_license(book: Rulebook, papers: Papers, advice: LicenseAdvice?) -> Bool {
  given = advice else return is_licensed(book, papers)
  not is_licensed(book, papers)
    and are_easiest_ways(book, papers, given.ways)
    and is_best_trailer_advice(book, papers, given.trailer)
}

pub spec fn is_right_about_load(vehicle: Vehicle, trailer: Trailer?, advice: LoadAdvice?) -> Bool {
  match advice {
    none => obeys_plates(vehicle, trailer)
    some(:carry(loading)) =>
      not obeys_plates(vehicle, trailer) and is_best_loading(vehicle, trailer, loading)
    some(:trailer_too_heavy) => is_overloaded_even_empty(vehicle, trailer)
    some(:fixed_load_too_heavy) =>
      cannot_carry_fixed_load(vehicle, trailer) and not is_overloaded_even_empty(vehicle, trailer)
  }
}

fn license_advice(book: Rulebook, papers: Papers) -> LicenseAdvice {
  require papers.driver.born <= papers.date

  claim succeeds == knows_license(book, papers.driver)
  claim if succeeds { are_easiest_ways(book, papers, result.ways) }
  claim if succeeds { is_best_trailer_advice(book, papers, result.trailer) }

  ways = easiest_ways(book, papers)
    .sorted_by(way => (way.date, way.category is not none, wording.way(way, papers.date)))

  LicenseAdvice { ways, trailer: trailer_advice(book, papers) }
}

fn load_advice(vehicle: Vehicle, trailer: Trailer?) -> LoadAdvice {
  if best_loading(vehicle, trailer) is some(loading) { return :carry(loading) }
  if passes_empty(vehicle, trailer) { :fixed_load_too_heavy } else { :trailer_too_heavy }
}
