// What it would take to make a trip.
import ./decision { Verdict, decide }
import ./easiest { easiest_ways }
import ./entitlement { Papers }
import ./loading { Loading, best_loading }
import ./other_trailers { TrailerAdvice, trailer_advice }
import ./rulebook { Rulebook }
import ./trip { Trailer, Trip, Vehicle }
import ./ways { Way }
import ./wording

// A test that the trip passes gets no advice.
pub data Advice { verdict: Verdict, license: LicenseAdvice?, load: LoadAdvice? }

// Any one of the ways passes the license test, and so does the change of trailer.
pub data LicenseAdvice { ways: List<Way>, trailer: TrailerAdvice? }

// This is for the trip's own vehicle and trailer.
pub type LoadAdvice = carry(Loading) | no_load_passes

// Fails when `decide` does.
pub fn advise(book: Rulebook, trip: Trip) -> Advice {
  verdict = decide(book, trip).verdict
  Advice {
    verdict,
    license: if verdict.is_covered { none } else { license_advice(book, Papers.of(trip)) },
    load: if verdict.is_overloaded { load_advice(trip.vehicle, trip.trailer) } else { none },
  }
}

fn license_advice(book: Rulebook, papers: Papers) -> LicenseAdvice {
  ways = easiest_ways(book, papers)
    .sorted_by(way => (way.date, way.category is not none, wording.way(way, papers.date)))

  LicenseAdvice { ways, trailer: trailer_advice(book, papers) }
}

fn load_advice(vehicle: Vehicle, trailer: Trailer?) -> LoadAdvice {
  :carry(best_loading(vehicle, trailer) else return :no_load_passes)
}
