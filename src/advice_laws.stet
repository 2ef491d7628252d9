// What a student can rely on in advice. There's no code here.
import ./advice { Advice, LicenseAdvice, advise, is_right_about_license, is_right_about_load }
import ./decision { covers, decide, differ_only_in_loads, is_licensed }
import ./license_spec { obeys_medical_codes }
import ./papers { Papers }
import ./rights { Right }
import ./rulebook { Rulebook }
import ./towing { obeys_plates }
import ./trip { Trailer, Trip, Vehicle }
import ./ways { Way, is_followed }

// Any trip that takes one of the listed ways, if the license needs one, and carries the loads that
// were advised, if any were, is allowed.
pub proof fn following_it_is_allowed(book: Rulebook, trip: Trip, way: Way, after: Trip) {
  require is_followed(way, Papers.of(trip), Papers.of(after))

  claim if advise(book, trip) returns advice {
    if decide(book, after) returns decision {
      if offers(advice, trip, way) and carries(advice, trip, after) { decision.verdict is :allowed }
    }
  }

  prove every advice: Advice {
    if is_right_about_license(book, Papers.of(trip), advice.license) and offers(advice, trip, way) {
      is_licensed(book, Papers.of(after))
    }
  } by {
    if advice.license is none {
      prove every right: Right {
        if covers(book, right, Papers.of(trip)) { covers(book, right, Papers.of(after)) }
      }
    }
  }

  prove every advice: Advice {
    if is_right_about_load(trip.vehicle, trip.trailer, advice.load)
        and carries(advice, trip, after) {
      obeys_plates(after.vehicle, after.trailer)
    }
  }
}

// A trip that is covered already needs no step.
spec fn offers(advice: Advice, trip: Trip, way: Way) -> Bool {
  license = advice.license
    else return way.date == trip.date and way.category is none and way.circumstances.is_empty()
  license.ways.has(way)
}

// The vehicle and the trailer are the trip's own, with the loads that were advised.
spec fn carries(advice: Advice, trip: Trip, after: Trip) -> Bool {
  load = advice.load else return after.vehicle == trip.vehicle and after.trailer == trip.trailer
  :carry(loading) = load else return false
  after.vehicle == Vehicle { ..trip.vehicle, load_kg: loading.vehicle_kg }
    and match (trip.trailer, loading.trailer_kg) {
      (some(towed), some(load_kg)) => after.trailer == Trailer { ..towed, load_kg }
      else => after.trailer is none
    }
}

// Whatever category a listed way gets, it still obeys the medical codes on the license held now.
pub proof fn no_way_sheds_a_medical_code(book: Rulebook, trip: Trip, way: Way, after: Papers) {
  require is_followed(way, Papers.of(trip), after)

  claim if advise(book, trip) returns advice {
    if advice.license is some(license) and license.ways.has(way) {
      obeys_medical_codes(book, trip.driver.license, after)
    }
  }

  prove every advice: LicenseAdvice {
    if is_right_about_license(book, Papers.of(trip), advice) and advice.ways.has(way) {
      is_licensed(book, after)
    }
  }

  prove if is_licensed(book, after) { obeys_medical_codes(book, trip.driver.license, after) }
}

// Nor does marking a part of them as fixed.
pub proof fn loads_never_change_the_license_advice(book: Rulebook, a: Trip, b: Trip) {
  require differ_only_in_loads(a, b)

  claim if advise(book, a) returns one {
    if advise(book, b) returns other { one.license == other.license }
  }
}

// Nor does anything else but the vehicle and the trailer, even the rules.
pub proof fn licenses_never_change_the_load_advice(
  book: Rulebook,
  a: Trip,
  other_book: Rulebook,
  b: Trip,
) {
  require a.vehicle == b.vehicle, a.trailer == b.trailer

  claim if advise(book, a) returns one {
    if advise(other_book, b) returns other { one.load == other.load }
  }
}

// Each figure has the fixed load in it, and no more is left behind than was loose.
pub proof fn fixed_load_stays_where_it_is(book: Rulebook, trip: Trip) {
  claim if advise(book, trip) returns advice {
    if advice.load is some(:carry(loading)) {
      loading.vehicle_kg >= trip.vehicle.fixed_kg
        and (loading.trailer_kg else 0) >= (trip.trailer?.fixed_kg else 0)
        and loading.left_behind_kg <= loose_kg(trip)
    }
  }
}

spec fn loose_kg(trip: Trip) -> Int {
  in_vehicle = trip.vehicle.load_kg - trip.vehicle.fixed_kg
  towed = trip.trailer else return in_vehicle
  in_vehicle + towed.load_kg - towed.fixed_kg
}

// The two trips have the same loads, and may mark different parts of them as fixed.
pub proof fn fixing_load_changes_no_verdict(book: Rulebook, a: Trip, b: Trip) {
  require differ_only_in_loads(a, b)
  require a.vehicle.load_kg == b.vehicle.load_kg, a.trailer?.load_kg == b.trailer?.load_kg

  claim if decide(book, a) returns one {
    if decide(book, b) returns other { one.verdict == other.verdict }
  }
}

pub proof fn only_a_fixed_load_is_blamed(book: Rulebook, trip: Trip) {
  require trip.vehicle.fixed_kg == 0, (trip.trailer?.fixed_kg else 0) == 0

  claim if advise(book, trip) returns advice { advice.load is not some(:fixed_load_too_heavy) }
}
