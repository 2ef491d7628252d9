// All that the license test sees of a trip. There are no loads in it.
import time { Date }
import ./limits { Ratings }
import ./trip { Driver, Kg, Trip }

pub data Papers { date: Date, driver: Driver, ratings: Ratings, circumstances: Set<Text> }

pub fn Papers.of(trip: Trip) -> Papers {
  // The claims about coverage are stated on papers, so they rest on these being the trip's own.
  claim result.date == trip.date, result.driver == trip.driver
  claim identical(result.circumstances, trip.circumstances)
  claim result.ratings == Ratings.of(trip.vehicle, trip.trailer)

  Papers {
    date: trip.date,
    driver: trip.driver,
    ratings: Ratings.of(trip.vehicle, trip.trailer),
    circumstances: trip.circumstances,
  }
}

// The same papers, with another trailer or none.
pub fn Papers.towing(self, trailer_max_kg: Kg?) -> Papers {
  Papers { ..self, ratings: @ratings.towing(trailer_max_kg) }
}

pub fn Papers.age(self) -> Int {
  claim result == @driver.age_on(@date)

  @driver.age_on(@date)
}
