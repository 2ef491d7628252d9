import ./model { is_covered }
import ./samples { classroom, line, trailer, trip_of, van }
import ./trip { Trailer, Trip }
import ./worlds { world }

fn advised(trip: Trip) -> TrailerAdvice? { trailer_advice(classroom(), Papers.of(trip)) }

// What a holder of A is told about a trailer of 2,500 kg behind a van of 3,000 kg, 2,000 kg empty.
fn advised_by_options(options: Str) -> TrailerAdvice? {
  book = Rulebook.parse(
    `{"categories": {"A": {"min_age": 0, "vehicle": [], "trailers": ` + options + "}}}"
  )
  trailer_advice(book, Papers.of(trip_of([line("A")], van(3000), trailer(2500))))
}

test "the option that allows the most decides" {
  expect advised(trip_of([line("B")], van(3500), trailer(1500))) == :lower_maximum(750)
  expect advised(trip_of([line("B")], van(2400), trailer(1500))) == :lower_maximum(1100)
}

test "a code's limit counts, and the trailer's own empty weight doesn't" {
  towed = Trailer { ..trailer(3000), empty_kg: 2900 }
  expect advised(trip_of([line("B", "1990-07-02")], van(7000), towed)) == :lower_maximum(1250)
}

test "a limit may exclude its boundary, or have the trailer on its right" {
  expect advised_by_options(`[["trailer_max < 750"]]`) == :lower_maximum(749)
  expect advised_by_options(`[["vehicle_empty >= trailer_max"]]`) == :lower_maximum(2000)
  expect advised_by_options(`[["vehicle_empty > trailer_max"]]`) == :lower_maximum(1999)
  expect advised_by_options(`[["trailer_max <= 1"]]`) == :lower_maximum(1)
  expect advised_by_options(`[["trailer_max > 500", "trailer_max < 502"]]`) == :lower_maximum(501)
}

test "the trailer stays behind if no lighter one passes, even where a heavier one would" {
  expect advised_by_options(each("[]", `[["trailer_max < 1"]]`, `[["trailer_max > 2500"]]`))
    == :leave_behind
}

test "there's no advice if the vehicle alone fails too, or has no trailer" {
  expect advised(trip_of([line("B")], van(3501), trailer(1500))) is none
  expect advised(trip_of([line("B")], van(3501))) is none
}

// Tries each lower permitted maximum in turn.
fn model_trailer_advice(book: Rulebook, trip: Trip) -> TrailerAdvice? {
  towed = try trip.trailer
  for max_kg in reverse 1..towed.max_kg {
    lighter = Trailer { ..towed, max_kg, empty_kg: 1 }
    if is_covered(book, Trip { ..trip, trailer: lighter }) { return :lower_maximum(max_kg) }
  }

  if is_covered(book, Trip { ..trip, trailer: none }) { :leave_behind } else { none }
}

test "the advice is what trying every lighter trailer finds" {
  var lighter = 0, left_behind = 0
  for seed in 0..10_000 {
    (book, trip) = world(seed)
    advice = trailer_advice(book, Papers.of(trip))
    expect (seed, advice) == (seed, model_trailer_advice(book, trip))
    if is_covered(book, trip) { continue }
    lighter += Int(advice is some(:lower_maximum(_)))
    left_behind += Int(advice is some(:leave_behind))
  }

  expect lighter > 100 and left_behind > 100
}
