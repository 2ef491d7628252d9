import ./explanation { explain }
import ./lessons { lesson }
import ./model { followed, loaded, medical_codes_on_lines, model_verdict }
import ./samples { classroom, day, line, trailer, trip_of, van }
import ./worlds { world, world_of_learners, world_with_fixed_loads }

test "an allowed trip gets no advice" {
  expect advise(classroom(), trip_of([line("B")], van(3500)))
    == Advice { verdict: :allowed, license: none, load: none }
}

test "a trip that fails both tests gets advice on each" {
  trip = trip_of([line("B")], van(3500), Trailer { ..trailer(1500), load_kg: 1250 })
  expect advise(classroom(), trip) == Advice {
    verdict: :not_covered_and_overloaded,
    license: LicenseAdvice {
      ways: [Way { date: trip.date, category: "BE" }],
      trailer: :lower_maximum(750),
    },
    load: :carry(Loading { vehicle_kg: 50, trailer_kg: 1200, left_behind_kg: 0 }),
  }
}

test "ways go by day, then those without a category first, then by their text's character codes" {
  book = Rulebook.parse("""
    \{"categories": \{
      "A": \{"min_age": 57, "vehicle": []},
      "b": \{"min_age": 0, "vehicle": []},
      "B": \{"min_age": 0, "vehicle": []},
      "B 2": \{"min_age": 0, "vehicle": []}},
    "codes": \{
      "1": \{"meaning": "", "needs": ["glasses"]},
      "2": \{"meaning": "", "needs": ["élan", "zeal", "Zest", "zeal"]},
      "3": \{"meaning": "", "needs": ["a hat"]}}}
    """)

  var trip = trip_of([line("B", codes: ["3"]), line("B", codes: ["2"])], van(3500))
  trip.driver.codes.push("1")
  ways = advise(book, trip).license?.ways else panic("the trip isn't covered")
  expect ways.map(way => wording.way(way, day("2027-01-08"))).join("\n") == """
    have "Zest", have "glasses", have "zeal", have "élan"
    have "a hat", have "glasses"
    get B 2, have "glasses"
    get B, have "glasses"
    get b, have "glasses"
    wait until 2027-03-15, get A, have "glasses"
    """
}

test "following any way, with the loads advised, is allowed unless no load passes" {
  var with_both = 0
  for seed in 0..3000 {
    for (book, trip) in [world(seed), world_of_learners(seed), world_with_fixed_loads(seed)] {
      advice = advise(book, trip)
      expect advice.verdict == model_verdict(book, trip)
      if advice.load is some(:trailer_too_heavy | :fixed_load_too_heavy) { continue }

      reloaded = if advice.load is some(:carry(loading)) { loaded(trip, loading) } else { trip }
      ways = advice.license?.ways else [Way { date: trip.date }]
      for way in ways {
        expect (seed, decide(book, followed(reloaded, way)).verdict) == (seed, :allowed)
        with_both += Int(advice.verdict == :not_covered_and_overloaded)
      }
    }
  }

  expect with_both > 100
}

test "loads never change the license advice, nor a license the load advice" (
  seed: u32,
  other_seed: u32,
) {
  (book, trip) = world_of_learners(Int(seed))
  (other_book, other) = world(Int(other_seed))
  advice = advise(book, trip)

  loading = Loading {
    vehicle_kg: other.vehicle.load_kg,
    trailer_kg: other.trailer?.load_kg else 0,
    left_behind_kg: 0,
  }

  expect advise(book, loaded(trip, loading)).license == advice.license
  expect advise(other_book, Trip { ..other, vehicle: trip.vehicle, trailer: trip.trailer }).load
    == advice.load
}

test "marking load as fixed changes no explanation, no verdict and no license advice" {
  for seed in 0..1000 {
    (book, loose) = world(seed)
    (_, marked) = world_with_fixed_loads(seed)
    expect (seed, explain(book, marked)) == (seed, explain(book, loose))

    advice = advise(book, marked)
    expect (seed, advice) == (seed, Advice { ..advise(book, loose), load: advice.load })
  }
}

test "a medical code on a line gets the answers that it would on the driver, after the others" {
  set_time_limit(120s)
  var moved = 0
  for seed in 0..1000 {
    for (book, trip) in [world(seed), world_of_learners(seed)] {
      medical = medical_codes_on_lines(book, trip)
      if medical.is_empty() { continue }
      var on_driver = copy trip
      on_driver.driver.codes.append(medical)
      for edit held in on_driver.driver.license { held.codes.retain(name => not medical.has(name)) }

      expect (seed, explain(book, trip)) == (seed, explain(book, on_driver))
      expect (seed, lesson(book, trip)) == (seed, lesson(book, on_driver))
      expect (seed, advise(book, trip)) == (seed, advise(book, on_driver))
      moved += 1
    }
  }

  expect moved > 200
}
