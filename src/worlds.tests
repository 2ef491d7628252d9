// Random rulebooks and trips. They have few names, tiny weights and dates around February 29, so
// that values often land on a boundary.
import random { Rng }
import time { Date }
import ./limits { Comparison, Limit, Measure }
import ./rulebook { Category, Code, Definitions, Grant, OlderRule, Rulebook }
import ./trip { Driver, LicenseLine, Trailer, Trip, Vehicle }

const category_names: List<Text> = ["A", "B", "C", "D"]
const code_names: List<Text> = ["1", "2"]
pub const circumstances: List<Text> = ["glasses", "automatic"]

// Past these, no weight or date changes a verdict in any of these worlds.
pub const last_telling_number = 40
pub const last_telling_day = Date { year: 2006, month: 12, day: 31 }

pub fn world(seed: Int) -> (Rulebook, Trip) {
  var rng = random.new(u64(seed))
  book = any_rulebook(edit rng)
  (book, any_trip(edit rng))
}

// The same world, with any part of each load marked as fixed.
pub fn world_with_fixed_loads(seed: Int) -> (Rulebook, Trip) {
  var rng = random.new(u64(seed))
  book = any_rulebook(edit rng)
  var trip = any_trip(edit rng)
  trip.vehicle.fixed_kg = rng.below(trip.vehicle.load_kg + 1)
  if edit trip.trailer is some(towed) { towed.fixed_kg = rng.below(towed.load_kg + 1) }
  (book, trip)
}

fn pick<T: Copy>(edit rng: Rng, choices: [T]) -> T { choices[rng.below(choices.size)] }

fn few_of(edit rng: Rng, names: [Text]) -> List<Text> { names.filter(_ => rng.below(4) == 0) }

fn any_date(edit rng: Rng, year: Int) -> Date {
  Date.of(year, 2, 27)?.plus_days(rng.below(4)) else panic("that's a date")
}

fn any_limits(edit rng: Rng) -> List<Limit> {
  List.filled_by(rng.below(3), _ => {
    measure = pick(edit rng, Measure.all)
    comparison = pick(edit rng, Comparison.all)
    other = pick(edit rng, Measure.all)
    if rng.below(4) == 0 and other.is_weight == measure.is_weight {
      return Limit { measure, comparison, bound: :measured(other) }
    }

    Limit { measure, comparison, bound: :fixed(rng.below(12)) }
  })
}

fn any_older_rule(edit rng: Rng) -> OlderRule {
  OlderRule {
    name: "old times",
    holders_of: pick(edit rng, category_names),
    issued_from: if rng.below(2) == 0 { any_date(edit rng, 2001) } else { none },
    issued_before: any_date(edit rng, 2002),
    grants: List.filled_by(1 + rng.below(2), _ => Grant {
      category: pick(edit rng, category_names),
      codes: few_of(edit rng, code_names),
    }),
    min_age: if rng.below(2) == 0 { u8(rng.below(6)) } else { none },
  }
}

fn any_rulebook(edit rng: Rng) -> Rulebook {
  var definitions = Definitions { categories: Map() }
  for name in category_names {
    definitions.categories[name] = Category {
      min_age: u8(rng.below(6)),
      vehicle: any_limits(edit rng),
      trailers: List.filled_by(rng.below(3), _ => any_limits(edit rng)),
      implies: few_of(edit rng, category_names),
    }
  }

  for name in code_names {
    definitions.codes[name] = Code {
      meaning: "a code",
      limits: any_limits(edit rng),
      needs: few_of(edit rng, circumstances),
      medical: rng.below(3) == 0,
    }
  }

  definitions.older_rules = List.filled_by(rng.below(4), _ => any_older_rule(edit rng))
  rulebook_of(definitions)
}

// The rules refuse a code that asks for nothing, so one that drew nothing gets a limit that every
// trip meets.
fn rulebook_of(take definitions: Definitions) -> Rulebook {
  for name in definitions.codes.keys() {
    edit code = definitions.codes[name]
    if code.limits.is_empty() and code.needs.is_empty() {
      code.limits.push(Limit { measure: :vehicle_max, comparison: :over, bound: :fixed(0) })
    }
  }

  Rulebook.new(definitions) catch _ { panic("every name is defined") }
}

fn any_line(edit rng: Rng) -> LicenseLine {
  year = 2001 + rng.below(2)
  LicenseLine {
    category: pick(edit rng, category_names),
    issued: any_date(edit rng, year),
    codes: few_of(edit rng, code_names),
  }
}

fn any_trip(edit rng: Rng) -> Trip {
  year = 2003 + rng.below(3)
  Trip {
    date: any_date(edit rng, year),
    driver: Driver {
      born: any_date(edit rng, 2000),
      license: List.filled_by(1 + rng.below(3), _ => any_line(edit rng)),
      codes: if rng.below(2) == 0 { few_of(edit rng, code_names) } else { [] },
    },
    vehicle: Vehicle {
      max_kg: 3 + rng.below(6),
      empty_kg: 1 + rng.below(3),
      load_kg: rng.below(4),
      passenger_seats: u16(rng.below(10)),
      tows_braked_kg: rng.below(9),
      tows_unbraked_kg: rng.below(6),
      train_max_kg: if rng.below(2) == 0 { rng.below(14) } else { none },
    },
    trailer: if rng.below(3) == 0 {
      none
    } else {
      Trailer {
        max_kg: 2 + rng.below(6),
        empty_kg: 1 + rng.below(2),
        load_kg: rng.below(3),
        has_brakes: rng.below(2) == 0,
      }
    },
    circumstances: Set.of(circumstances.filter(_ => rng.below(2) == 0)),
  }
}

// In the worlds above, every period ends at about the same time. In these, ages at issue decide:
// periods begin and end all through the driver's early years, and only D covers the vehicle, which
// only an older rule gives.
pub fn world_of_ages(seed: Int) -> (Rulebook, Trip) {
  var rng = random.new(u64(seed))
  var definitions = Definitions { categories: Map() }
  for name in category_names {
    definitions.categories[name] = Category {
      min_age: u8(1 + rng.below(5)),
      vehicle: [
        Limit {
          measure: :vehicle_max,
          comparison: :at_most,
          bound: :fixed(if name == "D" { 9 } else { 0 }),
        },
      ],
      implies: few_of(edit rng, ["A", "B"]),
    }
  }

  definitions.older_rules = List.filled_by(2 + rng.below(5), _ => any_rule_about_ages(edit rng))
  book = rulebook_of(definitions)
  license = List.filled_by(1 + rng.below(2), _ => LicenseLine {
    category: pick(edit rng, held_names),
    issued: any_date_from(edit rng, 2001),
  })

  trip = Trip {
    date: any_date(edit rng, 2006),
    driver: Driver { born: any_date(edit rng, 2000), license },
    vehicle: Vehicle { max_kg: 5, empty_kg: 1, load_kg: 0, passenger_seats: 0 },
  }

  (book, trip)
}

const held_names: List<Text> = ["A", "A", "A", "B"]

// A day around February 29, in a year up to 2005.
fn any_date_from(edit rng: Rng, first_year: Int) -> Date {
  year = first_year + rng.below(2006 - first_year)
  any_date(edit rng, year)
}

fn any_rule_about_ages(edit rng: Rng) -> OlderRule {
  first = any_date_from(edit rng, 2000)
  end = any_date_from(edit rng, 2001)
  OlderRule {
    name: "old times",
    holders_of: pick(edit rng, held_names),
    issued_from: if first < end { first } else { none },
    issued_before: end,
    grants: List.filled_by(1 + rng.below(2), _ => Grant {
      category: pick(edit rng, category_names),
    }),
    min_age: if rng.below(4) > 0 { u8(rng.below(4)) } else { none },
  }
}

// In the worlds above, every period is over by the day of the trip. In these the driver is young,
// periods are still to come, some categories are closed, and codes often need circumstances.
pub fn world_of_learners(seed: Int) -> (Rulebook, Trip) {
  var rng = random.new(u64(seed))
  book = any_rulebook(edit rng)
  var definitions = Definitions { categories: book.categories, codes: book.codes }
  for name in category_names { definitions.categories[name].closed = rng.below(4) == 0 }
  for name in code_names {
    definitions.codes[name].needs = circumstances.filter(_ => rng.below(2) == 0)
    if rng.below(2) == 0 { definitions.codes[name].limits.clear() }
  }

  definitions.older_rules = List.filled_by(rng.below(6), _ => {
    var rule = any_rule_about_ages(edit rng)
    rule.holders_of = pick(edit rng, category_names)
    for edit grant in rule.grants { grant.codes = few_of(edit rng, code_names) }
    rule
  })

  var trip = any_trip(edit rng)
  year = 2001 + rng.below(3)
  date = any_date(edit rng, year)
  trip.driver.license.retain(line => line.issued <= date)
  trip.date = date
  trip.circumstances = Set.of(few_of(edit rng, circumstances))
  (rulebook_of(definitions), trip)
}
