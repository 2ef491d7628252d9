// The instructor's table: categories, restriction codes and older rules.
part proofs/implications

import json { Json }
import time { Date }
import ./limits { Limit, Ratings }

pub type Age = u8

pub data Category {
  min_age: Age,
  vehicle: List<Limit>,              // All of these have to be met, with a trailer or without.
  trailers: List<List<Limit>> = [],  // A trailer has to meet all the limits in one of these lists.
  implies: List<Text> = [],
  closed: Bool = false,  // Nobody can get it now, though it may be held, implied or kept.
}

pub data Code {
  meaning: Text,
  limits: List<Limit> = [],
  needs: List<Text> = [],  // Circumstances that the trip has to have.
  medical: Bool = false,   // It's about the driver, whichever line of the license it's printed on.
}

pub data Grant { category: Text, codes: List<Text> = [] }

// What the holders of a category keep, if it was issued to them in a certain period.
pub data OlderRule {
  name: Text,
  holders_of: Text,
  issued_from: Date? = none,  // The first day of the period.
  issued_before: Date,        // The first day after it.
  grants: List<Grant>,
  min_age: Age? = none,  // This replaces the minimum age of all that the rule gives.
}
  where not (issued_from is some(first) and first >= issued_before),
    "issued_from must be earlier than issued_before"

pub data Definitions {
  categories: Map<Text, Category>,
  codes: Map<Text, Code> = Map(),
  older_rules: List<OlderRule> = [],
}

pub Definitions is Json

// Definitions in which every name that is used is defined, and every code asks for something.
pub type Rulebook {
  pub readonly categories: Map<Text, Category>,
  pub readonly codes: Map<Text, Code>,
  pub readonly older_rules: List<OlderRule>,
}
  claim defines_its_names(@categories, @codes, @older_rules)
  claim has_no_empty_code(@codes)

pub type UnknownName = category(Text) | code(Text)

pub UnknownName is Shown {
  fn text(self) -> LogLine {
    match self {
      :category(name) => "the rules define no category {name}"
      :code(name) => "the rules define no restriction code {name}"
    }
  }
}

// A code with no limit and no need. Accepting it would lift its restriction without a word.
pub data EmptyCode { name: Text }

pub EmptyCode is Shown {
  fn text(self) -> LogLine { "restriction code {@name} has no limit and no need" }
}

pub fn Rulebook.new(take definitions: Definitions) -> Rulebook {
  spec given = old definitions
  claim succeeds
    == (defines_its_names(given.categories, given.codes, given.older_rules)
      and has_no_empty_code(given.codes))

  claim if succeeds {
    identical(result.categories, given.categories)
      and identical(result.codes, given.codes)
      and result.older_rules == given.older_rules
  }

  Definitions { categories, codes, older_rules } = take definitions
  for _, category in categories {
    for name in category.implies { check_category(categories, name) }
  }

  for rule in older_rules {
    check_category(categories, rule.holders_of)
    for grant in rule.grants {
      check_category(categories, grant.category)
      check_codes(codes, grant.codes)
    }
  }

  for name, code in codes {
    if code.limits.is_empty() and code.needs.is_empty() { fail EmptyCode { name } }
  }

  Rulebook { categories, codes, older_rules }
}

fn check_category(categories: Map<Text, Category>, name: Str) {
  if not categories.has(name) { fail UnknownName.category(name) }
}

pub fn check_codes(codes: Map<Text, Code>, names: [Text]) {
  if names.first_where(name => not codes.has(name)) is some(name) { fail UnknownName.code(name) }
}

spec fn defines_its_names(
  categories: Map<Text, Category>,
  codes: Map<Text, Code>,
  older_rules: [OlderRule],
) -> Bool {
  (every _, category in categories { category.implies.all(name => categories.has(name)) })
    and every rule in older_rules {
      categories.has(rule.holders_of) and every grant in rule.grants {
        categories.has(grant.category) and grant.codes.all(name => codes.has(name))
      }
    }
}

spec fn has_no_empty_code(codes: Map<Text, Code>) -> Bool {
  every _, code in codes { code.limits.size + code.needs.size > 0 }
}

// Reads a rulebook from JSON. An unknown field is refused, since it may be a misspelled limit.
pub fn Rulebook.parse(source: [u8]) -> Rulebook {
  Rulebook.new(json.decode_strict<Definitions>(source))
}

pub fn Rulebook.category(self, name: Str) -> read Category {
  @categories.get(name) else fail UnknownName.category(name)
}

pub fn Rulebook.is_medical(self, code: Str) -> Bool { @codes.get(code)?.medical == true }

// Returns the category itself and all that it implies, each once and the nearest first. Categories
// may imply each other.
pub fn Rulebook.with_implied(self, name: Str) -> List<Text> {
  claim succeeds == @categories.has(name)
  claim if succeeds {
    every other: Text { result.has(other) == comes_with(@categories, name, other) }
  }

  var names: List<Text> = [name], seen = Set.of(names), next = 0
  while next < names.size {
    invariant names[0] == name and (next == 0 or @categories.has(name))
    invariant every other: Text { seen.has(other) == names.has(other) }

    // No name gets in without a chain that leads to it.
    invariant every other in names { comes_with(@categories, name, other) }

    // The names before `next` have had all that they imply added.
    invariant every i in 0..next { has_all_implied(@categories, names[i], names) }

    spec current = names[next]
    for done, implied in @category(names[next]).implies {
      invariant every other: Text { seen.has(other) == names.has(other) }
      invariant every other in names { comes_with(@categories, name, other) }
      invariant every other in @categories[current].implies[..done] { names.has(other) }

      proof one_more_implication(@categories, name, current, implied)
      if seen.add(implied) { names.push(implied) }
    }

    next += 1
  }

  proof nothing_is_missed(@categories, name, names)
  names
}

// A category comes with another if a chain of implications leads from that one to it. The chain may
// be of any length, including none.
pub spec fn comes_with(categories: Map<Text, Category>, held: Str, other: Str) -> Bool {
  any chain: Chain { leads_to(categories, held, other, chain.length) }
}

spec data Chain { length: Int }

spec fn leads_to(categories: Map<Text, Category>, from: Str, to: Str, length: Int) -> Bool {
  decreases length

  if length <= 0 { return from == to }
  any last, category in categories {
    category.implies.has(to) and leads_to(categories, from, last, length - 1)
  }
}

// The options don't matter if there's no trailer.
pub fn allows_trailer(options: [List<Limit>], ratings: Ratings) -> Bool {
  ratings.trailer_max_kg is none
    or options.any(option => option.all(limit => limit.is_met(ratings)))
}

pub fn Category.fits(self, ratings: Ratings) -> Bool {
  @vehicle.all(limit => limit.is_met(ratings)) and allows_trailer(@trailers, ratings)
}

// Returns the categories whose definitions fit a combination, whoever drives it.
pub fn Rulebook.categories_for(self, ratings: Ratings) -> List<Text> {
  claim every name: Text { result.has(name) == is_defined_for(self, name, ratings) }
  claim every name in result { result.count_of(name) == 1 }

  @categories.keys().filter(name => @categories[name].fits(ratings))
}

// What it means for a category to fit a combination, read straight from its definition.
pub spec fn is_defined_for(book: Rulebook, name: Str, ratings: Ratings) -> Bool {
  category = book.categories.get(name) else return false
  (every limit in category.vehicle { limit.is_met(ratings) })
    and (ratings.trailer_max_kg is none or any option in category.trailers {
      every limit in option { limit.is_met(ratings) }
    })
}
