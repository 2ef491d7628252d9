// Why the search in `with_implied` finds every implied category, and no other.
part of rulebook

spec fn has_all_implied(categories: Map<Text, Category>, name: Str, names: [Text]) -> Bool {
  category = categories.get(name) else return true
  every implied in category.implies { names.has(implied) }
}

proof fn chain_is_enough(categories: Map<Text, Category>, held: Str, other: Str, chain: Chain) {
  require leads_to(categories, held, other, chain.length)

  claim comes_with(categories, held, other)
}

proof fn one_more_implication(categories: Map<Text, Category>, held: Str, last: Str, other: Str) {
  require comes_with(categories, held, last)
  require categories.get(last) is some(category) and category.implies.has(other)

  claim comes_with(categories, held, other)

  prove every chain: Chain {
    if leads_to(categories, held, last, chain.length) { comes_with(categories, held, other) }
  } by {
    chain_is_enough(categories, held, other, Chain { length: max(chain.length, 0) + 1 })
  }
}

// A chain that starts in a list can't leave it, if the list has all that its names imply.
proof fn chain_stays_inside(
  categories: Map<Text, Category>,
  held: Str,
  names: [Text],
  length: Int,
) {
  require names.has(held), every name in names { has_all_implied(categories, name, names) }
  decreases length

  claim every other: Text {
    if leads_to(categories, held, other, length) { names.has(other) }
  }

  if length > 0 { chain_stays_inside(categories, held, names, length - 1) }
}

proof fn nothing_is_missed(categories: Map<Text, Category>, held: Str, names: [Text]) {
  require names.has(held), every name in names { has_all_implied(categories, name, names) }

  claim every other: Text {
    if comes_with(categories, held, other) { names.has(other) }
  }

  prove every chain: Chain {
    every other: Text {
      if leads_to(categories, held, other, chain.length) { names.has(other) }
    }
  } by {
    chain_stays_inside(categories, held, names, chain.length)
  }
}

proof fn chains_join(categories: Map<Text, Category>, held: Str, middle: Str, length: Int) {
  require comes_with(categories, held, middle)
  decreases length

  claim every other: Text {
    if leads_to(categories, middle, other, length) { comes_with(categories, held, other) }
  }

  if length > 0 {
    chains_join(categories, held, middle, length - 1)
    prove every other: Text {
      every last, category in categories {
        if category.implies.has(other) and leads_to(categories, middle, last, length - 1) {
          comes_with(categories, held, other)
        }
      }
    } by {
      one_more_implication(categories, held, last, other)
    }
  }
}

pub proof fn implication_is_transitive(
  categories: Map<Text, Category>,
  held: Str,
  middle: Str,
  other: Str,
) {
  require comes_with(categories, held, middle), comes_with(categories, middle, other)

  claim comes_with(categories, held, other)

  prove every chain: Chain {
    if leads_to(categories, middle, other, chain.length) { comes_with(categories, held, other) }
  } by {
    chains_join(categories, held, middle, chain.length)
  }
}
