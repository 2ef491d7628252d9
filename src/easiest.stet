// The ways to pass the license test that have none easier.
part proofs/ease

import ./papers { Papers }
import ./rights { knows_license }
import ./rulebook { Rulebook, comes_with, implication_is_transitive }
import ./ways { Way, is_sure_way, is_way, shortens, ways_by_getting, ways_by_held_rights }

// Each category, with itself and all that it implies.
type Implied = Map<Text, Set<Text>>

// Returns each way that has none easier, once. It fails when `decide` does.
pub fn easiest_ways(book: Rulebook, papers: Papers) -> List<Way> {
  require papers.driver.born <= papers.date

  claim succeeds == knows_license(book, papers.driver)
  claim if succeeds { are_easiest_ways(book, papers, result) }

  implied = implied_by_each(book)
  held = ways_by_held_rights(book, papers)
  var ways = easiest_of(book, held, implied)
  proof stands_for_longer_ways(book, held, ways)
  names = book.categories.keys()
  for done, name in names {
    invariant every way in ways { is_sure_way(book, papers, way) }
    invariant every other: Way {
      if is_way(book, papers, other)
          and (other.category is not some(wanted) or names[..done].has(wanted)) {
        is_answered(book, ways, other)
      }
    }

    if book.categories[name].closed { continue }

    // Thinning each category's ways first saves comparing them all with every other category's.
    found = ways_by_getting(book, papers, name)
    thinned = easiest_of(book, found, implied)
    proof stands_for_longer_ways(book, found, thinned)
    proof answers_add_up(book, ways, thinned)
    ways.append(thinned)
  }

  easiest = easiest_of(book, ways, implied)
  proof answers_carry_over(book, ways, easiest)
  proof none_is_easier(book, papers, easiest)
  easiest
}

// Each passes and has no easier way, and is listed once. Every way is listed or has an easier one
// listed.
pub spec fn are_easiest_ways(book: Rulebook, papers: Papers, listed: [Way]) -> Bool {
  (every way in listed { is_sure_way(book, papers, way) })
    and are_distinct(listed)
    and (every other: Way {
      if is_way(book, papers, other) { is_answered(book, listed, other) }
    })
    and every other: Way {
      every way in listed {
        not (is_way(book, papers, other) and is_easier(book, other, way))
      }
    }
}

spec fn are_distinct(ways: [Way]) -> Bool {
  every i in 0..ways.size {
    every j in 0..i { ways[i] != ways[j] }
  }
}

// The way is listed, or an easier one is.
spec fn is_answered(book: Rulebook, listed: [Way], other: Way) -> Bool {
  any way in listed { way == other or is_easier(book, way, other) }
}

spec fn is_easier(book: Rulebook, way: Way, other: Way) -> Bool {
  is_no_harder(book, way, other) and not is_no_harder(book, other, way)
}

// What it means for one way to be no harder than another, read straight from the rulebook.
spec fn is_no_harder(book: Rulebook, way: Way, other: Way) -> Bool {
  way.date <= other.date
    and (every name: Text {
      other.circumstances.has(name) or not way.circumstances.has(name)
    })
    and match (way.category, other.category) {
      (none, _) => true
      (some(_), none) => false
      (some(lower), some(higher)) => comes_with(book.categories, higher, lower)
    }
}

fn implied_by_each(book: Rulebook) -> Implied {
  claim succeeds and follows_rules(book, result)

  var implied = Map<Text, Set<Text>>()
  for name, _ in book.categories { implied[name] = Set.of(book.with_implied(name)) }

  implied
}

spec fn follows_rules(book: Rulebook, implied: Implied) -> Bool {
  every higher, names in implied {
    every lower: Text {
      names.has(lower) == comes_with(book.categories, higher, lower)
    }
  }
}

fn easiest_of(book: Rulebook, ways: [Way], implied: Implied) -> List<Way> {
  proved require follows_rules(book, implied)

  claim every way in result { ways.any(each => identical(each, way)) }
  claim every way in ways { is_answered(book, result, way) }
  claim are_distinct(result), none_beats_another(book, result)

  var kept = List<Way>()
  for done, way in ways {
    invariant every each in kept { ways.any(given => identical(given, each)) }
    invariant every each in ways[..done] { is_answered(book, kept, each) }
    invariant are_distinct(kept), none_beats_another(book, kept)

    if kept.any(other => other == way or beats(book, other, way, implied)) { continue }
    spec before = kept
    kept.retain(other => not beats(book, way, other, implied))
    spec retained = kept
    prove every each in before {
      is_easier(book, way, each) or retained.any(other => identical(other, each))
    }

    kept.push(way)
    prove every each in retained { is_answered(book, kept, each) }
    prove every each in before { is_answered(book, kept, each) }
    proof answers_carry_over(book, before, kept)
  }

  kept
}

spec fn none_beats_another(book: Rulebook, ways: [Way]) -> Bool {
  every way in ways {
    every other in ways { not is_easier(book, way, other) }
  }
}

// Two ways whose categories imply each other may be as hard, and then neither beats the other.
fn beats(book: Rulebook, way: Way, other: Way, implied: Implied) -> Bool {
  proved require follows_rules(book, implied)

  claim result == is_easier(book, way, other)

  asks_no_more(way, other, implied) and not asks_no_more(other, way, implied)
}

fn asks_no_more(way: Way, other: Way, implied: Implied) -> Bool {
  if way.date > other.date or not other.circumstances.has_all(way.circumstances) { return false }
  category = way.category else return true
  other.category is some(others) and implied[others].has(category)
}
