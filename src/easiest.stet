// The ways to pass the license test that have none easier.
import ./entitlement { Papers }
import ./rulebook { Rulebook }
import ./ways { Way, ways_by_getting, ways_by_held_rights }

// Each category, with itself and all that it implies.
type Implied = Map<Text, Set<Text>>

// Returns each way that has none easier, once. It fails when `decide` does.
pub fn easiest_ways(book: Rulebook, papers: Papers) -> List<Way> {
  implied = implied_by_each(book)
  var ways = easiest_of(ways_by_held_rights(book, papers), implied)
  for name, category in book.categories {
    if category.closed { continue }

    // Thinning each category's ways first saves comparing them all with every other category's.
    ways.append(easiest_of(ways_by_getting(book, papers, name), implied))
  }

  easiest_of(ways, implied)
}

fn implied_by_each(book: Rulebook) -> Implied {
  var implied = Map<Text, Set<Text>>()
  for name, _ in book.categories { implied[name] = Set.of(book.with_implied(name)) }
  implied
}

fn easiest_of(ways: [Way], implied: Implied) -> List<Way> {
  var kept = List<Way>()
  for way in ways {
    if kept.any(other => other == way or beats(other, way, implied)) { continue }
    kept.retain(other => not beats(way, other, implied))
    kept.push(way)
  }

  kept
}

// Two ways whose categories imply each other may be as hard, and then neither beats the other.
fn beats(way: Way, other: Way, implied: Implied) -> Bool {
  asks_no_more(way, other, implied) and not asks_no_more(other, way, implied)
}

fn asks_no_more(way: Way, other: Way, implied: Implied) -> Bool {
  if way.date > other.date or not other.circumstances.has_all(way.circumstances) { return false }
  category = way.category else return true
  other.category is some(others) and implied[others].has(category)
}
