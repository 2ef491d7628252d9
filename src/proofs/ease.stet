// Why dropping a way for an easier one never leaves another way without an answer.
part of easiest

proof fn no_harder_is_transitive(book: Rulebook, a: Way, b: Way, c: Way) {
  claim if is_no_harder(book, a, b) and is_no_harder(book, b, c) { is_no_harder(book, a, c) }

  if is_no_harder(book, a, b)
      and is_no_harder(book, b, c)
      and a.category is some(low)
      and b.category is some(middle)
      and c.category is some(high) {
    implication_is_transitive(book.categories, high, middle, low)
  }
}

proof fn easier_is_transitive(book: Rulebook, a: Way, b: Way, c: Way) {
  require a == b or is_easier(book, a, b), b == c or is_easier(book, b, c)

  claim a == c or is_easier(book, a, c)
  claim if is_easier(book, b, c) { is_easier(book, a, c) }

  no_harder_is_transitive(book, a, b, c)
}

proof fn answers_carry_over(book: Rulebook, ways: [Way], kept: [Way]) {
  require every way in ways { is_answered(book, kept, way) }

  claim every other: Way {
    if is_answered(book, ways, other) { is_answered(book, kept, other) }
  }

  prove every other: Way {
    every way in ways {
      every each in kept {
        if (each == way or is_easier(book, each, way))
            and (way == other or is_easier(book, way, other)) {
          each == other or is_easier(book, each, other)
        }
      }
    }
  } by {
    easier_is_transitive(book, each, way, other)
  }
}

proof fn stands_for_longer_ways(book: Rulebook, ways: [Way], kept: [Way]) {
  require every way in ways { is_answered(book, kept, way) }

  claim every other: Way {
    if any way in ways { shortens(way, other) } { is_answered(book, kept, other) }
  }

  answers_carry_over(book, ways, kept)
}

proof fn none_is_easier(book: Rulebook, papers: Papers, listed: [Way]) {
  require none_beats_another(book, listed)
  require every other: Way {
    if is_way(book, papers, other) { is_answered(book, listed, other) }
  }

  claim every other: Way {
    every way in listed {
      not (is_way(book, papers, other) and is_easier(book, other, way))
    }
  }

  prove every other: Way {
    every way in listed {
      every each in listed {
        if (each == other or is_easier(book, each, other)) and is_easier(book, other, way) {
          is_easier(book, each, way)
        }
      }
    }
  } by {
    easier_is_transitive(book, each, other, way)
  }
}

proof fn answers_add_up(book: Rulebook, ways: [Way], more: [Way]) {
  claim every other: Way {
    if is_answered(book, ways, other)
        or is_answered(book, ways, Way { ..other, category: none })
        or is_answered(book, more, other) {
      is_answered(book, ways + more, other)
    }
  }
}
