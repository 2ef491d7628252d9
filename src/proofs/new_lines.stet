// Why it's enough to look at one right at a time, and at a new line apart from those that are held.
part of ways

proof fn held_right_is_enough(book: Rulebook, papers: Papers, terms: Terms, way: Way) {
  require are_true_terms(book, papers.driver, terms), is_given(book, papers.driver, terms.right)
  require way.category is none, papers.date <= way.date, meets(way, papers, terms)

  claim is_sure_way(book, papers, way)
}

proof fn new_right_is_enough(
  book: Rulebook,
  papers: Papers,
  driver: Driver,
  terms: Terms,
  way: Way,
) {
  require are_true_terms(book, driver, terms), is_given(book, driver, terms.right)
  require papers.driver.license.is_empty(),
    driver.born == papers.driver.born,
    driver.codes == papers.driver.codes
  require driver.license.size == 1,
    way.category == driver.license[0].category,
    driver.license[0].codes.is_empty()
  require may_follow(book, papers, way), meets(way, papers, terms)

  claim is_sure_way(book, papers, way)
}

// A right depends on its own line and the driver's codes, and on no more of any other line.
proof fn right_moves_with_line(book: Rulebook, right: Right, from: Papers, to: Papers, line: Size) {
  require covers(book, right, from)
  require line < to.driver.license.size,
    to.driver.license.get(line) == from.driver.license.get(right.line)
  require to.date == from.date,
    to.ratings == from.ratings,
    identical(to.circumstances, from.circumstances)
  require to.driver.born == from.driver.born
  require every name: Text {
    restricts_every_line(book, to.driver, name) == restricts_every_line(book, from.driver, name)
  }

  claim is_licensed(book, to)

  prove covers(book, Right { ..right, line }, to)
}

spec fn with_only_line(papers: Papers, line: Size, learner: Driver) -> Papers {
  held = papers.driver.license.get(line) else return papers
  Papers { ..papers, driver: Driver { ..papers.driver, license: [held], codes: learner.codes } }
}

proof fn held_lines_do_no_harm(book: Rulebook, papers: Papers, way: Way) {
  require way.category is not none,
    is_sure_way(book, without_lines_keeping_medical_codes(book, papers), way)

  claim is_sure_way(book, papers, way)

  spec learner = without_lines_keeping_medical_codes(book, papers)
  prove every after: Papers {
    if is_followed(way, papers, after) { is_licensed(book, after) }
  } by {
    spec alone = with_only_line(after, papers.driver.license.size, learner.driver)
    prove every right: Right {
      if covers(book, right, alone) { is_licensed(book, after) }
    } by {
      right_moves_with_line(book, right, alone, after, papers.driver.license.size)
    }
  }
}

proof fn one_line_is_enough(book: Rulebook, papers: Papers, way: Way) {
  require way.category is not none, is_way(book, papers, way)

  spec learner = without_lines_keeping_medical_codes(book, papers)
  spec is_split = is_way(book, papers, Way { ..way, category: none }) or is_way(book, learner, way)
  claim is_split

  prove every after: Papers {
    every right: Right {
      if is_followed(way, papers, after) and covers(book, right, after) { is_split }
    }
  } by {
    if right.line < papers.driver.license.size {
      spec held = Papers { ..after, driver: papers.driver }
      right_moves_with_line(book, right, after, held, right.line)
    } else {
      spec alone = with_only_line(after, papers.driver.license.size, learner.driver)
      right_moves_with_line(book, right, after, alone, 0)
    }
  }
}
