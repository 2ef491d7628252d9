// The rights that a license gives: what is printed on it, what older rules add, and all that
// those imply.
import ./rulebook { Grant, Rulebook, check_codes, comes_with }
import ./trip { Driver, LicenseLine }

// One way for a driver to have a category. The dates aren't looked at yet, so that an explanation
// can name an older rule that the driver just missed.
pub data Right {
  category: Text,
  line: Size,                      // The position of the license line that it comes from.
  older_rule: Size? = none,        // A position in the rulebook's older rules.
  granted_codes: List<Text> = [],  // The restriction codes that the older rule adds.
}

// Fails if the license has a category or a code that the rules don't define. Skipping such a code
// would lift its restriction.
pub fn rights_of(book: Rulebook, driver: Driver) -> List<Right> {
  claim succeeds == knows_license(book, driver)
  claim if succeeds {
    every right: Right { result.has(right) == is_given(book, driver, right) }
  }

  claim if succeeds { result.all_distinct(right => right) }

  check_codes(book.codes, driver.codes)

  var rights = List<Right>()
  for line, held in driver.license {
    invariant every right: Right {
      rights.has(right)
        == (right.line < line and right.older_rule is none and is_given(book, driver, right))
    }

    check_codes(book.codes, held.codes)
    rights.append(with_implied_rights(book, Right { category: held.category, line }))
  }

  // Kept rights come last, so that an explanation prefers today's rules.
  for line, held in driver.license {
    invariant every right: Right {
      rights.has(right)
        == ((right.line < line or right.older_rule is none) and is_given(book, driver, right))
    }

    rights.append(kept_rights(book, line, held.category))
  }

  // Several of an older rule's grants may lead to the same right.
  Set.of(rights).keys()
}

pub spec fn knows_license(book: Rulebook, driver: Driver) -> Bool {
  driver.codes.all(name => book.codes.has(name)) and every line in driver.license {
    book.categories.has(line.category) and line.codes.all(name => book.codes.has(name))
  }
}

// What it means for a driver to have a right, read straight from the license and the rulebook.
pub spec fn is_given(book: Rulebook, driver: Driver, right: Right) -> Bool {
  held = driver.license.get(right.line) else return false
  if right.older_rule is not none { return is_kept(book, held.category, right) }
  right.granted_codes.is_empty() and comes_with(book.categories, held.category, right.category)
}

spec fn is_kept(book: Rulebook, held: Str, right: Right) -> Bool {
  position = right.older_rule else return false
  rule = book.older_rules.get(position) else return false
  rule.holders_of == held and any grant in rule.grants { is_granted(book, grant, right) }
}

spec fn is_granted(book: Rulebook, grant: Grant, right: Right) -> Bool {
  grant.codes == right.granted_codes and comes_with(book.categories, grant.category, right.category)
}

fn kept_rights(book: Rulebook, line: Size, held: Str) -> List<Right> {
  claim succeeds
  claim if succeeds {
    every right: Right {
      result.has(right) == (right.line == line and is_kept(book, held, right))
    }
  }

  var rights = List<Right>()
  for older_rule, rule in book.older_rules {
    invariant every right: Right {
      rights.has(right)
        == (right.line == line
          and (right.older_rule else 0) < older_rule
          and is_kept(book, held, right))
    }

    if rule.holders_of != held { continue }
    spec earlier = rights
    for done, grant in rule.grants {
      invariant every right: Right {
        rights.has(right)
          == (earlier.has(right)
            or (right.line == line
              and right.older_rule == older_rule
              and any each in rule.grants[..done] { is_granted(book, each, right) }))
      }

      granted = Right { category: grant.category, line, older_rule, granted_codes: grant.codes }
      rights.append(with_implied_rights(book, granted))
    }
  }

  rights
}

// Returns a right, and one like it for each category that it implies.
fn with_implied_rights(book: Rulebook, first: Right) -> List<Right> {
  claim succeeds == book.categories.has(first.category)
  claim if succeeds {
    every right: Right {
      result.has(right)
        == (right.line == first.line
          and right.older_rule == first.older_rule
          and right.granted_codes == first.granted_codes
          and comes_with(book.categories, first.category, right.category))
    }
  }

  book.with_implied(first.category).map(category => Right { ..first, category })
}

// A license's restriction codes, by what they restrict. Finding the medical ones takes a look at
// every line, so it's done here once, and not again for each right.
pub type Restrictions { pub readonly on_every_line: List<Text>, license: [LicenseLine] }

// The driver's own codes restrict every line, and after them so do each line's medical ones.
pub fn Restrictions.of(book: Rulebook, driver: Driver) -> Restrictions {
  claim every name: Text {
    result.on_every_line.has(name) == restricts_every_line(book, driver, name)
  }

  medical = driver.license.flat_map(line => line.codes.filter(name => book.is_medical(name)))
  Restrictions { on_every_line: Set.of(driver.codes + medical).keys(), license: driver.license }
}

// The code is written on the driver, or counts as if it were.
pub spec fn restricts_every_line(book: Rulebook, driver: Driver, name: Str) -> Bool {
  driver.codes.has(name)
    or (book.is_medical(name) and any line in driver.license { line.codes.has(name) })
}

// Returns each code on one of the license's rights, once. A code follows a category into all that
// it implies or keeps, so there's no way around it.
pub fn Restrictions.on_right(self, right: Right) -> List<Text> {
  claim every name: Text {
    result.has(name)
      == (@on_every_line.has(name)
        or @license[right.line].codes.has(name)
        or right.granted_codes.has(name))
  }

  var codes = List<Text>()
  for name in @on_every_line + @license[right.line].codes + right.granted_codes {
    codes.push_unique(name)
  }

  codes
}
