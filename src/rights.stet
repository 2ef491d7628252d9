// The rights that a license gives: what is printed on it, what older rules add, and all that
// those imply.
import ./rulebook { Rulebook }
import ./trip { Driver }

// One way for a driver to have a category. The dates aren't looked at yet, so that an explanation
// can name an older rule that the driver just missed.
pub data Right {
  category: Text,
  line: Size,                      // The position of the license line that it comes from.
  older_rule: Size? = none,        // A position in the rulebook's older rules.
  granted_codes: List<Text> = [],  // The restriction codes that the older rule adds.
}

// Fails if the license has a category or a code that the rules don't define. Skipping such a code
// would lift its restriction.
pub fn rights_of(book: Rulebook, driver: Driver) -> List<Right> {
  for name in driver.codes { _ = book.code(name) }

  var rights = List<Right>()
  for line, held in driver.license {
    for name in held.codes { _ = book.code(name) }
    for category in book.with_implied(held.category) { rights.push(Right { category, line }) }
  }

  // Kept rights come last, so that an explanation prefers today's rules.
  for line, held in driver.license { rights.append(kept_rights(book, line, held.category)) }

  rights
}

fn kept_rights(book: Rulebook, line: Size, held: Str) -> List<Right> {
  var rights = List<Right>()
  for older_rule, rule in book.older_rules {
    if rule.holders_of != held { continue }
    for grant in rule.grants {
      for category in book.with_implied(grant.category) {
        rights.push(Right { category, line, older_rule, granted_codes: grant.codes })
      }
    }
  }

  rights
}

// A code follows a category into all that it implies or keeps, so there's no way around it.
pub fn Right.codes(self, driver: Driver) -> List<Text> {
  claim every name: Text {
    result.has(name)
      == (driver.codes.has(name)
        or driver.license[@line].codes.has(name)
        or @granted_codes.has(name))
  }

  var codes = List<Text>()
  for name in driver.codes + driver.license[@line].codes + @granted_codes {
    codes.push_unique(name)
  }

  codes
}
