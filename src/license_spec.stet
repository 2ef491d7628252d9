// What the license test means, in the terms that its claims use. There's no code here.
import time { Date }
import ./issue_ages { is_old_enough }
import ./limits { Limit }
import ./papers { Papers }
import ./rights { Right, restricts_every_line }
import ./rulebook { Age, Rulebook }
import ./trip { LicenseLine }

// What it means for a right to cover a trip, read straight from the rulebook.
pub spec fn permits(book: Rulebook, right: Right, papers: Papers) -> Bool {
  line = papers.driver.license.get(right.line) else return false
  category = book.categories.get(right.category) else return false
  is_in_time(book, right, line.issued, category.min_age, papers)
    and meets_all(category.vehicle, papers)
    and (papers.ratings.trailer_max_kg is none
      or any option in category.trailers { meets_all(option, papers) })
    and (every name: Text {
      if restricts_every_line(book, papers.driver, name) { obeys_code(book, name, papers) }
    })
    and (every name in line.codes { obeys_code(book, name, papers) })
    and (every name in right.granted_codes { obeys_code(book, name, papers) })
}

pub spec fn is_in_time(
  book: Rulebook,
  right: Right,
  issued: Date,
  min_age: Age,
  papers: Papers,
) -> Bool {
  position = right.older_rule else return papers.age() >= min_age
  rule = book.older_rules.get(position) else return false
  if rule.issued_from is some(first) and issued < first { return false }
  issued < rule.issued_before
    and is_old_enough(book, papers.driver, right.line, issued)
    and papers.age() >= (rule.min_age else min_age)
}

pub spec fn meets_all(limits: [Limit], papers: Papers) -> Bool {
  every limit in limits { limit.is_met(papers.ratings) }
}

pub spec fn obeys_code(book: Rulebook, name: Str, papers: Papers) -> Bool {
  code = book.codes.get(name) else return false
  meets_all(code.limits, papers) and (every need in code.needs { papers.circumstances.has(need) })
}

// The papers obey each medical code that is printed anywhere on this license.
pub spec fn obeys_medical_codes(book: Rulebook, license: [LicenseLine], papers: Papers) -> Bool {
  every line in license {
    every name in line.codes {
      if book.codes.get(name) is some(code) and code.medical { obeys_code(book, name, papers) }
    }
  }
}
