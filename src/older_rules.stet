// What an older rule can and can't do to a verdict. Each law compares two rulebooks that differ
// only in their older rules. There's no code here.
import ./decision { covers, decide }
import ./issue_ages { is_old_enough }
import ./papers { Papers }
import ./rights { Right }
import ./rulebook { OlderRule, Rulebook }
import ./trip { Driver, Trip }

// Whatever older rules are added, and wherever in the list, a covered trip stays covered.
pub proof fn never_take_a_right_away(before: Rulebook, after: Rulebook, trip: Trip) {
  require differ_only_in_older_rules(before, after)
  require every rule in before.older_rules { after.older_rules.has(rule) }

  claim if decide(before, trip) returns earlier {
    if decide(after, trip) returns later {
      later.verdict.is_covered or not earlier.verdict.is_covered
    }
  }

  rights_carry_over(before, after, Papers.of(trip))
}

// Striking out a rule doesn't change the verdict, unless a line of its category was issued in its
// period to a driver who was old enough.
pub proof fn protect_only_their_period(full: Rulebook, cut: Rulebook, trip: Trip) {
  require differ_only_in_older_rules(full, cut)
  require every rule in cut.older_rules { full.older_rules.has(rule) }
  require every rule in full.older_rules {
    cut.older_rules.has(rule) or not protects(full, rule, trip.driver)
  }

  claim if decide(full, trip) returns with_them {
    if decide(cut, trip) returns without_them { with_them.verdict == without_them.verdict }
  }

  rights_carry_over(full, cut, Papers.of(trip))
  rights_carry_over(cut, full, Papers.of(trip))
}

spec fn differ_only_in_older_rules(a: Rulebook, b: Rulebook) -> Bool {
  identical(a.categories, b.categories) and identical(a.codes, b.codes)
}

spec fn protects(book: Rulebook, rule: OlderRule, driver: Driver) -> Bool {
  any position, line in driver.license {
    line.category == rule.holders_of
      and (rule.issued_from else line.issued) <= line.issued
      and line.issued < rule.issued_before
      and is_old_enough(book, driver, position, line.issued)
  }
}

// A right that covers a trip under `a` has a twin under `b`, at its older rule's position there.
proof fn rights_carry_over(a: Rulebook, b: Rulebook, papers: Papers) {
  require differ_only_in_older_rules(a, b)
  require every rule in a.older_rules {
    b.older_rules.has(rule) or not protects(a, rule, papers.driver)
  }

  claim every right: Right {
    if covers(a, right, papers) {
      any twin: Right { covers(b, twin, papers) }
    }
  } by {
    if right.older_rule is some(position) {
      prove covers(
        b,
        Right { ..right, older_rule: b.older_rules.find(a.older_rules[position]) },
        papers,
      )
    }
  }
}
