// Why a right covers a trip, or doesn't. A student is only ever shown requirements, so a trailer
// option's limits are given as those too.
import ./license_spec { meets_all }
import ./limits { Limit }
import ./papers { Papers }
import ./requirements { Requirement }
import ./rulebook { allows_trailer }
import ./terms { Terms }

// A requirement that a covered trip relies on, with the trailer options that get around it.
pub data Reason { requirement: Requirement, unless: List<List<Limit>> = [] }

// All that a trip lacks for one right.
pub data Shortfall {
  requirements: List<Requirement>,
  // What the trailer lacks for each option. It's none if there's no trailer, or it fits an option,
  // and empty if the right covers no trailer at all.
  trailer_options: List<List<Requirement>>?,
}

// Returns all that a covered trip meets: the requirements, and the first option that its trailer
// fits.
pub fn relied_on(terms: Terms, papers: Papers) -> List<Reason> {
  // A student is taught each of these as a rule, so no other covered trip may break one.
  claim every other: Papers {
    if terms.are_met(other) returns is_met {
      if is_met {
        every reason in result { keeps_to(reason, other) }
      }
    }
  }

  // Nor is a rule weakened by a way around it that the category doesn't have.
  claim every reason in result {
    (terms.requirements.has(reason.requirement) and reason.unless.is_empty())
      or (reason.requirement.condition is :limit(limit)
        and terms.trailer_options.any(option => option.has(limit))
        and every option in reason.unless { terms.trailer_options.has(option) })
  }

  reasons = terms.requirements.map(requirement => Reason { requirement })
  options = terms.trailer_options
  covers_any_trailer = options.any(limits => limits.is_empty())
  if papers.ratings.trailer_max_kg is none or covers_any_trailer { return reasons }
  option = options.first_where(limits => limits.all(limit => limit.is_met(papers.ratings)))
    else panic("a covered trailer fits an option")
  reasons + option.map(limit => Reason {
    requirement: option_requirement(limit),
    unless: options.filter(other => not other.has(limit)),
  })
}

spec fn keeps_to(reason: Reason, papers: Papers) -> Bool {
  reason.requirement.condition.is_met(papers)
    or (reason.requirement.source is :trailer_option and papers.ratings.trailer_max_kg is none)
    or any option in reason.unless { meets_all(option, papers) }
}

pub fn shortfall(terms: Terms, papers: Papers) -> Shortfall {
  requirements = terms.requirements.filter(each => not each.condition.is_met(papers))
  if allows_trailer(terms.trailer_options, papers.ratings) {
    return Shortfall { requirements, trailer_options: none }
  }

  trailer_options = terms.trailer_options.map(option => unmet_in(option, papers))
  Shortfall { requirements, trailer_options }
}

fn unmet_in(option: [Limit], papers: Papers) -> List<Requirement> {
  var unmet = List<Requirement>()
  for limit in option {
    if not limit.is_met(papers.ratings) { unmet.push(option_requirement(limit)) }
  }

  unmet
}

fn option_requirement(limit: Limit) -> Requirement {
  Requirement { condition: :limit(limit), source: :trailer_option }
}
