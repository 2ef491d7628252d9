// Words advice for a student.
import time { Date }
import ./advice { Advice, LicenseAdvice, LoadAdvice }
import ./loading { Loading }
import ./other_trailers { TrailerAdvice }
import ./wording

// Returns the verdict and a section for each failed test, as lines of text. `date` is the day of
// the trip that the advice is for.
pub fn advice_lines(advice: Advice, date: Date) -> List<Text> {
  var lines: List<Text> = ["Verdict: {advice.verdict.words}"]
  if advice.license is some(license) {
    lines.push("")
    lines.append(license_lines(license, date))
  }

  if advice.load is some(load) { lines.append(["", load_line(load)]) }

  lines
}

fn license_lines(advice: LicenseAdvice, date: Date) -> List<Text> {
  var choices = advice.ways.map(way => wording.way(way, date))
  if advice.trailer is some(trailer) { choices.push(trailer_words(trailer)) }
  if choices.is_empty() {
    return [
      "Waiting, one new category and other circumstances can't pass the license test, "
        + "even together.",
    ]
  }

  heading: List<Text> = ["Unloading won't pass the license test. Any one of these will:"]
  heading + choices.map(choice => "  - {choice}")
}

fn trailer_words(advice: TrailerAdvice) -> Text {
  match advice {
    :lower_maximum(max_kg) =>
      "tow another trailer, with a permitted maximum of {wording.kg(max_kg)}"
    :leave_behind => "leave the trailer behind"
  }
}

fn load_line(advice: LoadAdvice) -> Text {
  match advice {
    :carry(loading) => carry_line(loading)
    :trailer_too_heavy =>
      "No load passes the load test: even empty, this trailer is too heavy for this vehicle."
    :fixed_load_too_heavy =>
      "No load passes the load test: even with only the fixed load, the trip is overloaded."
  }
}

fn carry_line(loading: Loading) -> Text {
  var loads = "{wording.kg(loading.vehicle_kg)} in the vehicle"
  if loading.trailer_kg is some(kg) { loads.add(" and {wording.kg(kg)} on the trailer") }
  "To pass the load test, carry {loads}, leaving {wording.kg(loading.left_behind_kg)} behind."
}
