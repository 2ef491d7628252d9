import ./samples { classroom, line, trailer, trip_of, van }
import ./trip { Trailer }

fn taught(trip: Trip) -> Text { lesson(classroom(), trip).join("\n") }

test "a pair shows its fact, both verdicts and the limit" {
  expect taught(trip_of([line("B")], van(3500), trailer(800))) == """
    1. Change only the trailer's permitted maximum (now 800 kg):
           750 kg  allowed
           751 kg  not covered by the license
       For B, the trailer's permitted maximum must be at most 750 kg.

    2. Change only the vehicle's permitted maximum (now 3,500 kg):
         2,700 kg  allowed
         2,701 kg  not covered by the license
       For B, the combined permitted maximum must be at most 3,500 kg.

    3. Change only the day that B was issued (now 2020-06-01):
       1996-12-31  allowed
       1997-01-01  not covered by the license
       For BE-old (kept with B under the rule for car licenses before 1997), B must have been issued before 1997-01-01.
    """
}

test "a choice is shown as yes and no" {
  towed = Trailer { ..trailer(1300), load_kg: 500, has_brakes: false }
  expect taught(trip_of([line("BE")], van(3500), towed)).ends_with("""
    3. Change only whether the trailer has brakes (now no):
              yes  allowed
               no  overloaded
       On any license, the loaded trailer must be within the vehicle's towing limit.
    """)
}

test "a trip with no pair says so" {
  expect taught(trip_of([], van(3500))).starts_with("There is no teaching pair")
}
