import ./rulebook { UnknownName }
import ./samples { classroom, classroom_rules, day, line }

fn driver_with(take license: List<LicenseLine>, take codes: List<Text> = []) -> Driver {
  Driver { born: day("1970-03-15"), license, codes }
}

// Each right as its category and codes, with a star if an older rule gives it.
fn summary(driver: Driver) -> Text {
  restrictions = Restrictions.of(classroom(), driver)
  rights_of(classroom(), driver)
    .map(right => {
      star = if right.older_rule is none { "" } else { "*" }
      ([right.category + star] + restrictions.on_right(right)).join("/")
    })
    .join(" ")
}

test "an empty license gives no rights" { expect summary(driver_with([])) == "" }

test "implied categories keep the codes of their line" {
  expect summary(driver_with([line("C", codes: ["78"]), line("D1")])) == "C/78 C1/78 D1"
}

test "a code for the whole license is on every right, once" {
  driver = driver_with([line("C1", codes: ["01", "78"]), line("D1")], codes: ["01"])
  expect summary(driver) == "C1/01/78 D1/01"
}

test "a line's medical code is on every right, after the driver's codes and before a line's" {
  driver =
    driver_with([line("C1", codes: ["78"]), line("D1", codes: ["107", "01"])], codes: ["101"])
  expect summary(driver) == "C1/101/01/78 D1/101/01/107"
}

test "a medical code on an older rule's grant restricts only what is granted" {
  book = Rulebook.parse(classroom_rules.replace(`["101"]`, `["01"]`))
  driver = driver_with([line("B")])
  restrictions = Restrictions.of(book, driver)
  restricted = rights_of(book, driver).filter(right => restrictions.on_right(right).has("01"))
  expect restricted.map(right => right.category) == ["D1"]
}

test "an older rule's grants imply more, and add their own codes" {
  expect summary(driver_with([line("B", codes: ["78"])]))
    == "B/78 BE-old*/78 C1E*/78/107 C1*/78/107 BE*/78/107 B96*/78/107 B*/78/107 D1*/78/101"
}

test "an older rule isn't for a category that is only implied" {
  expect summary(driver_with([line("B96")])) == "B96 B"
}

test "a category or a code that the rules don't define is refused" {
  expect summary(driver_with([line("Z")])) fails UnknownName.category("Z")
  expect summary(driver_with([line("B", codes: ["99"])])) fails UnknownName.code("99")
  expect summary(driver_with([], codes: ["99"])) fails UnknownName.code("99")
}
