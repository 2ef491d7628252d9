// The right that shows a driver to be old enough, for each way that `earliest_issue` finds a day.
part of issue_dates

proof fn with_todays_age(book: Rulebook, driver: Driver, line: Size, date: Date) {
  require line < driver.license.size

  spec held = driver.license[line]
  claim if book.categories.get(held.category) is some(category)
      and driver.born <= date
      and driver.age_on(date) >= category.min_age {
    is_old_enough(book, driver, line, date)
  }

  prove is_given(book, driver, Right { category: held.category, line })
}

proof fn with_an_older_age(book: Rulebook, driver: Driver, line: Size, position: Size, date: Date) {
  require line < driver.license.size, position < book.older_rules.size
  require has_age_under(
    book,
    book.older_rules[position],
    driver,
    driver.license[line].category,
    date,
  )

  claim is_old_enough(book, driver, line, date)

  category = driver.license[line].category
  grants = book.older_rules[position].grants
  if grants.first_where(grant => comes_with(book.categories, grant.category, category))
      is some(grant) {
    prove is_given(book, driver, Right {
      category,
      line,
      older_rule: position,
      granted_codes: grant.codes,
    })
  }
}
