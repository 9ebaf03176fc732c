test "opening a rule and saving it changes nothing" (given: Rule) {
  expect draft_of(given).rule() == Rule { ..given, supplier: unicode.trim(given.supplier) }
}
