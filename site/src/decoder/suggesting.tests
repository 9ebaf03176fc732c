test "a gap isn't offered as a new value" {
  expect novel(each("?", " Unknown ", ""), Dictionary([])) == []
  expect novel("Tin", Dictionary([])).has(:finish("tin"))
}
