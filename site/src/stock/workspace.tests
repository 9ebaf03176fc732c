import ../decoder/decode { decode }

// Work that grew with the square of these sizes would run far past the time limit.
test "a large file of terms loads promptly" {
  var saved = Workspace {}
  terms = List.filled_by(20_000, number => Term { phrase: "ZQ-{number}", facts: [] })
  for _ in 0..2 { _ = saved.apply(:teach(terms)) }
  expect saved.terms == terms
}

test "a list that was pasted without its line breaks is read promptly" {
  part = decode(`hex bolt 1/4" 3/8 zinc; `.repeat(10_000), dictionary_with([])).part
  expect (part.head, part.doubts.size) == ("hex", 20_000)
}
