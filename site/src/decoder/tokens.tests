import ./helpers { cut }

expect cut("hhcs 1/4-20x1ss") == "HHCS 1/4 - 20 X 1 SS"
expect cut("SCREW,CAP;(S/S)") == "SCREW CAP S S"
expect cut("¼\u{2033}-20\u{a0}× 1½''") == "1/4 IN - 20 X 1 1/2 IN"
expect cut("5\u{2044}16 brüniert") == "5/16 BRÜNIERT"

test "a point is read by its context" {
  expect cut(".250-20x.75 GR.5 No.10") == ".250 - 20 X .75 GR 5 NO 10"
}

test "tokens come in order, and no letter or digit falls between them" (description: Text) {
  var at = 0
  for token in split(description) {
    expect at <= token.start < token.end
    expect description[at..token.start].char_list()
      .all(char => not char.is_digit() and not is_letter(char))
    at = token.end
  }
}
