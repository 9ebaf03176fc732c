import ./helpers { cut }

expect cut("hhcs 1/4-20x1ss") == "HHCS 1/4 - 20 X 1 SS"
expect cut("SCREW,CAP;(S/S)") == "SCREW CAP S S"
expect cut("¼\u{2033}-20\u{a0}× 1½''") == "1/4 IN - 20 X 1 1/2 IN"
expect cut("5\u{2044}16 brüniert") == "5/16 BRÜNIERT"

test "a point is read by its context" {
  expect cut(".250-20x.75 GR.5 No.10") == ".250 - 20 X .75 GR 5 NO 10"
}

test "a comma is read by its context" {
  expect cut("M2,5x0,45x10") == "M 2.5 X 0.45 X 10"
  expect cut("M6x20,8.8") == "M 6 X 20 8.8"
  expect cut("M3x5,8.8") == "M 3 X 5 8.8"
  expect cut("M3x5,18-8") == "M 3 X 5 18 - 8"
  expect cut("M8-1,25,A325-1,80mm") == "M 8 - 1.25 A 325 - 1 80 MM"
  expect cut("M8x1,25-6g") == "M 8 X 1.25 - 6 G"
  expect cut("1/4-20x1,18-8") == "1/4 - 20 X 1 18 - 8"
}

test "tokens come in order, and no letter or digit falls between them" (description: Text) {
  var at = 0
  for token in split(description) {
    expect at <= token.start < token.end
    expect description[at..token.start].char_list()
      .all(char => not char.is_digit() and not is_letter(char))
    at = token.end
  }
}
