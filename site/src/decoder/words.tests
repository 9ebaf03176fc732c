// Each pair has a spelling that a rule takes, and then one that it leaves out.
import ./decode { decode }
import ./dictionary { Dictionary, Term }
import ./helpers { part_of, reading }
import ./trade_terms

test "only PITCH follows its number, or settles a lone one" {
  expect reading("M8 x 30 1.25 pitch") == "M8-1.25 x 30 mm"
  expect reading("M8 x 30 1.25 P") == "M8-? x 30 mm [1.25] [P]"

  expect reading("pitch: 1/2 x 13") == "1/2-13 x ? [pitch]"
  expect reading("P: 1/2 x 13") == "1/2-? x ? [P] [13]"
}

test "only GA and GAUGE follow a gauge" {
  expect reading("10 {each("GA", "gauge")} x 1") == "#10-? x 1 in"
  expect reading("10 NO x 1") == "?-? x ? [10] [NO] [x] [1]"
}

test "NC and NF don't show that a bare number is a gauge" {
  expect reading("10 UNF x 2") == "#10-32 x 2 in"
  expect reading("10 {each("NC", "NF")} x 2") == "?-? x ? [10] [x] [2]"
}

test "a unit's longer spellings don't end before an X" {
  expect reading("1/4 INCHX3") == "1/4-? x 3 in"
  expect reading("1/4 INCHESX3") == "?-? x ? [1/4] [INCHESX3]"

  expect reading("6MMX20") == "M6-? x 20 mm"
  expect reading("6MILLIMETERX20") == "?-? x ? [6MILLIMETERX20]"
}

test "MILLIMETERS and LEN don't settle a point or a comma" {
  expect reading("DIA.8mm x 30") == "M8-? x 30 mm"
  expect reading("DIA.8millimeters x 30") == "?-? x ? [DIA.8millimeters] [x] [30]"

  expect reading("M8x1,25 {each("mm long", "length")}") == "M8-1 x 25 mm"
  expect reading("M8x1,25 {each("millimeters long", "len")}") == "M8-? x 1.25 mm"
}

test "CL owns the point after it, and TYPE the number" {
  expect reading("1/4-20 CL.5 LG") == "1/4-20 x 5 in [CL]"
  expect reading("1/4-20 TYPE.5 LG") == "1/4-20 x ? [.5] [LG]"

  expect reading("Type 1 3/4-10 x 4") == "3/4-10 x 4 in [1]"
  expect reading("CL 1 3/4-10 x 4") == "1-3/4-10 x 4 in [CL]"
}

test "HD and HX don't own the measure before them" {
  expect reading(`1/4-20 7/16" ` + each("head", "hex")) == `1/4-20 x ? [7/16"]`
  expect reading(`1/4-20 7/16" ` + each("HD", "HX")) == "1/4-20 x 7/16 in"
}

test "HD doesn't label the name after it" {
  expect part_of("socket, head pan").head == "pan"
  expect part_of("socket, HD pan").doubts == ["socket, HD pan"]
}

test "only PLATED is cut off from its metal by a comma" {
  book = Dictionary(trade_terms.all + [Term { phrase: "brass PLTD", facts: [:finish("brass")] }])
  expect decode("brass, plated", book).part.finish is none
  expect decode("brass, PLTD", book).part.finish == "brass"
}
