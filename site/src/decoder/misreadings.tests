// Wordings of drawn parts that were once read as another part.
import ../parts/wording
import ./decode { decode }
import ./dictionary { Dictionary }
import ./helpers { reading, trade }
import ./trade_terms

test "an x that touches a word or a decimal comma still divides the size" {
  expect reading("#12 coarsex.750in") == "#12-24 x 3/4 in"
  expect reading("1/4-28 FINEX2 1/2 INCH") == "1/4-28 x 2-1/2 in"
  expect reading("1-1/2 inchx1 3/4 LG") == "1-1/2-? x 1-3/4 in"
  expect reading("M8 by 1,25 by 40") == "M8-1.25 x 40 mm"
}

test "the fraction of a mixed length isn't the diameter" {
  expect reading(`length 1 1/2", 20 TPI`) == "?-20 x 1-1/2 in"
  expect reading(`dia 5/16", length: 4 1/2", UNC`) == "5/16-18 x 4-1/2 in"
  expect reading("LENGTH 1 1/4 IN - 8-32") == "#8-32 x 1-1/4 in"
  expect reading("length 1 1/4-20") == "1/4-20 x 1 in"
}

test "a spacing that follows its diameter across a space isn't the diameter" {
  expect reading(each("M3 0.5 x 16", "3mm 0.5x16", "M3 0.5-16 mm")) == "M3-0.5 x 16 mm"
  expect reading("1/2 in 13 x 1/2") == "1/2-13 x 1/2 in"
  expect reading("4 0.7 x 8 mm") == "?-? x 8 mm [4] [0.7]"
  expect reading("1.250 7 x 1/8") == "?-? x 1/8 in [1.250] [7]"
  expect reading(each(`1" 10-32`, `1" 10 UNF`)) == "#10-32 x 1 in"
}

test "a spacing and a length with a dash between them aren't a thread" {
  expect reading("#10 24 - 3.000") == "#10-24 x ? [3.000]"
  expect reading("6mm 1-8") == "M6-1 x ? [8]"
  expect reading("1/2in 20 - 2.500") == "1/2-20 x ? [2.500]"
  expect reading(each(`1" 8-32`, `1" 8 UNC`)) == "#8-32 x 1 in"
}

test "a small metric screw with no M isn't inches across" {
  expect reading("4-0.7 x 18") == "M4-0.7 x 18 mm"
  expect reading("5-0.8 x 20") == "M5-0.8 x 20 mm"
  expect reading("6-1 x 16mm") == "?-? x 16 mm [6-1]"
}

test "a measurement isn't a grade or a class" {
  expect reading("M10x1.5, A2, 70 mm long") == "M10-1.5 x 70 mm"
  expect reading("#0 A4 80 TPI") == "#0-80 x ?"
  expect decode(
    each("A2 70", "A2-70 long bolt", "A2 70 length 20 mm", "A2 70 pitch 1"),
    trade,
  ).part.feature == "class 70"
  expect decode(each("M16x2 304mm hex bolt", "20 x 304"), trade).part.material is none
}

test "an alloy's number that the dictionary lacks isn't part of the size" {
  expect reading(`1/4-20 6061 1/2" long`) == "1/4-20 x 1/2 in [6061]"
  expect reading("4140 1/2 x 2 UNC") == "1/2-13 x 2 in [4140]"
}

test "a term doesn't take the whole inches from the size after it" {
  book =
    Dictionary(trade_terms.all + [dictionary.Term { phrase: "A325-1", facts: [:grade("A325")] }])
  expect wording.size(decode("A325 1 1/2 UNC x 4", book).part) == "1-1/2-6 x 4 in"
  expect reading("marine grade, 2 1/2 UNC x 9") == "2-1/2-4 x 9 in [marine]"
  expect reading(`1/2-13 A307A 2 1/2" long`) == "1/2-13 x 2-1/2 in [A]"
}

test "a slash between two metric measures doesn't divide them" {
  expect reading("M16/2 x 30 coarse") == "?-? x ? [M16/2] [x] [30] [coarse]"
  expect reading("M12x1.75x100/40") == "M12-1.75 x ? [x100/40]"
}

test "a point between a word and a measure doesn't change the measure" {
  expect reading("3/8 DIA.2 IN. LG. UNC") == "3/8-16 x ? [.2] [IN] [LG]"
  expect reading("DIA.250, 20 TPI, LEN.750") == "1/4-20 x ? [LEN.750]"
  expect reading("DIA.8mm x 30 coarse") == "M8-1.25 x 30 mm"
  expect reading("1/4-20 by.75") == "1/4-20 x 3/4 in"
}

test "a term keeps its last digit if the size is whole without it" {
  expect reading(each("A 2 1/4-20 x 1", "A 4 - 1/4 UNC x 1")) == "1/4-20 x 1 in"
}
