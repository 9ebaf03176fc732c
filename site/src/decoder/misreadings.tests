// Wordings of drawn parts that were once read as another part.
import ../parts/wording
import ./decode { decode }
import ./dictionary { Dictionary }
import ./helpers { reading, trade }
import ./trade_terms

test "a measurement isn't a grade or a class" {
  expect reading("M10x1.5, A2, 70 mm long") == "M10-1.5 x 70 mm"
  expect reading("#0 A4 80 TPI") == "#0-80 x ?"
  expect decode(
    each("A2 70", "A2-70 long bolt", "A2 70 length 20 mm", "A2 70 pitch 1"),
    trade,
  ).part.feature == "class 70"
  expect decode(each("M16x2 304mm hex bolt", "20 x 304"), trade).part.material is none
}

test "an alloy's number that the dictionary lacks isn't part of the size" {
  expect reading(`1/4-20 6061 1/2" long`) == "1/4-20 x 1/2 in [6061]"
  expect reading("4140 1/2 x 2 UNC") == "1/2-13 x 2 in [4140]"
}

test "a term doesn't take the whole inches from the size after it" {
  book =
    Dictionary(trade_terms.all + [dictionary.Term { phrase: "A325-1", facts: [:grade("A325")] }])
  expect wording.size(decode("A325 1 1/2 UNC x 4", book).part) == "1-1/2-6 x 4 in"
  expect reading("marine grade, 2 1/2 UNC x 9") == "2-1/2-4 x 9 in [marine]"
  expect reading(`1/2-13 A307A 2 1/2" long`) == "1/2-13 x 2-1/2 in [A]"
}

test "a term keeps its last digit if the size is whole without it" {
  expect reading(each("A 2 1/4-20 x 1", "A 4 - 1/4 UNC x 1")) == "1/4-20 x 1 in"
}
