// Wordings of drawn parts that were once read as another part.
import ../parts/wording
import ./decode { decode }
import ./dictionary { Dictionary }
import ./helpers { reading }
import ./trade_terms

test "a term doesn't take the whole inches from the size after it" {
  book =
    Dictionary(trade_terms.all + [dictionary.Term { phrase: "A325-1", facts: [:grade("A325")] }])
  expect wording.size(decode("A325 1 1/2 UNC x 4", book).part) == "1-1/2-6 x 4 in"
  expect reading("marine grade, 2 1/2 UNC x 9") == "2-1/2-4 x 9 in [marine]"
  expect reading(`1/2-13 A307A 2 1/2" long`) == "1/2-13 x 2-1/2 in [A]"
}

test "a term keeps its last digit if the size is whole without it" {
  expect reading(each("A 2 1/4-20 x 1", "A 4 - 1/4 UNC x 1")) == "1/4-20 x 1 in"
}
