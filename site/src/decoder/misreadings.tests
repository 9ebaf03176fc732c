// Wordings of drawn parts that were once read as another part.
import ../parts/wording
import ./decode { decode }
import ./dictionary { Dictionary }
import ./trade_terms

const trade = Dictionary(trade_terms.all)

// The size, and then any words that are highlighted.
fn reading(description: Str) -> Text {
  part = decode(description, trade).part
  wording.size(part) + part.doubts.map(word => " [{word}]").join("")
}

test "an x that touches a word or a decimal comma still divides the size" {
  expect reading("#12 coarsex.750in") == "#12-24 x 3/4 in"
  expect reading("1/4-28 FINEX2 1/2 INCH") == "1/4-28 x 2-1/2 in"
  expect reading("1-1/2 inchx1 3/4 LG") == "1-1/2-? x 1-3/4 in"
  expect reading("M8 by 1,25 by 40") == "M8-1.25 x 40 mm"
}

test "the fraction of a mixed length isn't the diameter" {
  expect reading(`length 1 1/2", 20 TPI`) == "?-20 x 1-1/2 in"
  expect reading(`dia 5/16", length: 4 1/2", UNC`) == "5/16-18 x 4-1/2 in"
  expect reading("LENGTH 1 1/4 IN - 8-32") == "#8-32 x 1-1/4 in"
  expect reading("length 1 1/4-20") == "1/4-20 x 1 in"
}
