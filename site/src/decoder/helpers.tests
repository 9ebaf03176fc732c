// What the tests of reading share.
import ../parts/part { Part }
import ../parts/wording
import ./decode { decode }
import ./dictionary { Dictionary }
import ./trade_terms

// The dictionary that a buyer starts with.
pub const trade = Dictionary(trade_terms.all)

pub fn part_of(description: Str) -> Part { decode(description, trade).part }

// The size, and then any words that are highlighted.
pub fn reading(description: Str) -> Text {
  part = part_of(description)
  wording.size(part) + part.doubts.map(word => " [{word}]").join("")
}
