// What the tests of reading share.
import ../parts/part { Part }
import ../parts/wording
import ../stock/workspace
import ./decode { decode }

// The dictionary that a buyer starts with.
pub const trade = workspace.dictionary_with([])

pub fn part_of(description: Str) -> Part { decode(description, trade).part }

// The size, and then any words that are highlighted.
pub fn reading(description: Str) -> Text {
  part = part_of(description)
  wording.size(part) + part.doubts.map(word => " [{word}]").join("")
}
