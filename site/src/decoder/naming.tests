import ../parts/wording
import ./decode { decode }
import ./dictionary { Term }
import ./trade_terms

const trade = Dictionary(trade_terms.all)

fn size_of(description: Str, book: Dictionary) -> Text {
  wording.size(decode(description, book).part)
}

// Each is a thread and a length as a supplier writes them, and the size that they give.
const sizes: List<(Text, Text, Text)> = [
  ("1/4-20", "x 1", "1/4-20 x 1 in"),
  ("3/4 UNC", "x 2 1/2", "3/4-10 x 2-1/2 in"),
  ("1 1/4-7", "x 4", "1-1/4-7 x 4 in"),
  ("1-8", "x 18", "1-8 x 18 in"),
  ("4-40", "x .5", "#4-40 x 1/2 in"),
  ("1/2-13", `3/4" long`, "1/2-13 x 3/4 in"),
  ("1/2-13", "2 1/2 LG", "1/2-13 x 2-1/2 in"),
  ("¼-20", `½"`, "1/4-20 x 1/2 in"),
  (`1/4" dia, 20 TPI`, `1" long`, "1/4-20 x 1 in"),
  ("3/8-16", "1 inch length", "3/8-16 x 1 in"),
  ("5/16", `2" long`, "5/16-? x 2 in"),
  ("M20 pitch 2.5", "length 304", "M20-2.5 x 304 mm"),
  ("M24", "x 316", "M24-? x 316 mm"),
  ("M3x0.5x5", "", "M3-0.5 x 5 mm"),
  ("10-32 1/2", "", "#10-32 x 1/2 in"),
  ("1/4-20", "", "1/4-20 x ?"),
  ("#10", "", "#10-? x ?"),
  ("M6x1", "", "M6-1 x ?"),
]

// Puts the name before, after and in the middle of each size, and returns the lines whose size
// then comes out wrong.
fn misread_with(name: Str, book: Dictionary) -> List<Text> {
  var misread = List<Text>()
  for (thread, length, size) in sizes {
    for order in [[name, thread, length], [thread, name, length], [thread, length, name]] {
      for separator in [" ", ", ", ",", " - "] {
        line = order.filter(it => not it.is_empty()).join(separator)
        found = size_of(line, book)
        if found != size { misread.push("{line} is {found}") }
      }
    }
  }

  misread
}

test "no material or grade in the dictionary changes a size, or supplies a length" {
  set_time_limit(2m)
  names = trade_terms.all.filter(term => term.facts.any(fact => fact is :material(_) | :grade(_)))
  expect names.flat_map(term => misread_with(term.phrase, trade)) == []
}

test "a grade that looks like a fraction changes no size, whatever the buyer teaches" {
  phrase = each("18/8", "18/10", "18/12", "18/0")
  taught: List<Term> =
    each([], [Term { phrase, facts: [] }], [Term { phrase, facts: [:grade(phrase)] }])
  expect misread_with(phrase, Dictionary(trade_terms.all + taught)) == []
}

test "a grade that the buyer teaches changes no size" {
  phrase = each("17/4", "17-4", "6061", "5.8")
  book = Dictionary(trade_terms.all + [Term { phrase, facts: [:grade(phrase)] }])
  expect misread_with(phrase, book) == []
}

test "a size that's spelled like a grade is still a size" {
  expect size_of("M20x2.5 {each("x 304", "304 mm", "304-mm", "304 LG", "length: 304")}", trade)
    == "M20-2.5 x 304 mm"
  expect size_of(each("5/16-18-8-1/2", `5/16"-18-8-1/2"`, "5/16 18 8 1/2"), trade)
    == "5/16-18 x 8-1/2 in"
  book = Dictionary(trade_terms.all + [Term { phrase: "1", facts: [:grade("1")] }])
  expect size_of("1 1/4-7 1 1/2 LG", book) == "1-1/4-7 x 1-1/2 in"
}
