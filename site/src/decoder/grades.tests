// The number in a grade or an alloy is no piece of a size, and a size is no grade.
import test_tabs { css }
import ../views/helpers as page { groups, open_with, sizes }
import ./decode { decode }
import ./dictionary { Dictionary, Term }
import ./helpers { misread_with, reading, size_with, trade, uniform }
import ./trade_terms

test "the number in a grade isn't part of the size" {
  expect uniform("HHCS GR 5 1/2-13x2 ZP") == "1/2-13 x 2 in, hex head, grade 5 steel, zinc finish"
  expect uniform("HHCS 5/16-18x1 18-8 PLN")
    == "5/16-18 x 1 in, hex head, 18-8 stainless steel, plain finish"
  expect uniform("HEX M20x2.5x304 8.8 ZN")
    == "M20-2.5 x 304 mm, hex head, class 8.8 steel, zinc finish"
}

test "no material or grade in the dictionary changes a size, or supplies a length" {
  set_time_limit(2m)
  names = trade_terms.all.filter(term => term.facts.any(fact => fact is :material(_) | :grade(_)))
  expect names.flat_map(term => misread_with(term.phrase, trade)) == []
}

test "a grade that looks like a fraction changes no size, whatever the buyer teaches" {
  phrase = each("18/8", "18/10", "18/12", "18/0")
  taught: List<Term> =
    each([], [Term { phrase, facts: [] }], [Term { phrase, facts: [:grade(phrase)] }])
  expect misread_with(phrase, Dictionary(trade_terms.all + taught)) == []
}

test "a grade that the buyer teaches changes no size" {
  phrase = each("17/4", "17-4", "6061", "5.8")
  book = Dictionary(trade_terms.all + [Term { phrase, facts: [:grade(phrase)] }])
  expect misread_with(phrase, book) == []
}

test "an alloy's number that the dictionary lacks isn't part of the size" {
  expect reading(`1/4-20 6061 1/2" long`) == "1/4-20 x 1/2 in [6061]"
  expect reading("4140 1/2 x 2 UNC") == "1/2-13 x 2 in [4140]"
}

// Smaller numbers can be real spacings and lengths.
type AlloyNumber = Int where 200 <= it <= 99_999

test "a grade's number changes no size before the buyer teaches it" (number: AlloyNumber) {
  expect misread_with("{number}", trade) == []
}

test "a metric class that the dictionary lacks changes no size" {
  expect misread_with(each("3.6", "4.6", "5.6", "5.8", "6.8", "9.8"), trade) == []
}

test "a size that's spelled like a grade is still a size" {
  expect size_with("M20x2.5 {each("x 304", "304 mm", "304-mm", "304 LG", "length: 304")}", trade)
    == "M20-2.5 x 304 mm"
  expect size_with(each("5/16-18-8-1/2", `5/16"-18-8-1/2"`, "5/16 18 8 1/2"), trade)
    == "5/16-18 x 8-1/2 in"
  book = Dictionary(trade_terms.all + [Term { phrase: "1", facts: [:grade("1")] }])
  expect size_with("1 1/4-7 1 1/2 LG", book) == "1-1/4-7 x 1-1/2 in"
}

test "a measurement isn't a grade or a class" {
  expect reading("M10x1.5, A2, 70 mm long") == "M10-1.5 x 70 mm"
  expect reading("#0 A4 80 TPI") == "#0-80 x ?"
  expect decode(
    each("A2 70", "A2-70 long bolt", "A2 70 length 20 mm", "A2 70 pitch 1"),
    trade,
  ).part.feature == "class 70"
  expect decode(each("M16x2 304mm hex bolt", "20 x 304"), trade).part.material is none
}

test "18/8 isn't added to a length in inches" with test_tabs {
  tab = open_with([
    "HHCS 1/4-20 x 1 18/8 SS PLN",
    "HHCS 1/4-20 x 1 304 PLN",
    "HHCS 1/4-20 x 3-1/4 SS PLN",
  ])
  expect sizes(tab)
    == ["1/4-20 x 1 in: Group 1", "1/4-20 x 1 in: Group 1", "1/4-20 x 3-1/4 in: No match"]
  expect groups(tab) == ["1/4-20 x 1 in, hex head, 18-8 stainless steel, plain finish"]
}

test "18/8 isn't added to a metric length" with test_tabs {
  tab = open_with(["SHCS M6x1x20 18/8 PLN", "SHCS M6x1x20 A2 PLN"])
  expect groups(tab)
    == ["M6-1 x 20 mm, socket head, 18-8 stainless steel, plain finish, hex socket drive"]
}

test "18/8 doesn't stand in for a missing length" with test_tabs {
  tab = open_with(["HHCS 1/4-20 18/8 SS PLN", "HHCS 1/4-20 x 2-1/4 18-8 PLN"])
  expect sizes(tab) == ["1/4-20 x unknown: Possible match", "1/4-20 x 2-1/4 in: Possible match"]
  expect groups(tab) == []
  tab.click("Possible matches")
  expect tab.is_visible("Line 2 · Confirm length")
}

test "18/10 after a length is left over" with test_tabs {
  tab = open_with(["HHCS 1/4-20 x 1 18/10 SS PLN"])
  tab.click("Line 1")
  expect tab.texts(css(".uniform"))
    == ["1/4-20 x 1 in, hex head, stainless steel, plain finish, [unread: 18/10]"]
}
