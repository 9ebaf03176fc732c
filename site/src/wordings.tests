// What the page shows for everyday wordings whose numbers could be read in two ways.
import test_tabs { css }
import ./views/helpers { cells_under, groups, open_with, sizes }

with test_tabs

test "18/8 isn't added to a length in inches" {
  tab = open_with([
    "HHCS 1/4-20 x 1 18/8 SS PLN",
    "HHCS 1/4-20 x 1 304 PLN",
    "HHCS 1/4-20 x 3-1/4 SS PLN",
  ])
  expect sizes(tab)
    == ["1/4-20 x 1 in: Group 1", "1/4-20 x 1 in: Group 1", "1/4-20 x 3-1/4 in: No match"]
  expect groups(tab) == ["1/4-20 x 1 in, hex head, 18-8 stainless steel, plain finish"]
}

test "18/8 isn't added to a metric length" {
  tab = open_with(["SHCS M6x1x20 18/8 PLN", "SHCS M6x1x20 A2 PLN"])
  expect groups(tab)
    == ["M6-1 x 20 mm, socket head, 18-8 stainless steel, plain finish, hex socket drive"]
}

test "18/8 doesn't stand in for a missing length" {
  tab = open_with(["HHCS 1/4-20 18/8 SS PLN", "HHCS 1/4-20 x 2-1/4 18-8 PLN"])
  expect sizes(tab) == ["1/4-20 x unknown: Possible match", "1/4-20 x 2-1/4 in: Possible match"]
  expect groups(tab) == []
  tab.click("Possible matches")
  expect tab.is_visible("Line 2 · Confirm length")
}

test "18/10 after a length is left over" {
  tab = open_with(["HHCS 1/4-20 x 1 18/10 SS PLN"])
  tab.click("Line 1")
  expect tab.texts(css(".uniform"))
    == ["1/4-20 x 1 in, hex head, stainless steel, plain finish, [unread: 18/10]"]
}

test "a type number is left over, and can be ignored" {
  tab = open_with([
    "Hex bolt A325 Type 1 3/4-10 x 2 plain",
    "Hex bolt A325-1 3/4-10 x 2 plain",
    "Hex bolt A325 3/4-10 x 2 plain",
  ])
  expect sizes(tab) == List.filled(3, "3/4-10 x 2 in: Possible match")
  expect tab.texts(css("tbody .leftover")) == ["1", "1"]
  tab.click("Dictionary")
  tab.click("Add a term")
  tab.type("Word or phrase", "Type 1")
  tab.click("Ignore this word")
  expect sizes(tab)
    == ["3/4-10 x 2 in: Group 1", "3/4-10 x 2 in: Possible match", "3/4-10 x 2 in: Group 1"]
}

test "a type number doesn't make a thicker bolt" {
  tab = open_with([
    "Hex bolt A325 Type 1 3/4 UNC x 4 plain",
    "Hex bolt A325 1-3/4-5 x 4 plain",
    "Hex bolt Grade 1 1/2-13 x 4 plain",
  ])
  expect sizes(tab)
    == ["3/4-10 x 4 in: No match", "1-3/4-5 x 4 in: No match", "1/2-13 x 4 in: No match"]
}

test "a mixed number after a code, a type or a grade is still read" {
  tab = open_with([
    "Hex bolt A325 1 3/4-5 x 4 plain",
    "Hex bolt A325 Type 1 1 1/4-7 x 4 plain",
    "Hex bolt GR 5 1/2-13 x 2 1/2 ZN",
  ])
  expect sizes(tab)
    == ["1-3/4-5 x 4 in: No match", "1-1/4-7 x 4 in: No match", "1/2-13 x 2-1/2 in: No match"]
  expect cells_under(tab, "Material")[2] == "grade 5 steel"
}
