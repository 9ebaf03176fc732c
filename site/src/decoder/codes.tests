// Type numbers and codes, such as "Type 1" and "A325-1", beside a size.
import test_tabs { css }
import ../views/helpers as page { cells_under, open_with, sizes }
import ./helpers { misread_with, size_with, trade }

test "a type number changes no size, and supplies no length" {
  set_time_limit(2m)
  label = each(
    "Type ",
    "Grade ",
    "GR",
    "Gr. ",
    "Type: ",
    "TYPE-",
    "A325-",
    "A490-",
    "A325M-",
    "DIN 933-",
    "B-",
  )
  expect misread_with("{label}{each(1, 2, 3, 7, 10, 17, 316)}", trade) == []
}

test "a letter that ends a type or a grade doesn't take a number from the size" {
  expect misread_with(each("Type A", "A307 Grade A", "Grade B8M"), trade) == []
}

test "only a number that belongs to the type or the code is kept from its fraction" {
  written = each(
    "marine grade, 1 3/4-5 x 1 1/2",
    "Type 1-3/4-5 x 1 1/2",
    "Type 1¾-5 x 1½",
    "A325-1-3/4-5 x 1 1/2",
    "A325 - 1 3/4-5 x 1 1/2",
    "HHCS-1 3/4-5 x 1 1/2",
    "1 3/4-5-1 1/2",
    "1 3/4-5UNC-1 1/2",
    `1 3/4-5 ZP-1 1/2"`,
    "1 3/4-5 length 1 1/2",
  )
  expect size_with(written, trade) == "1-3/4-5 x 1-1/2 in"
}

test "a size isn't a code" {
  expect size_with(
    each("M6-1 x 20", "SHCS-M6-1 x 20", "6MM-1 x 20", "A2M6-1 x 20", "DIN 963-M 6-1 x 20"),
    trade,
  ) == "M6-1 x 20 mm"
  expect size_with(
    each("PPHMS10-32 x 1", "No10-32 x 1", "10GA-32 x 1", "A2-10-32 x 1", "Type 10-32 x 1"),
    trade,
  ) == "#10-32 x 1 in"
}

test "a type number is left over, and can be ignored" with test_tabs {
  tab = open_with([
    "Hex bolt A325 Type 1 3/4-10 x 2 plain",
    "Hex bolt A325-1 3/4-10 x 2 plain",
    "Hex bolt A325 3/4-10 x 2 plain",
  ])
  expect sizes(tab) == List.filled(3, "3/4-10 x 2 in: Possible match")
  expect tab.texts(css("tbody .leftover")) == ["1", "1"]
  tab.click("Dictionary")
  tab.click("Add a term")
  tab.type("Word or phrase", "Type 1")
  tab.click("Ignore this word")
  expect sizes(tab)
    == ["3/4-10 x 2 in: Group 1", "3/4-10 x 2 in: Possible match", "3/4-10 x 2 in: Group 1"]
}

test "a type number doesn't make a thicker bolt" with test_tabs {
  tab = open_with([
    "Hex bolt A325 Type 1 3/4 UNC x 4 plain",
    "Hex bolt A325 1-3/4-5 x 4 plain",
    "Hex bolt Grade 1 1/2-13 x 4 plain",
  ])
  expect sizes(tab)
    == ["3/4-10 x 4 in: No match", "1-3/4-5 x 4 in: No match", "1/2-13 x 4 in: No match"]
}

test "a mixed number after a code, a type or a grade is still read" with test_tabs {
  tab = open_with([
    "Hex bolt A325 1 3/4-5 x 4 plain",
    "Hex bolt A325 Type 1 1 1/4-7 x 4 plain",
    "Hex bolt GR 5 1/2-13 x 2 1/2 ZN",
  ])
  expect sizes(tab)
    == ["1-3/4-5 x 4 in: No match", "1-1/4-7 x 4 in: No match", "1/2-13 x 2-1/2 in: No match"]
  expect cells_under(tab, "Material")[2] == "grade 5 steel"
}
