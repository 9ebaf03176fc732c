import test_tabs { css, open_tab, role }
import ./helpers { cells_under, counts, listed, open_with, paste }

with test_tabs

test "the first paste replaces the sample, the next adds to it, and both are kept" {
  tab = open_with(["HHCS 1/4-20 x 1 SS PLN", "", "gloves"])
  paste(tab, ["hex bolt .25-20 x 1 stainless plain"])
  expect listed(tab) == ["HHCS 1/4-20 x 1 SS PLN", "gloves", "hex bolt .25-20 x 1 stainless plain"]
  tab.reload()
  expect counts(tab) == "2 0 0 1"
}

test "blank text can't be added, and canceling changes nothing" {
  tab = open_with(["M6"])
  tab.click("Paste lines")
  tab.type("Descriptions", " \n ")
  expect tab.is_disabled("Add 0 lines")
  tab.type("Descriptions", "M8")
  tab.click("Cancel")
  expect listed(tab) == ["M6"]
}

test "a column's use can be chosen, and outlasts an edit to the text" {
  tab = open_tab("/")
  tab.click("Paste lines")
  tab.type("Descriptions", "Acme\tHHCS M6x1x20")
  tab.type("Column 1", "Supplier")
  tab.paste("Descriptions", " SS")
  expect tab.texts(css("samp")) == ["Acme", "HHCS M6x1x20 SS"]
  tab.click("Add 1 line")
  expect cells_under(tab, "As written") + cells_under(tab, "Supplier")
    == ["HHCS M6x1x20 SS", "Acme"]
}

test "a file is read with its warnings, and one that isn't text is refused" {
  tab = open_tab("/")
  tab.add_file("stock.xlsx", "application/zip", [0xff, 0xfe])
  tab.add_file("stock.csv", "text/csv", "Description,Qty\nM6,a box\n,4\n,5".bytes)
  tab.click("Paste lines")
  tab.drop_files("Descriptions", ["stock.xlsx"])
  expect tab.has_text(role(:alert), "isn't UTF-8 text")
  tab.drop_files("Descriptions", ["stock.csv"])
  expect tab.texts(css("dialog .alert")) == [
    "2 rows with no description will be left out.",
    "1 quantity can't be read as a whole number, and will be left blank.",
  ]
}

test "clearing can be undone, and so can pasting" {
  tab = open_with(["M6"])
  tab.click("Clear lines")
  expect counts(tab) == "0 0 0 0"
  tab.click("Undo")
  expect listed(tab) == ["M6"]
  tab.click("Undo")
  expect tab.is_visible("40 stock lines") and tab.is_disabled("Undo")
}

test "two tabs add to one list, and neither can undo the other's work" {
  first = open_with(["M6"])
  second = open_tab("/")
  first.click("Paste lines")
  first.type("Descriptions", "M10")
  paste(second, ["M8"])
  first.click("Add 1 line")
  expect listed(first) == ["M6", "M8", "M10"]
  expect second.is_disabled("Undo")
  first.click("Undo")
  expect listed(second) == ["M6", "M8"] and first.is_disabled("Undo")
}

test "a list that's too large to save can still be used" {
  tab = open_tab("/")
  tab.set_storage_full(true)
  paste(tab, ["M6"])
  paste(tab, ["M8"])
  expect listed(tab) == ["M6", "M8"]
  expect tab.has_text(css("main .alert"), "couldn't save")
  tab.click("Undo")
  expect listed(tab) == ["M6"]
}

test "an undo in a tab that couldn't save doesn't erase another tab's work" {
  first = open_with(["M6"])
  second = open_tab("/")
  first.set_storage_full(true)
  paste(first, ["M8"])
  first.set_storage_full(false)
  paste(second, ["M10"])
  first.click("Undo")
  expect listed(first) == ["M6", "M10"] and listed(second) == ["M6", "M10"]
}

test "rows that stray quotes may have joined are pointed out" {
  tab = open_tab("/")
  tab.click("Paste lines")
  tab.paste("Descriptions", "Description,Qty\n\"M6 bolt,5\nM8 bolt,9\n1/4 x 1\",6")
  expect tab.texts(css("dialog .alert")) == [
    "Quotes join lines or cells in 1 row, first at “M6 bolt,5”. If a quote there is a stray, remove it.",
  ]
}

test "several files aren't taken for one" {
  tab = open_tab("/")
  for name in ["a.csv", "b.csv"] { tab.add_file(name, "text/csv", "M6".bytes) }
  tab.click("Paste lines")
  tab.drop_files("Descriptions", ["a.csv", "b.csv"])
  expect tab.texts(css("dialog .alert"))
    == ["Only one file can be read at a time. Add its lines, and then open the next."]
  expect tab.is_disabled("Add 0 lines")
}

test "a ditto mark doesn't cost another row its quantity" {
  text = """
    Supplier,Description,Notes,Qty
    Acme,HHCS 1/4-20 x 1 SS PLN,"rush
    order",100
    ",HHCS 1/4-20 x 1 SS PLN,,50
    """
  tab = open_with([text.replace(",", each(",", "\t"))])
  expect listed(tab) == ["HHCS 1/4-20 x 1 SS PLN", "HHCS 1/4-20 x 1 SS PLN"]
  expect cells_under(tab, "Supplier") == ["Acme", `"`]
  tab.click("Same parts")
  expect tab.texts(css(".quantity")) == ["100 pcs", "50 pcs"]
  expect tab.texts(css(".total")) == ["150 pcs combined"]
}

test "whole rows that could also be one quoted cell are kept apart, and pointed out" {
  tab = open_tab("/")
  tab.click("Paste lines")
  tab.paste("Descriptions", "Supplier,Description\nAcme,\"M6 bolt\nBest,1/4 x 1\"\n\",M8")
  expect tab.texts(css("dialog .alert")) == [
    "Stray quotes leave the rows in doubt in 1 place, first at “Acme,\"M6 bolt”. Check the cells there, and remove any stray.",
  ]
  tab.click("Add 3 lines")
  expect listed(tab) == [`"M6 bolt`, `1/4 x 1"`, "M8"]
}

test "choosing semicolons mends a file that was split at a heading's comma" {
  tab = open_tab("/")
  tab.click("Paste lines")
  text = """
    Description;Price, EUR;Qty
    HHCS M8x1.25x30 8.8 ZP;0,12;200
    Hex bolt M8x1.25x30 8.8 zinc;0,15;50
    """
  tab.paste("Descriptions", text)
  expect tab.texts(css("dialog .alert"))
    == ["2 quantities can't be read as a whole number, and will be left blank."]
  tab.type("Columns are split by", "Semicolons")
  expect tab.texts(css("dialog .alert")) == []
  tab.click("Add 2 lines")
  tab.click("Same parts")
  expect tab.count(css(".card")) == 1
  expect tab.texts(css(".total")) == ["250 pcs combined"]
}

test "a first line that's taken for headings can be kept" {
  tab = open_tab("/")
  tab.click("Paste lines")
  tab.paste("Descriptions", "HEX BOLT SEE DESC\nHHCS M8x1.25x30 8.8 ZP")
  expect tab.texts(css("dialog .primary")) == ["Add 1 line"]
  tab.click("The first row has headings")
  tab.click("Add 2 lines")
  expect listed(tab) == ["HEX BOLT SEE DESC", "HHCS M8x1.25x30 8.8 ZP"]
}

test "each kind of trouble in the rows has its own warning" {
  tab = open_tab("/")
  tab.click("Paste lines")
  tab.paste("Descriptions", "Description,Qty\nHHCS M8x1.25x30,8.8 ZP,5\n,7\nHHCS M6x1x20 8.8 ZP,9")
  expect tab.texts(css("dialog .primary")) == ["Add 2 lines"]
  expect tab.texts(css("dialog .alert")) == [
    "1 row with no description will be left out.",
    "1 quantity can't be read as a whole number, and will be left blank.",
    "There are more cells than headings in 1 row, so a description may be cut short.",
  ]
}
