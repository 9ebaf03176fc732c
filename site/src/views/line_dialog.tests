import test_tabs { css, open_tab }
import ./helpers { counts, listed, open_with }

with test_tabs

const stock: List<Text> = ["HHCS 1/4-20 x 1 SS PLN", "HHCS 1/4-20 x 1 SS", "M6"]

test "completing a line turns a possible match into the same part" {
  tab = open_with(stock)
  tab.click("Line 2")
  expect tab.texts(css("dialog h3")) == ["Possible matches: 1 stock line"]
  tab.type("Description", "HHCS 1/4-20 x 1 SS plain")
  expect tab.texts(css("dialog h3")) == ["The same part: 1 stock line"]
  expect counts(tab) == "0 2 1 0"
  tab.press("enter")
  expect counts(tab) == "2 0 1 0"
}

test "an abandoned edit reaches neither its own line nor the next one that's opened" {
  tab = open_with(stock)
  tab.click("Line 2")
  tab.type("Description", "HHCS 1/4-20")
  tab.click(css("dialog button", text: "Line 1"))
  expect tab.value("Description") == stock[0]
  tab.type("Description", " ")
  expect tab.is_disabled("Save line")
  tab.press("escape")
  expect listed(tab) == stock
}

test "a removed line can be brought back" {
  tab = open_with(stock)
  tab.click("Line 2")
  tab.click("Remove line")
  expect listed(tab) == [stock[0], stock[2]]
  tab.click("Undo")
  expect listed(tab) == stock
}

test "removing one line from two tabs doesn't take its neighbor too" {
  first = open_with(stock)
  second = open_tab("/")
  first.click("Line 1")
  second.click("Line 1")
  second.click("Remove line")
  first.click("Remove line")
  expect listed(first) == stock[1..]
  expect first.is_visible("Another tab has changed that line, so it was left alone.")
}

test "an edit that's refused is still there to copy" {
  first = open_with(stock)
  second = open_tab("/")
  first.click("Line 3")
  first.type("Description", "HHCS M6x1x20 A2 PLN")
  second.click("Stock lines")
  second.click("Line {each(1, 3)}")
  second.click("Remove line")
  first.click("Save line")
  expect first.count(css("dialog")) == 1
  expect first.value("Description") == "HHCS M6x1x20 A2 PLN"
  expect first.has_text(css("dialog .alert"), "Another tab has moved or changed this line")
}
