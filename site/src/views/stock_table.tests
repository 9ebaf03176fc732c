import test_tabs { css, open_tab }
import ./helpers { cells_under, open_with, statuses }

with test_tabs

test "each line is listed with its attributes" {
  tab = open_tab("/")
  tab.click("Stock lines")
  tab.type(css("input[type=search]"), "D521")
  expect tab.texts(css("tbody td")) == [
    "4", "HHCS 1/4-20 x 1 SS", "Dockside", "1/4-20", "1 in", "hex", "stainless steel", "unknown",
    "Possible match",
  ]
}

test "sizes sort by how large they are, and not as text" {
  tab = open_tab("/")
  tab.click("Stock lines")
  tab.type(css("input[type=search]"), "Crane")
  tab.click(css("th button", text: "Length"))
  expect cells_under(tab, "Length") == ["1/4 in", "1/2 in", "3/4 in", "1 in", "1-1/2 in"]
  tab.click(css("th button", text: "Thread"))
  expect cells_under(tab, "Thread") == ["#1-64", "#10-32", "1/4-20", "1/4-20", "3/8-16"]
}

test "the summary counts the sample's lines" {
  tab = open_tab("/")
  expect tab.texts(css(".summary strong")) == ["40 stock lines"]
  for (status, lines) in [("identical", 25), ("possible", 7), ("unrecognized", 1)] {
    style = tab.attribute(css(".bar [data-status={status}]"), "style") else ""
    expect style.replace(" ", "").trim_suffix(";") == "flex-grow:{lines}"
  }

  expect tab.texts(css(".summary li"))
    == ["Same part 25", "Possible match 7", "No match 7", "Not recognized 1"]
}

test "inch and metric threads sort together, and a line keeps its group's number" {
  tab = open_with(
    ["M8x1", "1/4-20", "M6x1", "1/4-20", "M8x1", "M8x1"].map(thread => "HHCS {thread} x 30 SS PLN")
  )
  tab.click(css("th button", text: "Thread"))
  expect cells_under(tab, "Thread") == ["M6-1", "1/4-20", "1/4-20", "M8-1", "M8-1", "M8-1"]
  expect statuses(tab) == ["No match", "Group 2", "Group 2", "Group 1", "Group 1", "Group 1"]
}
