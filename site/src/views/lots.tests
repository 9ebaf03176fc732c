import test_tabs { css }
import ../rules/rule { Rule }
import ./helpers { open_with, open_with_rules }

with test_tabs

const stock: List<Text> = [
  "Supplier\tDescription\tQty",
  "Acme\tSHCS M6x1x20 A2 PLN\t9,000",
  "Acme\tHHCS 1/4-20 x 1 SS PLN\t1,200",
  "Best\tplain stainless hex bolt .25-20 x 1.0\t30",
  "Cole\tHEX 1/4 UNC X 1 S/S BARE\t4",
  "Cole\tHHCS 1/4-20 x 1 SS\t500",
  "Dale\tDIN 912 M6-1.0 x 20 304 plain\t",
  "Dale\tHHCS M6.35x1.27x25.4 SS PLN\t7",
]

test "a group has just its identical lines, and their total" {
  tab = open_with(stock)
  tab.click("Same parts")
  expect tab.texts(css(".card .verdict")) == ["Group 1 · 3 lines", "Group 2 · 2 lines"]
  expect tab.texts(css(".card h2"))[0] == "1/4-20 x 1 in, hex head, stainless steel, plain finish"
  expect tab.texts(css("summary")) == ["1 possible match, not counted"]
  expect tab.texts(css(".total b")) == ["1,234", "9,000"]
  expect tab.texts(css(".total"))[1].ends_with("1 line with no quantity")
  expect tab.texts(css(".card small"))
    == ["Line 2 · Acme", "Line 3 · Best", "Line 4 · Cole", "Line 1 · Acme", "Line 6 · Dale"]
  expect tab.texts(css(".quantity")) == ["1,200 pcs", "30 pcs", "4 pcs", "9,000 pcs"]
  tab.click(css("summary"))
  expect tab.texts(css("details small")) == ["Line 5 · Cole · Confirm finish"]
}

test "a group says how much of its total rests on rules" {
  tab = open_with_rules(
    [Rule { assumes: :finish("plain") }, Rule { supplier: "Dale", assumes: :coarse }],
    stock + [
      "Cole\tHHCS M6.35x1.27x25.4 SS PLN\t1",
      "Dale\tSHCS M6x20 A2\t1,100",
      "Dale\tSHCS M6x20 A2\t",
    ],
  )
  tab.click("Same parts")
  expect tab.texts(css(".total b")) == ["10,100", "1,734", "8"]
  expect tab.texts(css(".on-rules")) == [
    "Resting on house rules: 1,100 pcs, and 1 line with no quantity",
    "Resting on house rules: 500 pcs",
  ]
}

test "a line that a rule completes isn't called fully read" {
  tab = open_with_rules(
    [Rule { assumes: :finish("plain") }],
    ["HHCS M6x1x20 SS", "HHCS M6x1x30 SS PLN", "HHCS M6x1 SS"],
  )
  tab.click("Possible matches")
  expect tab.texts(css(".card .verdict"))
    == ["Unknown: length", "Complete by house rules", "Fully read"]
}

test "a possible match says what to confirm" {
  tab = open_with(stock)
  tab.click("Possible matches")
  expect tab.texts(css(".card .verdict")) == ["Unknown: finish"]
  expect tab.texts(css(".card small")) == [
    "Line 5 · Cole",
    "Line 2 · Acme · Confirm finish",
    "Line 3 · Best · Confirm finish",
    "Line 4 · Cole · Confirm finish",
  ]
}

test "two lines with the same gap are only possible matches" {
  tab = open_with(["HHCS 1/4-20 x 1 SS", "HHCS 1/4-20 x 1 SS"])
  tab.click("Same parts")
  expect tab.is_visible("No two lines are known to be the same part yet.")
  tab.click("Possible matches")
  expect tab.texts(css(".card small")) == ["Line 1", "Line 2"]
  expect tab.is_visible("These could be the same as each other")
}

test "a description that's being tried is looked for in the stock" {
  tab = open_with(stock)
  tab.click("Decoder")
  expect tab.texts(css("h3")) == ["The same part: 3 stock lines", "Possible matches: 1 stock line"]
  tab.type("Try a description", "HHCS 1/4-20 x 1 SS")
  expect tab.texts(css("h3")) == ["Possible matches: 4 stock lines"]
  tab.click("Show more (1)")
  expect tab.count(css(".questions")) == 4
  tab.type("Try a description", "M30")
  expect tab.is_visible("No other stock line could be this part.")
}

test "groups can be paged and searched" {
  rows = List.filled_by(26, at => "HHCS M6x1x{10 + at / 2} SS PLN")
  tab = open_with(rows)
  tab.click("Same parts")
  expect tab.count(css(".card")) == 12
  tab.click(css("nav button", text: "2"))
  expect tab.texts(css(".card .verdict")) == ["Group 13 · 2 lines"]
  tab.type("Search", "STAINLESS x1x12")
  expect tab.texts(css(".card .verdict")) == ["Group 3 · 2 lines"]
  tab.click("Clear lines")
  expect tab.count(css(".card")) == 0
}
