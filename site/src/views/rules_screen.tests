import csv
import test_tabs { BrowserTab, css, open_tab }
import ./helpers {
  add_offered_rules, cells_under, counts, listed_rules, open_with, open_with_rules, statuses,
}

with test_tabs

const stock: List<Text> = [
  "Description\tQty",
  "DIN 912 M6x20 A2\t100",
  "SHCS M6-1 x 20 18-8 plain\t250",
  "SHCS M6x0.75x20 A2\t40",
]

const remove_metric = "Remove All suppliers: if metric thread, assume coarse spacing"

fn assumed_column(tab: BrowserTab) -> List<Text> {
  tab.click("Export")
  tab.click("Uniform descriptions (CSV)")
  file = tab.downloads().last()?.text() else ""
  csv.rows(file, ',')[1..].map(row => Text(row.last() else panic("a row has cells")))
}

test "the page starts with no rules, and offers each of three until it's taken" {
  tab = open_tab("/")
  tab.click("House rules")
  expect tab.is_visible("There are no rules, so nothing is assumed.")
  tab.click("Metric is coarse")
  expect tab.texts(css(".offers button")) == ["Stainless steel is plain", "Zinc is steel"]
  expect tab.is_visible("Sample, until you paste your own")
}

test "the offered rules make a group of everyday wordings" {
  tab = open_with(stock)
  expect counts(tab) == "0 3 0 0"
  add_offered_rules(tab)
  expect listed_rules(tab) == [
    "All suppliers | zinc finish | steel | 0",
    "All suppliers | metric thread | coarse spacing | 1",
    "All suppliers | stainless steel | plain finish | 2",
  ]
  tab.click("Same parts")
  expect tab.texts(css(".card h2"))
    == ["M6-1 x 20 mm, socket head, 18-8 stainless steel, plain finish, hex socket drive"]
  expect tab.texts(css(".total b, .on-rules")) == ["350", "Resting on house rules: 100 pcs"]
  tab.click("Stock lines")
  expect cells_under(tab, "Thread") == ["M6-1", "M6-1", "M6-0.75"]
  expect statuses(tab) == ["Group 1", "Group 1", "No match"]
  expect assumed_column(tab) == ["thread spacing, finish", "", "finish"]
}

test "removing a rule can be undone, and rules follow an edit and outlast the lines" {
  tab = open_with(stock)
  add_offered_rules(tab)
  tab.click(remove_metric)
  expect counts(tab) == "0 3 0 0" and assumed_column(tab) == ["finish", "", "finish"]
  tab.click("Undo")
  expect counts(tab) == "2 0 1 0"

  tab.click("Stock lines")
  tab.click("Line 1")
  tab.type("Description", "DIN 912 M6x0.75x20 A2")
  tab.click("Save line")
  expect statuses(tab) == ["Group 1", "No match", "Group 1"]
  tab.click("Same parts")
  expect tab.texts(css(".total b, .on-rules")) == ["140", "Resting on house rules: 140 pcs"]

  tab.click("Clear lines")
  tab.reload()
  tab.click("House rules")
  expect listed_rules(tab).size == 3
}

test "a zinc screw is grouped with its steel twin" {
  tab = open_with(["PPHMS 8-32 x 1/2 ZP", "#8-32 x 1/2 Phillips pan head steel zinc"])
  add_offered_rules(tab)
  expect counts(tab) == "2 0 0 0" and assumed_column(tab) == ["material", ""]
}

test "a rule counts a line once, and not where it's beaten or disputed" {
  tab = open_with_rules(
    [
      Rule { assumes: :material("stainless steel", "316") },
      Rule { head: "hex", assumes: :material("stainless steel", none) },
      Rule { head: "pan", assumes: :material("brass", none) },
      Rule { supplier: "Eisen", assumes: :material("steel", none) },
    ],
    ["Supplier\tDescription", "Acme\tM6", "Acme\tM6 hex", "Acme\tM6 pan", "Eisen\tM6 hex"],
  )
  tab.click("House rules")
  expect listed_rules(tab) == [
    "Eisen | any line | steel | 1",
    "All suppliers | pan head | brass | 0",
    "All suppliers | hex head | stainless steel | 1",
    "All suppliers | any line | 316 stainless steel | 2",
  ]
}

test "two tabs share their rules, and an undo in one doesn't erase the other's" {
  (here, there) = (open_with(stock), open_tab("/"))
  for tab in [here, there] { tab.click("House rules") }
  here.click("Metric is coarse")
  there.click("Stainless steel is plain")
  expect counts(here) == "2 0 1 0" and here.is_disabled("Undo")
  here.click(remove_metric)
  expect listed_rules(there) == ["All suppliers | stainless steel | plain finish | 2"]
}

test "the screen and its dialog work on a phone, even with a long name" {
  set_time_limit(2m)
  supplier = "Schraubenundverbindungselementegroßhandelsgesellschaft"
  tab = open_with_rules([Rule { supplier, assumes: :coarse }], ["M6"])
  tab.resize(390, 800)
  tab.click("House rules")
  expect not tab.overflows_horizontally(css("html"))
  remove = tab.bounding_box("Remove {supplier}: assume coarse spacing")
  change = tab.bounding_box("Change {supplier}: assume coarse spacing")
  expect remove.x + remove.width <= change.x and change.x + change.width <= 390.0

  tab.click("Change {supplier}: assume coarse spacing")
  tab.type("Assume", "A material")
  tab.type("Which material", "stainless steel")
  expect not tab.overflows_horizontally(css("dialog"))
  tab.click("Save rule")
  expect listed_rules(tab) == ["{supplier} | any line | stainless steel | 0"]
}
