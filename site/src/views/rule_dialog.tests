import test_tabs { BrowserTab, css, open_tab }
import ./helpers { add_offered_rules, counts, listed_rules, open_with }

with test_tabs

const stock: List<Text> = [
  "Supplier\tDescription",
  "Eisen\tHHCS M8x20 8.8 ZP",
  "EISEN\tHHCS M8x1x20 8.8 ZP",
  "Allied\tHHCS M8x20 8.8 ZP",
  "\tM8x20 ZP",
]

const change_metric = "Change All suppliers: if metric thread, assume coarse spacing"

fn fill_in(tab: BrowserTab, choices: [(Str, Str)]) {
  for (label, choice) in choices { tab.type(label, choice) }
}

fn open_form() -> BrowserTab {
  tab = open_with(stock)
  tab.click("House rules")
  tab.click("Add a rule")
  tab
}

test "a rule can be added for a supplier that's suggested" {
  tab = open_form()
  tab.type("Supplier", "e")
  expect tab.texts(css("[role=option]")) == ["Allied", "Eisen"]
  tab.click(css("[role=option]", text: "Eisen"))
  fill_in(tab, [
    ("Thread system", "metric"), ("Head", "hex"), ("Material", "steel"), ("Finish", "zinc"),
    ("Assume", "Fine spacing"),
  ])
  tab.click("Save rule")
  expect listed_rules(tab)
    == ["Eisen | metric thread and hex head and steel and zinc finish | fine spacing | 1"]
  expect counts(tab) == "2 2 0 0"
}

test "each kind of value can be assumed, once it's chosen" {
  (kind, value, row) = each(
    ("head", "pan", "pan head | 1"),
    ("drive", "Torx", "Torx drive | 4"),
    ("finish", "plain", "plain finish | 0"),
    ("material", "brass", "brass | 1"),
  )
  tab = open_form()
  fill_in(tab, [("Assume", "A material"), ("Which material", "steel"), ("Grade", "A307")])
  fill_in(tab, [("Assume", "Coarse spacing"), ("Assume", "A {kind}")])
  expect tab.is_disabled("Save rule")
  tab.type("Which {kind}", value)
  tab.click("Save rule")
  expect listed_rules(tab) == ["All suppliers | any line | {row}"]
}

test "a rule can be changed in its place, and the change undone" {
  tab = open_with(stock)
  add_offered_rules(tab)
  before = listed_rules(tab)
  tab.click(change_metric)
  expect (tab.value("Thread system"), tab.value("Assume")) == ("metric", "coarse")
  fill_in(tab, [("Supplier", " eisen "), ("Assume", "A material")])
  fill_in(tab, [("Which material", "steel"), ("Grade", "class 8.8")])
  tab.click("Save rule")
  expect listed_rules(tab) == [before[0], "eisen | metric thread | class 8.8 steel | 0", before[2]]
  tab.click("Undo")
  expect listed_rules(tab) == before
}

test "the same rule can't be added again, and an abandoned draft is dropped" {
  tab = open_form()
  fill_in(tab, [("Supplier", "Dockside"), ("Assume", "Fine spacing")])
  tab.click("Save rule")
  tab.click("Add a rule")
  fill_in(tab, [("Supplier", "DOCKSIDE"), ("Assume", "Fine spacing")])
  expect tab.is_visible("You already have this rule.") and tab.is_disabled("Save rule")
  tab.click("Cancel")
  tab.click("Add a rule")
  expect tab.value("Supplier") == ""
}

test "a value of the buyer's own can be assumed, and outlasts its term" {
  tab = open_tab("/")
  tab.store(:local, "workspace", `{"terms":[{"phrase":"SN","facts":[{"finish":"tin"}]}]}`)
  tab.click("House rules")
  tab.click("Add a rule")
  tab.type("Which finish", "tin")
  tab.click("Save rule")
  tab.click("Dictionary")
  tab.click("Forget SN")
  tab.click("House rules")
  tab.click("Change All suppliers: assume tin finish")
  expect tab.value("Which finish") == "tin"
  tab.type("Head", "hex")
  tab.click("Save rule")
  expect listed_rules(tab) == ["All suppliers | hex head | tin finish | 0"]
}

test "two tabs that change one rule at once leave one rule, and the slower is told" {
  (here, there) = (open_with(stock), open_tab("/"))
  there.click("House rules")
  here.click("House rules")
  here.click("Metric is coarse")
  for tab in [here, there] { tab.click(change_metric) }
  here.type("Head", "hex")
  there.type("Assume", "Fine spacing")
  there.click("Save rule")
  here.click("Save rule")
  expect here.has_text(css("dialog .alert"), "Another tab has changed or removed this rule")
  expect here.value("Head") == "hex"
  expect listed_rules(there) == ["All suppliers | metric thread | fine spacing | 3"]
}
