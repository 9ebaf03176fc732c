import csv
import test_tabs { css, open_tab }
import ./parts/part { System }
import ./rules/rule { Rule }
import ./views/helpers { counts, groups, listed_rules, open_with, open_with_rules, statuses }

with test_tabs

test "the example in README.md gives what it shows there" {
  tab = open_tab("/")
  tab.click("Paste lines")
  text = """
    Supplier,Description,Qty
    Acme,HHCS 1/4-20 x 1 SS PLN,100
    Best,Stainless hex bolt .250-20 x 1.00 plain,250
    Cole,HHCS 1/4-20 x 1 SS,40
    Acme,SHCS M6x1x20 A2 PLN,500
    Best,DIN 912 M6 x 20 coarse 304 plain,1200
    Cole,HHCS M6x1x25.4 SS PLN,75
    """
  tab.paste("Descriptions", text)
  tab.click("Add 6 lines")
  expect statuses(tab) == ["Group 2", "Group 2", "Possible match", "Group 1", "Group 1", "No match"]
  expect groups(tab) == [
    "M6-1 x 20 mm, socket head, 18-8 stainless steel, plain finish, hex socket drive",
    "1/4-20 x 1 in, hex head, stainless steel, plain finish",
  ]
  expect tab.texts(css(".card header .verdict")) == ["Group 1 · 2 lines", "Group 2 · 2 lines"]
  expect tab.texts(css(".total")) == ["1,700 pcs combined", "350 pcs combined"]
  expect tab.texts(css(".card summary")) == ["1 possible match, not counted"]
  tab.click("Possible matches")
  expect tab.texts(css(".card header .verdict")) == ["Unknown: finish"]
}

// Each of 2,000 sizes has two lines that are the same part, a possible match for them, and two
// lines that match nothing. The last kind are the slowest to rule out.
fn large_stock() -> List<Text> {
  var rows: List<Text> = ["Supplier\tDescription\tQty"]
  for thread in [
    "#8-32", "10-24", "10-32", "1/4-20", "3/8-16", "M4x0.7", "M5x0.8", "M6x1", "M8x1", "M8x1.25",
  ] {
    for length in 41..=240 {
      rows.push("Acme\tHHCS {thread} x {length} GR5 ZP\t100")
      rows.push("Best\tHex bolt, grade 5, zinc plated, {thread} x {length}.00\t{length}")
      rows.push("Cole\tSCREW,CAP,HEX HD,{thread}X{length},GR 5,ZNPL\t1")
      rows.push("Dale\tSHCS {thread} x {length} A2 PLN\t1")
      rows.push("Dale\tPAN PHIL {thread} x {length} BRASS\t1")
    }
  }

  rows
}

test "ten thousand lines can be pasted, browsed, taught and exported" {
  set_time_limit(5m)
  tab = open_with(large_stock())
  expect counts(tab) == "4,000 2,000 4,000 0"
  tab.click("Possible matches")
  tab.click("Dictionary")
  tab.click("Teach ZNPL")
  tab.type("Stands for", "zp")
  tab.press("enter")
  tab.click("Save term")
  expect counts(tab) == "6,000 0 4,000 0"
  tab.click("Same parts")
  expect tab.texts(css(".total b"))[0] == "341"
  tab.click("Export")
  tab.click("Uniform descriptions (CSV)")
  expect tab.downloads()[0].text().lines().size == 10_001
  tab.reload()
  expect counts(tab) == "6,000 0 4,000 0"
}

// Every one of these fifty is tried on every line, and most of them hold for some.
fn many_rules() -> List<Rule> {
  var rules = List<Rule>()
  for supplier in ["", "Acme", "Best", "Cole", "Dale"] {
    for system in [none, some(System.inch), some(System.metric)] {
      rules.push(Rule { supplier, system, assumes: :coarse })
      rules.push(Rule { supplier, system, assumes: :finish("plain") })
      rules.push(Rule { supplier, system, assumes: :material("stainless steel", "18-8") })
    }

    rules.push(Rule { supplier, head: "hex", assumes: :drive("slotted") })
  }

  rules
}

test "ten thousand lines can be browsed and exported under fifty rules, which can be changed" {
  set_time_limit(5m)
  tab = open_with_rules(many_rules(), large_stock() + ["Dale\tPAN PHIL M6 x 41 BRASS\t5"])
  expect counts(tab) == "4,002 2,000 3,999 0"
  tab.click("House rules")
  expect listed_rules(tab)[7..9]
    == ["Dale | any line | 18-8 stainless steel | 0", "Dale | any line | plain finish | 2,001"]
  tab.click("Add a rule")
  tab.type("Supplier", "Dale")
  tab.type("Which finish", "nickel")
  tab.click("Save rule")
  expect counts(tab) == "4,000 2,002 3,999 0"
  tab.click("Undo")
  tab.click("Same parts")
  expect tab.texts(css(".on-rules"))[0] == "Resting on house rules: 340 pcs"
  tab.click("Export")
  tab.click("Uniform descriptions (CSV)")
  file = tab.downloads()[0].text()
  expect csv.rows(file, ',').count(row => row.last() == "drive") == 4000
}

test "a damaged save is reported" {
  tab = open_tab("/")
  tab.store(:local, "workspace", "[oops")
  tab.reload()
  expect tab.has_text(css("main .alert"), "couldn't be read")
}

test "every tab fits a phone, with lines or without" {
  set_time_limit(2m)
  tab = open_tab("/")
  tab.resize(390, 800)
  if each(true, false) { tab.click("Clear lines") }
  for name in [
    "Stock lines", "Same parts", "Possible matches", "Dictionary", "House rules", "Decoder",
  ] {
    tab.click(name)
    expect not tab.overflows_horizontally(css("html"))
  }
}

test "the page survives random use" {
  set_time_limit(2m)
  open_tab("/").run_random_steps(200)
}

test "a line can be filled in from among thousands of possible matches" {
  set_time_limit(5m)
  tab = open_with(large_stock())
  tab.click("Line 3")
  tab.type("Description", "GR5 ZP")
  tab.click(css("dialog .more"))
  tab.press_in("Description", ",")

  expect tab.count("Fill in from this line") == 53
  tab.click(css("dialog li:first-child .fill-in"))
  expect tab.value("Description") == "GR5 ZP, #8, 32 TPI, 41 in long, hex head"
  tab.click("Save line")
  expect counts(tab) == "4,001 1,999 4,000 0"
}
