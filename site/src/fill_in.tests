// Filling in a line from its possible match, as the buyer does it.
import test_tabs { BrowserTab, css, role }
import ./rules/rule { Rule }
import ./views/helpers { counts, groups, listed, open_with, open_with_rules, statuses }

with test_tabs

const label = "Fill in from this line"

// The possible matches in the open dialog, each with a + if it has the button.
fn offers(tab: BrowserTab) -> Text {
  rows = "dialog li:has(.questions)"
  with_button = tab.texts(css("{rows}:has(.fill-in) .link"))
  tab.texts(css("{rows} .link"))
    .map(name => if with_button.has(name) { "{name}+" } else { name })
    .join(", ")
}

// `place` counts from 1, among the possible matches.
fn click_fill(tab: BrowserTab, place: Int = 1) {
  tab.click(css("dialog li:nth-child({place}) button", text: label))
}

const stainless: List<Text> = [
  "HHCS 1/4-20 x 1 SS",
  "HHCS 1/4-20 x 1 304 PLN",
  "HHCS 1/4-20 x 1 316 PASS",
]

fn open_stainless() -> BrowserTab {
  open_with([
    "Description\tQty",
    "{stainless[0]}\t500",
    "{stainless[1]}\t100",
    "{stainless[2]}\t40",
  ])
}

test "a line that's filled in and saved joins its match, until that's undone" {
  tab = open_stainless()
  tab.click("Line 1")
  expect offers(tab) == "Line 2+, Line 3+"
  click_fill(tab)
  expect tab.value("Description") == "HHCS 1/4-20 x 1 SS, 18-8 stainless steel, plain finish"
  expect tab.is_focused("Description")
  expect tab.texts(css(".uniform"))
    == ["1/4-20 x 1 in, hex head, 18-8 stainless steel, plain finish"]
  expect tab.texts(css("dialog h3")) == ["The same part: 1 stock line"]
  expect tab.count(label) == 0
  expect counts(tab) == "0 3 0 0"

  tab.click("Save line")
  expect statuses(tab) == ["Group 1", "Group 1", "No match"]
  tab.click("Same parts")
  expect tab.texts(css(".total b")) == ["600"]
  tab.click("Undo")
  tab.click("Stock lines")
  expect listed(tab) == stainless
  expect counts(tab) == "0 3 0 0"
}

test "nothing is kept if the dialog is canceled" {
  tab = open_stainless()
  saved = tab.stored(:local, "workspace")
  tab.click("Line 1")
  click_fill(tab, place: 2)
  expect tab.value("Description") == "HHCS 1/4-20 x 1 SS, 316 stainless steel, passivated finish"
  tab.click("Cancel")
  expect listed(tab) == stainless
  expect tab.stored(:local, "workspace") == saved
  tab.click("Line 2")
  expect offers(tab) == "Line 1"
}

test "the Decoder and the cards have no button" {
  tab = open_with(stainless + [stainless[1]])
  tab.click(each("Same parts", "Possible matches", "Decoder"))
  if tab.is_visible("Try a description") { tab.type("Try a description", stainless[0]) }
  expect tab.count(css(".questions")) > 0 or tab.count(css("details")) > 0
  expect not tab.has_text(css("main"), label)
}

test "a spacing, a length or a diameter can be filled in" {
  (line, other, uniform) = each(
    (
      "HHCS M8x20 8.8 ZP",
      "HHCS M8x1x20 8.8 ZP",
      "M8-1 x 20 mm, hex head, class 8.8 steel, zinc finish",
    ),
    (
      "HHCS 3/8-16 GR5 ZP",
      "tap bolt 3/8-16 x 1.5 GR5 ZP",
      "3/8-16 x 1-1/2 in, hex head, grade 5 steel, zinc finish, fully threaded",
    ),
    (
      `hex bolt 1" long A307 HDG`,
      "HHCS 1/2-13 x 1 A307 HDG",
      "1/2-13 x 1 in, hex head, A307 steel, hot-dip galvanized finish",
    ),
  )
  tab = open_with([line, other])
  tab.click("Line 1")
  tab.click(label)
  tab.click("Save line")
  expect statuses(tab) == ["Group 1", "Group 1"]
  expect groups(tab) == [uniform]
}

test "a line with the same wording is left as it was" {
  (twin, other) = ("pan head screw 8-32 x 1/2 ZP", "PPHMS 8-32 x 1/2 STL ZP")
  tab = open_with([twin, twin, other])
  tab.click("Line 1")
  expect offers(tab) == "Line 2, Line 3+"
  tab.click(label)
  tab.click("Save line")
  expect listed(tab) == ["{twin}, steel, Phillips drive", twin, other]
  expect statuses(tab) == ["Group 1", "Possible match", "Group 1"]
}

test "a line keeps its own features, and so stays a possible match" {
  tab = open_with(["HHCS 1/4-20 x 1 SS PLN full thread", "HHCS 1/4-20 x 1 304 PLN partial thread"])
  tab.click("Line 1")
  tab.click(label)
  expect tab.texts(css(".uniform"))
    == ["1/4-20 x 1 in, hex head, 18-8 stainless steel, plain finish, fully threaded"]
  expect offers(tab) == "Line 2"
  tab.click("Save line")
  expect counts(tab) == "0 2 0 0"
  tab.click("Line 2")
  expect offers(tab) == "Line 1"
}

test "a highlighted word holds the button back until it's taught" {
  tab = open_with(["HHCS 1/4-20 x 1 brass SN", "HHCS 1/4-20 x 1 brass"])
  tab.click("Line 1")
  expect offers(tab) == "Line 2"
  tab.click(css("dialog button", text: "Line 2"))
  expect offers(tab) == "Line 1"
  tab.click("Close")
  tab.click("Teach SN")
  tab.type("Stands for", "tin")
  tab.click(role(:option, "Finish: tin (new)"))
  tab.click("Save term")
  tab.click("Line 2")
  tab.click(label)
  tab.click("Save line")
  expect groups(tab) == ["1/4-20 x 1 in, hex head, brass, tin finish"]
}

test "the button goes by what's in the field, and not by what was saved" {
  tab = open_stainless()
  tab.click("Line 1")
  tab.type("Description", "HHCS 1/4-20 x 1 SS acme")
  expect offers(tab) == "Line 2, Line 3"
  tab.type("Description", " hex 1/4-20 304")
  tab.click(label)
  expect tab.value("Description") == " hex 1/4-20 304, 1 in long, plain finish"
}

test "a line can be filled in on a phone" {
  set_time_limit(2m)
  tab = open_stainless()
  tab.resize(390, 800)
  tab.click("Line 1")
  for is_filled in [false, true] {
    if is_filled { click_fill(tab) }
    frame = tab.bounding_box(css("dialog"))
    expect 0.0 <= frame.x and frame.x + frame.width <= 390.0
    expect not tab.overflows_horizontally(css("dialog"))
  }

  field = tab.bounding_box("Description")
  expect 0.0 <= field.y and field.y + field.height <= 800.0
  tab.click("Save line")
  expect counts(tab) == "2 0 1 0"
  expect not tab.overflows_horizontally(css("html"))
}

// Opens Acme's line, whose one match is Best's.
fn open_pair(rules: List<Rule>, line: Str, other: Str) -> BrowserTab {
  tab = open_with_rules(rules, ["Supplier\tDescription", "Acme\t{line}", "Best\t{other}"])
  tab.click("Line 1")
  tab
}

test "what was assumed for the match is never copied" {
  rules: List<Rule> = [Rule { supplier: "Best", assumes: :finish("plain") }]
  tab = open_pair(rules, "HHCS 1/4-20 x 1 SS", "HHCS 1/4-20 x 1 304")
  tab.click(label)
  expect tab.value("Description") == "HHCS 1/4-20 x 1 SS, 18-8 stainless steel"
  expect offers(tab) == "Line 2"
  tab.click("Save line")
  expect counts(tab) == "0 2 0 0"
}

test "a rule for both lines applies to the new words, and is marked on both" {
  rules: List<Rule> = [Rule { material: "stainless steel", assumes: :finish("plain") }]
  tab = open_pair(rules, "HHCS 1/4-20 x 1", "HHCS 1/4-20 x 1 304")
  tab.click(label)
  tab.click("Save line")
  expect statuses(tab) == ["Group 1", "Group 1"]
  expect tab.texts(css("tbody .assumed")) == List.filled(2, "Assumed: finish plain")
}

test "what's assumed for the open line isn't lacking, and stays marked" {
  rules: List<Rule> = [Rule { supplier: "Acme", assumes: :finish("plain") }]
  tab = open_pair(rules, "HHCS 1/4-20 x 1 SS", "HHCS 1/4-20 304 PLN")
  tab.click(label)
  expect tab.value("Description") == "HHCS 1/4-20 x 1 SS, 18-8 stainless steel"
  expect tab.texts(css("dialog .assumed")) == ["Assumed: finish plain"]
  expect offers(tab) == "Line 2"
}

test "an assumed value is written out if the new words would change it or drop it" {
  rules: List<Rule> = [
    Rule { assumes: :finish("passivated") },
    Rule { supplier: each("", "Acme"), material: "stainless steel", assumes: :finish("plain") },
  ]
  tab = open_pair(rules, "HHCS 1/4-20 x 1", "HHCS 1/4-20 x 1 SS PASS")
  tab.click(label)
  expect tab.value("Description") == "HHCS 1/4-20 x 1, stainless steel, passivated finish"
  tab.click("Save line")
  expect statuses(tab) == ["Group 1", "Group 1"]
}

test "the match's own value is written where the new words would have another assumed" {
  rules: List<Rule> = [Rule { material: "stainless steel", assumes: :finish("plain") }]
  tab = open_pair(rules, "HHCS 1/4-20 x 1", "HHCS 1/4-20 x 1 SS PASS")
  tab.click(label)
  expect tab.value("Description") == "HHCS 1/4-20 x 1, stainless steel, passivated finish"
}
