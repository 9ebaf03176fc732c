import test_tabs { BrowserTab, css }
import ../rules/rule { Rule }
import ./helpers { open_with_rules }

with test_tabs

const usual: List<Rule> = [
  Rule { material: "stainless steel", assumes: :finish("plain") },
  Rule { system: :metric, assumes: :coarse },
]

const stock: List<Text> = ["DIN 912 M6x20 A2", "SHCS M6-1 x 20 18-8 plain", "SHCS M6x1 A2"]
const both = "Assumed: thread spacing 1 mm, finish plain"
const finish = "Assumed: finish plain"

fn stage(tab: BrowserTab, attribute: Str) -> Text {
  tab.texts(css(".stages [data-attribute={attribute}] small"))[0]
}

test "every list of lines says what was assumed" {
  tab = open_with_rules(usual, stock)
  expect tab.texts(css("tbody .assumed")) == [both, finish]
  tab.click("Same parts")
  tab.click(css("summary"))
  expect tab.texts(css("li .assumed")) == [both, finish]
  tab.click("Possible matches")
  expect tab.texts(css("li .assumed")) == [finish, both]
  tab.click("Line 3")
  expect tab.texts(css("dialog .assumed")) == [finish, both]
  tab.press("escape")
  tab.click("Decoder")
  tab.type("Try a description", stock[0])
  expect tab.texts(css(".assumed")) == [both, both, finish]
  expect tab.texts(css(".uniform"))
    == ["M6-1 x 20 mm, socket head, 18-8 stainless steel, plain finish, hex socket drive"]
}

test "the mark isn't hidden along with a column" {
  tab = open_with_rules(usual, stock)
  tab.click("Columns")
  tab.click(css("[role^=menuitem], label", text: "As written"))
  expect tab.count(css("tbody .marked")) == 0
  expect tab.texts(css("tbody .assumed")) == [both, finish]
}

test "the stages name the rule that filled a gap, or say why it didn't" {
  tab = open_with_rules(usual, stock)
  tab.click("Decoder")
  coarse = "the house rule “All suppliers: if metric thread, assume coarse spacing”"
  plain = "the house rule “All suppliers: if stainless steel, assume plain finish”"
  for (description, attribute, note) in [
    ("M6 A2", "spacing", "Assumed by {coarse}."),
    ("M6 A2", "finish", "Assumed by {plain}."),
    ("M6 A2", "head", "Not found, and no house rule fills it."),
    ("M6 A2", "length", "Not found, and never assumed."),
    ("M6 A2 BLK", "finish", "Not found, and never assumed while anything is highlighted."),
    ("M9 A2", "spacing", "Not assumed by {coarse}, since that gives no one spacing for this size."),
    (
      "M6 lag",
      "spacing",
      "Not assumed by {coarse}, since this kind of screw has a thread of its own.",
    ),
    (
      "A2 PLTD",
      "finish",
      "Not assumed by {plain}, since the line says that it's plated or coated.",
    ),
  ] {
    tab.type("Try a description", description)
    expect stage(tab, attribute) == note
  }
}

test "the stages name the winners that disagree, whichever came first" {
  var rules: List<Rule> = [usual[0], Rule { head: "hex", assumes: :finish("passivated") }]
  if each(false, true) { rules.reverse() }
  tab = open_with_rules(rules, ["HHCS 1/4-20 x 1 SS"])
  tab.click("Line 1")
  expect tab.texts(css(".stages [data-attribute=finish] strong")) == ["unknown"]
  expect stage(tab, "finish")
    == "Not assumed, since the house rules “All suppliers: if hex head, assume passivated finish” "
      + "and “All suppliers: if stainless steel, assume plain finish” disagree."
}

test "a line that's open follows a change to the rules in another tab" {
  tab = open_with_rules(usual, stock)
  tab.click("Line 1")
  tab.store(:local, "workspace", `{"lines":[{"description":"DIN 912 M6x20 A2"}]}`)
  expect stage(tab, "finish") == "Not found, and no house rule fills it."
  expect tab.count(css(".assumed")) == 0
}
