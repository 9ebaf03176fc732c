import csv
import test_tabs { BrowserTab }
import ../rules/rule { Rule }
import ./helpers { open_with, open_with_rules }

with test_tabs

const stock: List<Text> = [
  "Vendor\tSKU\tDescription\tQty",
  "Acme\t007\tHHCS 1/4-20 x 1 SS PLN\t1200",
  "Acme\tA2\tHHCS 1/4-20 x 1 SS xyz\t500",
  "Best\tB1\tHex bolt, .25-20 x 1\", stainless, plain\t34",
  "Best\tB2\t=SUM(A:A)\t",
]

fn exported(tab: BrowserTab, item: Str) -> List<Text> {
  tab.click("Export")
  tab.click(item)
  text = tab.downloads().last()?.text() else ""
  csv.rows(text, ',').map(row => row.join("|"))
}

test "every line is exported with its uniform description" {
  expect exported(open_with(stock), "Uniform descriptions (CSV)") == [
    `Line|Supplier|Stock code|Description|Quantity|Uniform description|Match|Group|To confirm|Thread system|Diameter|Thread spacing|Length|Head|Material|Finish|Grade|Drive|Feature|Assumed`,
    `1|Acme|'007|HHCS 1/4-20 x 1 SS PLN|1200|1/4-20 x 1 in, hex head, stainless steel, plain finish|Same part|1||inch|1/4 in|20 TPI|1 in|hex|stainless steel|plain||||`,
    `2|Acme|A2|HHCS 1/4-20 x 1 SS xyz|500|1/4-20 x 1 in, hex head, stainless steel, ? finish, [unread: xyz]|Possible match||finish, “xyz”|inch|1/4 in|20 TPI|1 in|hex|stainless steel|unknown||||`,
    `3|Best|B1|Hex bolt, .25-20 x 1", stainless, plain|34|1/4-20 x 1 in, hex head, stainless steel, plain finish|Same part|1||inch|1/4 in|20 TPI|1 in|hex|stainless steel|plain||||`,
    `4|Best|B2|'=SUM(A:A)|||Not recognized|||unknown|unknown|unknown|unknown|unknown|unknown|unknown||||`,
  ]
}

test "the groups are exported without any possible match" {
  expect exported(open_with(stock), "Groups of identical parts (CSV)") == [
    `Group|Uniform description|Line|Supplier|Stock code|Description|Quantity|Combined quantity|Lines with no quantity|Assumed`,
    `1|1/4-20 x 1 in, hex head, stainless steel, plain finish|1|Acme|'007|HHCS 1/4-20 x 1 SS PLN|1200|1234|0|`,
    `1|1/4-20 x 1 in, hex head, stainless steel, plain finish|3|Best|B1|Hex bolt, .25-20 x 1", stainless, plain|34|||`,
  ]
}

test "an exported total says how many lines it couldn't count" {
  tab = open_with(["Description\tQty", "HHCS M6x1x20 SS PLN\t50", "HHCS M6x1x20 SS PLN\t"])
  expect exported(tab, "Groups of identical parts (CSV)")[1].ends_with("|50|50|1|")
}

// The cells of the last column, with its heading.
fn last_column(rows: [Text]) -> List<Text> { rows.map(row => Text(row.cut_last('|').1 else "")) }

test "both exports end with what was assumed" {
  tab = open_with_rules(
    [Rule { supplier: "Dockside", assumes: :material("stainless steel", "18-8") }],
    ["Supplier\tDescription"]
      + ["SS", "", "316", "brass"].map(metal => "Dockside\tHHCS 1/4-20 x 1 {metal} PLN")
      + ["Dockside\tbolt", "Allied\tHHCS 1/4-20 x 1 304 PLN", "Allied\tHHCS 1/4-20 x 1 SS PLN"],
  )
  rows = exported(tab, "Uniform descriptions (CSV)")
  expect last_column(rows) == ["Assumed", "grade", "material, grade", "", "", "", "", ""]
  expect rows[1..].map(row => row.split('|').list()[5..7].join("|").replace("1/4-20 x 1 in, ", ""))
    == [
      "hex head, 18-8 stainless steel, plain finish|Same part",
      "hex head, 18-8 stainless steel, plain finish|Same part",
      "hex head, 316 stainless steel, plain finish|Possible match",
      "hex head, brass, plain finish|No match",
      "|Not recognized",
      "hex head, 18-8 stainless steel, plain finish|Same part",
      "hex head, stainless steel, plain finish|Possible match",
    ]
  expect last_column(exported(tab, "Groups of identical parts (CSV)"))
    == ["Assumed", "grade", "material, grade", ""]
}

test "assumed attributes are exported in one order, whatever the rules' order" {
  tab = open_with_rules(
    [
      Rule { assumes: :drive("Torx") },
      Rule { assumes: :finish("zinc") },
      Rule { assumes: :material("steel", "A307") },
      Rule { assumes: :head("pan") },
      Rule { assumes: :coarse },
    ],
    ["M6x20", "M6x20"],
  )
  all = "thread spacing, head, material, finish, grade, drive"
  item = each("Uniform descriptions (CSV)", "Groups of identical parts (CSV)")
  expect last_column(exported(tab, item)) == ["Assumed", all, all]
}

test "there's no empty file to export" {
  tab = open_with(["M6"])
  tab.click("Export")
  expect tab.is_disabled("Groups of identical parts (CSV)")
  tab.press("escape")
  tab.click("Clear lines")
  expect tab.is_disabled("Export")
}

test "a grade that a spreadsheet would take for a date is exported with a mark" {
  tab = open_with(["HHCS M6x1x20 A2 PLN"])
  expect exported(tab, "Uniform descriptions (CSV)")[1].ends_with("|plain|'18-8|||")
}
