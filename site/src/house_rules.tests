// Saved house rules, as the rest of the page uses them.
import test_tabs { css, open_tab }
import ./rules/rule { Rule }
import ./views/helpers { cells_under, counts, listed, open_with_rules, statuses }

with test_tabs

test "a line gets its own supplier's rules, and the Decoder gets those for all" {
  tab = open_with_rules(
    [
      Rule { system: :metric, assumes: :coarse },
      Rule { supplier: "Eisen", system: :metric, assumes: :fine },
    ],
    ["Supplier\tDescription"]
      + ["Eisen", "EISEN", "Allied", ""].map(supplier => "{supplier}\tHHCS M8x20 8.8 ZP")
      + ["Eisen", "Allied"].map(supplier => "{supplier}\tHHCS M10x20 8.8 ZP"),
  )
  expect cells_under(tab, "Thread") == ["M8-1", "M8-1", "M8-1.25", "M8-1.25", "M10-?", "M10-1.5"]
  expect statuses(tab)
    == ["Group 1", "Group 1", "Group 2", "Group 2", "Possible match", "Possible match"]
  expect tab.count(css("tbody .leftover, tbody .conflict")) == 0
  tab.click("Line 2")
  expect tab.texts(css("dialog .stages strong"))[1] == "1 mm"
  tab.press("escape")
  tab.click("Decoder")
  tab.type("Try a description", "HHCS M8x20 8.8 ZP")
  expect tab.texts(css(".stages strong"))[1] == "1.25 mm"
}

test "an assumed value rules out a match, and a gap that's left joins no group" {
  tab = open_with_rules(
    [
      Rule { finish: "zinc", assumes: :material("steel", none) },
      Rule { material: "steel", assumes: :coarse },
    ],
    ["steel ZP", "ZP", "ZP", "brass ZP"].map(rest => "HHCS 3/8 x 1 {rest}"),
  )
  expect statuses(tab) == ["Possible match", "Possible match", "Possible match", "No match"]
}

test "a line gets its rules once its last highlighted word is ignored" {
  tab = open_with_rules(
    [Rule { material: "stainless steel", assumes: :finish("plain") }],
    ["HHCS 1/4-20 x 1 SS BLK", "HHCS 1/4-20 x 1 SS PLN"],
  )
  expect counts(tab) == "0 2 0 0"
  tab.click("Teach BLK")
  tab.click("Ignore this word")
  expect counts(tab) == "2 0 0 0"
}

test "a list that was saved before there were rules opens with its lines and terms" {
  tab = open_tab("/")
  tab.store(
    :local,
    "workspace",
    `{"lines":[{"description":"HHCS M6x1x20 SS TIN","supplier":"Acme","code":"7","quantity":5},`
      + `{"description":"HHCS M6x1x20 SS tin","supplier":"","code":""}],`
      + `"terms":[{"phrase":"TIN","facts":[{"finish":"tin"}]}],"is_sample":false}`,
  )
  tab.reload()
  tab.click("Stock lines")
  expect listed(tab) == ["HHCS M6x1x20 SS TIN", "HHCS M6x1x20 SS tin"]
  expect counts(tab) == "2 0 0 0"
}
