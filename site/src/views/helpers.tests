import json
import test_tabs { BrowserTab, css, open_tab }
import ../rules/rule { Rule }
import ../stock/workspace { Workspace }

pub fn paste(tab: BrowserTab, rows: [Text]) {
  tab.click("Paste lines")
  tab.paste("Descriptions", rows.join("\n"))
  tab.click(css("dialog .primary"))
}

// Opens the page, with these rows in place of the sample.
pub fn open_with(rows: [Text]) -> BrowserTab {
  tab = open_tab("/")
  paste(tab, rows)
  tab
}

// The same, for a buyer who has saved these rules.
pub fn open_with_rules(rules: List<Rule>, rows: [Text]) -> BrowserTab {
  tab = open_tab("/")
  tab.store(:local, "workspace", json.encode(Workspace { rules }))
  paste(tab, rows)
  tab
}

pub fn add_offered_rules(tab: BrowserTab) {
  tab.click("House rules")
  for offer in ["Stainless steel is plain", "Metric is coarse", "Zinc is steel"] {
    tab.click(offer)
  }
}

// The rows on the House rules screen, as in "Eisen | metric thread | fine spacing | 2".
pub fn listed_rules(tab: BrowserTab) -> List<Text> {
  tab.texts(css(".rules tbody td:nth-child(-n+4):not(:only-child)"))
    .chunks(4)
    .map(row => row.join(" | "))
}

pub fn listed(tab: BrowserTab) -> List<Text> { tab.texts(css("tbody .marked")) }

// How many lines are the same part, possible matches, unmatched and unrecognized.
pub fn counts(tab: BrowserTab) -> Text { tab.texts(css(".summary b")).join(" ") }

// One column of the stock table.
pub fn cells_under(tab: BrowserTab, heading: Str) -> List<Text> {
  at = tab.texts(css("thead th")).find(heading) else panic("the table has no “{heading}”")
  tab.texts(css("tbody td:nth-child({at + 1})"))
}

pub fn statuses(tab: BrowserTab) -> List<Text> { tab.texts(css("tbody .verdict")) }

// Each line's size and status, from the stock table.
pub fn sizes(tab: BrowserTab) -> List<Text> {
  tab.click("Stock lines")
  threads = cells_under(tab, "Thread")
  lengths = cells_under(tab, "Length")
  verdicts = statuses(tab)
  List.filled_by(verdicts.size, at => "{threads[at]} x {lengths[at]}: {verdicts[at]}")
}

// Each group's uniform description.
pub fn groups(tab: BrowserTab) -> List<Text> {
  tab.click("Same parts")
  tab.texts(css(".card h2"))
}

pub fn highlighted(tab: BrowserTab) -> List<Text> {
  tab.click("Stock lines")
  tab.texts(css("tbody .conflict, tbody .leftover"))
}

// The line's uniform description, and then the lines that it's the same as or is offered to.
pub fn details(tab: BrowserTab, line: Int) -> List<Text> {
  tab.click("Stock lines")
  tab.click("Line {line}")
  shown = tab.texts(css("dialog .uniform")) + tab.texts(css("dialog section small"))
  tab.press("escape")
  shown
}
