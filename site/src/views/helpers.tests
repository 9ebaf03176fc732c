import json
import test_tabs { BrowserTab, css, open_tab }
import ../rules/rule { Rule }
import ../stock/workspace { Workspace }

pub fn paste(tab: BrowserTab, rows: [Text]) {
  tab.click("Paste lines")
  tab.paste("Descriptions", rows.join("\n"))
  tab.click(css("dialog .primary"))
}

// Opens the page, with these rows in place of the sample.
pub fn open_with(rows: [Text]) -> BrowserTab {
  tab = open_tab("/")
  paste(tab, rows)
  tab
}

// The same, for a buyer who has saved these rules.
pub fn open_with_rules(rules: List<Rule>, rows: [Text]) -> BrowserTab {
  tab = open_tab("/")
  tab.store(:local, "workspace", json.encode(Workspace { rules }))
  paste(tab, rows)
  tab
}

pub fn add_offered_rules(tab: BrowserTab) {
  tab.click("House rules")
  for offer in ["Stainless steel is plain", "Metric is coarse", "Zinc is steel"] {
    tab.click(offer)
  }
}

// The rows on the House rules screen, as in "Eisen | metric thread | fine spacing | 2".
pub fn listed_rules(tab: BrowserTab) -> List<Text> {
  tab.texts(css(".rules tbody td:nth-child(-n+4):not(:only-child)"))
    .chunks(4)
    .map(row => row.join(" | "))
}

pub fn listed(tab: BrowserTab) -> List<Text> { tab.texts(css("tbody .marked")) }

// How many lines are the same part, possible matches, unmatched and unrecognized.
pub fn counts(tab: BrowserTab) -> Text { tab.texts(css(".summary b")).join(" ") }
