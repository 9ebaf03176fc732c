import json
import test_tabs { BrowserTab, css, open_tab }
import ../rules/rule { Rule }
import ../stock/workspace { Workspace }

pub fn paste(tab: BrowserTab, rows: [Text]) {
  tab.click("Paste lines")
  tab.paste("Descriptions", rows.join("\n"))
  tab.click(css("dialog .primary"))
}

// Opens the page, with these rows in place of the sample.
pub fn open_with(rows: [Text]) -> BrowserTab {
  tab = open_tab("/")
  paste(tab, rows)
  tab
}

// The same, for a buyer who has saved these rules.
pub fn open_with_rules(rules: List<Rule>, rows: [Text]) -> BrowserTab {
  tab = open_tab("/")
  tab.store(:local, "workspace", json.encode(Workspace { rules }))
  paste(tab, rows)
  tab
}

pub fn listed(tab: BrowserTab) -> List<Text> { tab.texts(css("tbody .marked")) }

// How many lines are the same part, possible matches, unmatched and unrecognized.
pub fn counts(tab: BrowserTab) -> Text { tab.texts(css(".summary b")).join(" ") }
