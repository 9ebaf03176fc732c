import test_tabs { BrowserTab, css, open_tab }
import ./helpers { add_offered_rules, counts, listed_rules, open_with, open_with_rules }

with test_tabs

fn load_terms(tab: BrowserTab, contents: [u8]) {
  tab.add_file("terms.json", "application/json", contents)
  tab.click("Dictionary")
  tab.type(css("input[type=file]"), "terms.json")
}

test "saved terms can be loaded again, and twice does no harm" {
  tab = open_with(["HHCS M6x1x20 SS PLN", "HHCS M6x1x20 SS PLN acme"])
  tab.click("Teach acme")
  tab.click("Ignore this word")
  tab.click("Dictionary")
  tab.click("Save my terms")
  tab.click("Forget acme")
  expect counts(tab) == "0 2 0 0"
  for _ in 0..2 { load_terms(tab, tab.downloads()[0].body) }
  expect counts(tab) == "2 0 0 0" and tab.count("Forget acme") == 1
}

test "a damaged file is refused" {
  tab = open_tab("/")
  load_terms(tab, each("SS,stainless", `[{"phrase":"SS","facts":[{"finish":" "}]}]`).bytes)
  expect tab.is_visible("That isn't a file of terms from this page.")
  expect tab.is_disabled("Save my terms")
}

test "a file can't make a known finish of an unknown one" {
  tab = open_with(["HHCS M6x1x20 SS TBD", "HHCS M6x1x20 SS TBD"])
  load_terms(
    tab,
    `[{"phrase":"TBD","facts":[{"finish":"*"}]}]`.replace("*", each("?", "Unknown")).bytes,
  )
  expect counts(tab) == "0 2 0 0"
  load_terms(tab, `[{"phrase":"TBD","facts":[{"finish":"tin"}]}]`.bytes)
  expect counts(tab) == "2 0 0 0"
}

test "a gap that an older page saved as a value joins no group, and doesn't spoil a backup" {
  tab = open_tab("/")
  line = `{"description":"HHCS M6x1x20 SS TBD"}`
  terms = `{"phrase":"TBD","facts":[{"finish":"unknown"}]},{"phrase":"acme","facts":[]}`
  tab.store(:local, "workspace", `{"lines":[` + "{line},{line}" + `],"terms":[` + terms + "]}")
  tab.reload()
  expect counts(tab) == "0 2 0 0"
  tab.click("Dictionary")
  expect tab.is_visible("Teach TBD")
  tab.click("Save my terms")
  load_terms(tab, tab.downloads()[0].body)
  expect tab.is_visible("Loaded 1 term.")
}

test "the file carries the rules to a fresh browser, and loading it again adds none" {
  home = open_tab("/")
  add_offered_rules(home)
  home.click("Save my terms")
  fresh = open_tab("/", browser: "colleague")
  fresh.click("House rules")
  expect listed_rules(fresh).is_empty()
  for _ in 0..2 {
    load_terms(fresh, home.downloads()[0].body)
    fresh.click("House rules")
    expect listed_rules(fresh) == listed_rules(home) and listed_rules(fresh).size == 3
  }

  expect fresh.has_text(css(".toasts"), "Loaded 0 terms and 3 rules.")
}

test "a file's terms and rules are added to the buyer's, and one undo takes both back" {
  tab = open_with_rules([Rule { supplier: "Eisen", assumes: :fine }], ["M6 acme"])
  rules = `{"supplier":"EISEN","assumes":"fine"},{"assumes":"coarse"},{"assumes":"coarse"}`
  load_terms(tab, (`{"terms":[{"phrase":"acme","facts":[]}],"rules":[` + rules + "]}").bytes)
  tab.click("House rules")
  expect listed_rules(tab)
    == ["All suppliers | any line | coarse spacing | 1", "Eisen | any line | fine spacing | 0"]
  tab.click("Undo")
  expect listed_rules(tab) == ["Eisen | any line | fine spacing | 0"]
  tab.click("Dictionary")
  expect tab.is_visible("Teach acme")
}

test "a file from before there were rules loads its terms, and leaves the rules alone" {
  tab = open_with(["HHCS M6x20 SS acme", "HHCS M6x1x20 SS PLN"])
  add_offered_rules(tab)
  load_terms(tab, `[{"phrase":"acme","facts":[]}]`.bytes)
  tab.click("House rules")
  expect counts(tab) == "2 0 0 0" and listed_rules(tab).size == 3
}

test "a file is refused whole if a rule assumes a gap, or has a part that isn't known" {
  tab = open_tab("/")
  (rule, is_sound) = each(
    (`{"finish":"zinc","assumes":{"material":["steel",null]}}`, true),
    (`{"finsh":"zinc","assumes":{"material":["steel",null]}}`, false),
    (`{"assumes":{"material":["steel","?"]}}`, false),
    (`{"assumes":{"finish":"Unknown"}}`, false),
    (`{"assumes":{"head":" "}}`, false),
    (`{"assumes":{"length":"1"}}`, false),
  )
  load_terms(tab, (`{"terms":[{"phrase":"acme","facts":[]}],"rules":[` + rule + "]}").bytes)
  expect tab.is_visible("That isn't a file of terms from this page.") != is_sound
  expect tab.is_disabled("Save my terms") != is_sound
}
