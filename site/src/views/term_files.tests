import test_tabs { BrowserTab, css, open_tab }
import ./helpers { counts, open_with }

with test_tabs

fn load_terms(tab: BrowserTab, contents: [u8]) {
  tab.add_file("terms.json", "application/json", contents)
  tab.click("Dictionary")
  tab.type(css("input[type=file]"), "terms.json")
}

test "saved terms can be loaded again, and twice does no harm" {
  tab = open_with(["HHCS M6x1x20 SS PLN", "HHCS M6x1x20 SS PLN acme"])
  tab.click("Teach acme")
  tab.click("Ignore this word")
  tab.click("Dictionary")
  tab.click("Save my terms")
  tab.click("Forget acme")
  expect counts(tab) == "0 2 0 0"
  for _ in 0..2 { load_terms(tab, tab.downloads()[0].body) }
  expect counts(tab) == "2 0 0 0" and tab.count("Forget acme") == 1
}

test "a damaged file is refused" {
  tab = open_tab("/")
  load_terms(tab, each("SS,stainless", `[{"phrase":"SS","facts":[{"finish":" "}]}]`).bytes)
  expect tab.is_visible("That isn't a file of terms from this page.")
  expect tab.is_disabled("Save my terms")
}

test "a file can't make a known finish of an unknown one" {
  tab = open_with(["HHCS M6x1x20 SS TBD", "HHCS M6x1x20 SS TBD"])
  load_terms(
    tab,
    `[{"phrase":"TBD","facts":[{"finish":"*"}]}]`.replace("*", each("?", "Unknown")).bytes,
  )
  expect counts(tab) == "0 2 0 0"
  load_terms(tab, `[{"phrase":"TBD","facts":[{"finish":"tin"}]}]`.bytes)
  expect counts(tab) == "2 0 0 0"
}

test "a gap that an older page saved as a value joins no group, and doesn't spoil a backup" {
  tab = open_tab("/")
  line = `{"description":"HHCS M6x1x20 SS TBD"}`
  terms = `{"phrase":"TBD","facts":[{"finish":"unknown"}]},{"phrase":"acme","facts":[]}`
  tab.store(:local, "workspace", `{"lines":[` + "{line},{line}" + `],"terms":[` + terms + "]}")
  tab.reload()
  expect counts(tab) == "0 2 0 0"
  tab.click("Dictionary")
  expect tab.is_visible("Teach TBD")
  tab.click("Save my terms")
  load_terms(tab, tab.downloads()[0].body)
  expect tab.is_visible("Loaded 1 term.")
}
