import test_tabs { BrowserTab, css, role }
import ./helpers { cells_under, counts, open_with }

with test_tabs

fn pick(tab: BrowserTab, search: Str, option: Str) {
  tab.type("Stands for", search)
  tab.click(role(:option, option))
}

test "teaching a leftover word joins its line to a group, for good" {
  tab = open_with(["HHCS 1/4-20 x 1 STL ZP", "HHCS 1/4-20 x 1 STL ZNPL"])
  expect counts(tab) == "0 2 0 0"
  tab.click("Teach ZNPL")
  expect tab.is_disabled("Save term")
  tab.type("Stands for", "zinc plated")
  tab.press("enter")
  tab.click("Save term")
  expect tab.is_visible("Saved “ZNPL”. 2 lines joined a group.")
  tab.reload()
  expect counts(tab) == "2 0 0 0"
}

test "a new finish can be named, and is offered from then on" {
  tab = open_with(["HHCS M6x1x20 STL DAC", "HHCS M6x1x20 STL DCRMT", "HHCS M6x1x20 STL ZP"])
  tab.click("Teach DAC")
  pick(tab, "Dacromet ", "Finish: dacromet (new)")
  tab.click("Save term")
  tab.click("Teach DCRMT")
  pick(tab, "dacr", "Finish: dacromet")
  tab.click("Save term")
  expect counts(tab) == "2 0 1 0"
}

test "ignoring a word stops it from holding a line back, and can be undone" {
  tab = open_with(["HHCS M6x1x20 SS PLN", "HHCS M6x1x20 SS PLN acme"])
  tab.click("Teach acme")
  tab.type("Word or phrase", " - ")
  expect tab.is_disabled("Ignore this word")
  tab.type("Word or phrase", "ACME")
  tab.click("Ignore this word")
  expect counts(tab) == "2 0 0 0"
  tab.click("Undo")
  expect counts(tab) == "0 2 0 0"
}

test "a word can be taught in the middle of editing a line" {
  tab = open_with(["M6"])
  tab.click("Line 1")
  tab.type("Description", "M6 messing")
  tab.click("Teach messing")
  pick(tab, "brass", "Material: brass")
  tab.click("Save term")
  expect tab.value("Description") == "M6 messing"
  expect tab.texts(css(".uniform")) == ["M6-? x ?, ? head, brass, ? finish"]
}

test "a meaning that's typed but not picked isn't dropped by a save" {
  tab = open_with(["M6 XX"])
  tab.click("Teach XX")
  pick(tab, "brass", "Material: brass")
  tab.type("Stands for", "plai")
  expect tab.is_disabled("Save term")
  tab.click(role(:option, "Finish: plain"))
  tab.click("Save term")
  expect cells_under(tab, "Material") + cells_under(tab, "Finish") == ["brass", "plain"]
}

test "ignoring a built-in term replaces its meaning, and can break up a group" {
  tab = open_with(["HHCS M8x1.25x30 8.8 ZP", "Hex bolt M8x1.25x30 8.8 zinc"])
  expect counts(tab) == "2 0 0 0"
  tab.click("Dictionary")
  tab.click("Add a term")
  tab.type("Word or phrase", "ZP")
  expect tab.texts(css("dialog .alert")) == ["This replaces its present meaning. Finish: zinc."]
  tab.click("Ignore this word")
  expect tab.is_visible("Saved “ZP”. 2 lines left a group.")
  expect counts(tab) == "0 2 0 0"
}
