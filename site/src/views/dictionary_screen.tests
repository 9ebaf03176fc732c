import test_tabs { css, role }
import ./helpers { counts, open_with }

with test_tabs

test "leftover words are ranked, and leave the list once they're taught" {
  tab = open_with(["M6 acme", "M8 GALV", "M10 galv"])
  tab.click("Dictionary")
  expect tab.texts(css(".leftovers td")) == ["GALV", "2", "M8 GALV", "acme", "1", "M6 acme"]
  tab.click("Add a term")
  tab.type("Word or phrase", "Galv.")
  tab.click("Ignore this word")
  expect tab.texts(css(".leftovers td")) == ["acme", "1", "M6 acme"]
  expect tab.texts(css(".terms td"))[..2] == ["Galv. Yours", "Ignored"]
}

test "a built-in term can be changed, and comes back when the change is forgotten" {
  tab = open_with(["HHCS 1/4-20 x 1 SS", "Stainless hex bolt 1/4-20 x 1, plain"])
  tab.click("Dictionary")
  tab.type(css(".terms input[type=search]"), "stainless")
  tab.click("Change SS")
  tab.type("Stands for", "plain")
  tab.click(role(:option, "Finish: plain"))
  tab.click("Save term")
  expect counts(tab) == "2 0 0 0"
  expect tab.count("Change SS") == 1
  tab.click("Forget SS")
  expect counts(tab) == "0 2 0 0"
  expect tab.count("Change SS") == 1
}
