import test_tabs { css, role }
import ./helpers { counts, open_with }

with test_tabs

test "leftover words are ranked, and leave the list once they're taught" {
  tab = open_with(["M6 acme", "M8 GALV", "M10 galv"])
  tab.click("Dictionary")
  expect tab.texts(css(".leftovers td")) == ["GALV", "2", "M8 GALV", "acme", "1", "M6 acme"]
  tab.click("Add a term")
  tab.type("Word or phrase", "Galv.")
  tab.click("Ignore this word")
  expect tab.texts(css(".leftovers td")) == ["acme", "1", "M6 acme"]
  expect tab.texts(css(".terms td"))[..2] == ["Galv. Yours", "Ignored"]
}

test "a built-in term can be changed, and comes back when the change is forgotten" {
  tab = open_with(["HHCS 1/4-20 x 1 SS", "Stainless hex bolt 1/4-20 x 1, plain"])
  tab.click("Dictionary")
  tab.type(css(".terms input[type=search]"), "stainless")
  tab.click("Change SS")
  tab.type("Stands for", "plain")
  tab.click(role(:option, "Finish: plain"))
  tab.click("Save term")
  expect counts(tab) == "2 0 0 0"
  expect tab.count("Change SS") == 1
  tab.click("Forget SS")
  expect counts(tab) == "0 2 0 0"
  expect tab.count("Change SS") == 1
}

test "a buyer's own term stands apart from its tag, and its two buttons from each other" {
  set_time_limit(2m)
  tab = open_with(["HHCS 1/4-20 x 1 brass SN"])
  tab.click("Teach SN")
  tab.type("Stands for", "tin")
  tab.click(role(:option, "Finish: tin (new)"))
  tab.click("Save term")
  width = each(390, 1280)
  tab.resize(width, 800)
  tab.click("Dictionary")
  expect not tab.overflows_horizontally(css("html"))

  (forget, change) = (tab.bounding_box("Forget SN"), tab.bounding_box("Change SN"))
  expect forget.x + forget.width < change.x and change.x + change.width <= F64(width)
  (term, tag) = (tab.bounding_box(css(".phrase", text: "SN")), tab.bounding_box(css(".badge")))
  expect term.x + term.width + 3.0 <= tag.x
}
