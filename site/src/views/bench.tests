import test_tabs { css, open_tab }

with test_tabs

test "a description is decoded as it's typed" {
  tab = open_tab("/")
  tab.type("Try a description", "PPH 10-32x.5 SS acme")
  expect tab.texts(css(".stages strong"))
    == ["#10", "32 TPI", "1/2 in", "pan", "stainless steel", "unknown", "Phillips", "acme"]
  expect tab.is_visible("With 32 threads per inch, this is a gauge: #10 is 0.19 in.")
  for (attribute, piece) in [
    ("diameter", "10"), ("spacing", "32"), ("length", ".5"), ("head", "PPH"),
  ] {
    expect tab.texts(css(".captioned [data-attribute={attribute}]")) == [piece]
  }

  expect tab.texts(css(".captioned .leftover")) == ["acme"]
  expect tab.texts(css(".uniform"))
    == ["#10-32 x 1/2 in, pan head, stainless steel, ? finish, Phillips drive, [unread: acme]"]
}

test "an empty field leaves everything unknown, and an example fills it" {
  tab = open_tab("/")
  tab.type("Try a description", "")
  expect tab.count(css(".stages .unknown")) == 6
  tab.click("Metric")
  expect tab.texts(css(".stages strong"))[..3] == ["M8", "1.25 mm", "30 mm"]
}

test "a description with no attribute has nothing to match by" {
  tab = open_tab("/")
  tab.type("Try a description", "duct tape")
  expect tab.is_visible("No attribute was found, so there's nothing to match by.")
}
