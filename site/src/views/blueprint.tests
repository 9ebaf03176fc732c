import test_tabs { BrowserTab, css, open_tab }

with test_tabs

fn draw(description: Str) -> BrowserTab {
  tab = open_tab("/")
  tab.type("Try a description", description)
  tab
}

fn corners(tab: BrowserTab, selector: Str) -> List<(F64, F64)> {
  points = tab.attribute(css(selector), "points") else panic("it's a polygon")
  points.words().list().filter_map(point => {
    (x, y) = point.cut(',')
    some((try x.to_float(), try (try y).to_float()))
  })
}

fn span(values: [F64]) -> F64 { (values.max() else 0.0) - (values.min() else 0.0) }

// How many diameters long the drawn shapes are.
fn slenderness(tab: BrowserTab, shapes: [Str]) -> Text {
  length = span(shapes.flat_map(shape => corners(tab, shape)).map(it => it.0))
  (length / span(corners(tab, ".shank").map(it => it.1))).to_fixed(1)
}

fn turns(tab: BrowserTab) -> Int { (corners(tab, ".shank").size - 4) / 4 }

test "an inch bolt is drawn to scale, with every turn of its thread" {
  tab = draw("HHCS 1/4-20 x 1-1/2")
  expect tab.texts(css(".blueprint g text")) == ["1/4 in", "20 TPI", "1-1/2 in"]
  expect slenderness(tab, [".shank"]) == "6.0" and turns(tab) == 30
  expect tab.texts(css(".system"))[0].lower_ascii() == "inch thread"
}

test "so is a metric one" {
  tab = draw("SHCS M8x1.25x20")
  expect slenderness(tab, [".shank"]) == "2.5" and turns(tab) == 16
  expect tab.texts(css(".system"))[0].lower_ascii() == "metric thread"
  expect tab.count(css(".blueprint .unknown")) == 0
}

test "a countersunk screw's length includes its head" {
  expect slenderness(draw("FHCS 1/4-20 x 3/4"), [".head", ".shank"]) == "3.0"
}

test "what's unknown is dashed, and has no made-up figure" {
  tab = draw("M8 x 20")
  expect tab.texts(css(".blueprint g text")) == ["M8", "?", "20 mm"]
  expect tab.count(css(".blueprint .unknown")) == 2 and turns(tab) == 0
}

test "a bolt that's too long for the drawing has a break in it" {
  expect draw("HHCS 1/4-20 x 4 SS").count(css(".blueprint .break")) == 0
  expect draw("HHCS 1/4-20 x 4-1/4 SS").count(css(".blueprint .break")) == 1
}
