import test_tabs { css, open_tab }
import ./views/helpers { counts, open_with }

with test_tabs

// Each of 2,000 sizes has two lines that are the same part, a possible match for them, and two
// lines that match nothing. The last kind are the slowest to rule out.
fn large_stock() -> List<Text> {
  var rows: List<Text> = ["Supplier\tDescription\tQty"]
  for thread in [
    "#8-32", "10-24", "10-32", "1/4-20", "3/8-16", "M4x0.7", "M5x0.8", "M6x1", "M8x1", "M8x1.25",
  ] {
    for length in 41..=240 {
      rows.push("Acme\tHHCS {thread} x {length} GR5 ZP\t100")
      rows.push("Best\tHex bolt, grade 5, zinc plated, {thread} x {length}.00\t{length}")
      rows.push("Cole\tSCREW,CAP,HEX HD,{thread}X{length},GR 5,ZNPL\t1")
      rows.push("Dale\tSHCS {thread} x {length} A2 PLN\t1")
      rows.push("Dale\tPAN PHIL {thread} x {length} BRASS\t1")
    }
  }

  rows
}

test "ten thousand lines can be pasted, browsed, taught and exported" {
  set_time_limit(5m)
  tab = open_with(large_stock())
  expect counts(tab) == "4,000 2,000 4,000 0"
  tab.click("Possible matches")
  tab.click("Dictionary")
  tab.click("Teach ZNPL")
  tab.type("Stands for", "zp")
  tab.press("enter")
  tab.click("Save term")
  expect counts(tab) == "6,000 0 4,000 0"
  tab.click("Same parts")
  expect tab.texts(css(".total b"))[0] == "341"
  tab.click("Export")
  tab.click("Uniform descriptions (CSV)")
  expect tab.downloads()[0].text().lines().size == 10_001
  tab.reload()
  expect counts(tab) == "6,000 0 4,000 0"
}

test "a damaged save is reported" {
  tab = open_tab("/")
  tab.store(:local, "workspace", "[oops")
  tab.reload()
  expect tab.has_text(css("main .alert"), "couldn't be read")
}

test "every tab fits a phone, with lines or without" {
  set_time_limit(2m)
  tab = open_tab("/")
  tab.resize(390, 800)
  if each(true, false) { tab.click("Clear lines") }
  for name in ["Stock lines", "Same parts", "Possible matches", "Dictionary", "House rules", "Decoder"] {
    tab.click(name)
    expect not tab.overflows_horizontally(css("html"))
  }
}

test "the page survives random use" {
  set_time_limit(2m)
  open_tab("/").run_random_steps(200)
}
