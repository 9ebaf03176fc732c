import test_tabs { BrowserTab, open_tab }
import ./views/helpers { listed, open_with, paste }

with test_tabs

type Step = paste | paste_without_room | undo

fn take_step(tab: BrowserTab, step: Step) {
  tab.set_storage_full(step == :paste_without_room)
  if step != :undo { paste(tab, ["M8"]) } else if not tab.is_disabled("Undo") { tab.click("Undo") }

  tab.set_storage_full(false)
}

test "whatever one tab does before and after, a line that another has saved stays saved" {
  set_time_limit(3m)
  here = open_with(["M6"])
  there = open_tab("/")
  take_step(here, each(Step.all))
  paste(there, ["M10"])
  for _ in 0..2 { take_step(here, each(Step.all)) }

  there.reload()
  there.click("Stock lines")
  expect listed(there).has("M10")
}

test "Undo goes back twenty changes, and no further" {
  set_time_limit(2m)
  tab = open_with(["M6 x 1"])
  for _ in 0..20 { paste(tab, ["M8"]) }
  expect tab.is_visible("21 stock lines")
  for _ in 0..20 {
    expect not tab.is_disabled("Undo")
    tab.click("Undo")
  }

  expect tab.is_disabled("Undo")
  expect listed(tab) == ["M6 x 1"]
}
