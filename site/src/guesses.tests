// What the page shows for lines whose size or name could be another part's.
import test_tabs
import ./views/helpers { details, groups, highlighted, open_with }

with test_tabs

test "a zinc aluminum coating is a finish of its own" {
  tab = open_with([
    "Hex bolt 3/8-16 x 1 GR8 Zinc-Aluminum-Coated",
    "HHCS 3/8-16 x 1 GR8 zinc flake",
    "HHCS 3/8-16 x 1 GR8 ZP",
  ])
  expect groups(tab) == ["3/8-16 x 1 in, hex head, grade 8 alloy steel, zinc flake finish"]
  expect details(tab, 3) == ["3/8-16 x 1 in, hex head, grade 8 alloy steel, zinc finish"]
}

test "a coated bolt isn't an aluminum one" {
  tab = open_with([
    "Hex bolt 3/8-16 x 1 zinc aluminum coated",
    "Hex bolt 3/8-16 x 1 aluminum zinc plated",
  ])
  expect groups(tab) == []
  expect details(tab, 1) == ["3/8-16 x 1 in, hex head, ? material, zinc flake finish"]
  expect details(tab, 2) == ["3/8-16 x 1 in, hex head, aluminum, zinc finish"]
}

test "a flange beside a Torx drive isn't a hex flange" {
  tab = open_with([
    "Torx flange screw M6x1x20 10.9 ZP",
    "Hex flange screw torx M6x1x20 10.9 ZP",
    "Flange bolt M6x1x20 steel ZP",
    "Hex flange bolt M6x1x20 steel ZP",
  ])
  expect groups(tab) == ["M6-1 x 20 mm, hex flange head, steel, zinc finish"]
  expect highlighted(tab) == ["flange"]
  expect details(tab, 1)[..2] == [
    "M6-1 x 20 mm, ? head, class 10.9 alloy steel, zinc finish, Torx drive, [unread: flange]",
    "Line 2 · Confirm head, “flange”",
  ]
  expect details(tab, 2)[0]
    == "M6-1 x 20 mm, hex flange head, class 10.9 alloy steel, zinc finish, Torx drive"
}

test "a hex drive gives no head, so it's offered to hex bolts and to socket screws" {
  words = each(
    "Cap screw, drive: hex,",
    "Cap screw, drive type: hex,",
    "Head: socket, Drive: hex,",
    "SCR CAP HEX SKT",
    "SCR CAP HEX SOC",
  )
  tab = open_with([
    "HHCS 1/4-20 x 1 SS PLN",
    "SHCS 1/4-20 x 1 SS PLN",
    "{words} 1/4-20 x 1, stainless, plain",
  ])
  expect groups(tab) == []
  expect highlighted(tab) == []
  expect details(tab, 3) == [
    "1/4-20 x 1 in, ? head, stainless steel, plain finish, hex socket drive",
    "Line 2 · Confirm head",
    "Line 1 · Confirm head, drive",
  ]
}

test "a hex drive is a socket in a button head, and adds nothing to a hex head" {
  tab = open_with([
    "Head: button, Drive: hex, 1/4-20 x 1, stainless, plain",
    "BHCS 1/4-20 x 1 SS PLN",
    "Head: hex, Drive: hex, 1/4-20 x 1, stainless, plain",
    "HHCS 1/4-20 x 1 SS PLN",
    "Slotted drive hex washer head 1/4-20 x 1, stainless, plain",
  ])
  expect groups(tab) == [
    "1/4-20 x 1 in, button head, stainless steel, plain finish, hex socket drive",
    "1/4-20 x 1 in, hex head, stainless steel, plain finish",
  ]
  expect details(tab, 5)
    == ["1/4-20 x 1 in, hex washer head, stainless steel, plain finish, slotted drive"]
}
