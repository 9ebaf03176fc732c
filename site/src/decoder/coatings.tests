// "Zinc aluminum" is a finish where it names a coating.
import test_tabs
import ../parts/part { Part }
import ../views/helpers as page { details, groups, open_with }
import ./decode { decode }
import ./dictionary { Dictionary, Term }
import ./helpers { trade }
import ./trade_terms

test "the metals in a coating's name are never the material, whatever stands before them" {
  set_time_limit(2m)
  coating = "zinc{each(" ", "-", "/")}aluminum{each(" ", " - ", " / ")}"
    + each("coated", "coating", "flake", "finish")
  var misread = List<Text>()
  for before in trade_terms.all.map(term => term.phrase) + ["black", "yellow", "clear", "BLK"] {
    (found, alone) = (decode("{before} {coating}", trade).part, decode(before, trade).part)
    finish: Text? = if alone.finish is none | some("zinc flake") { "zinc flake" } else { none }
    if (found.material, found.finish) != (alone.material, finish) { misread.push(before) }
  }

  expect misread == []
}

test "names that a comma divides aren't a coating" {
  written = each("zinc, aluminum coated", "ZINC,ALUMINUM,COATED", "zinc aluminum; finish")
  part = decode(written, trade).part
  expect (part.material, part.finish) == ("aluminum", "zinc")
}

test "a buyer's own word for the coating doesn't break up a longer term" {
  book = Dictionary(trade_terms.all + [Term { phrase: "flake", facts: [:finish("zinc flake")] }])
  expect decode("zinc aluminum flake", book).part == Part { finish: "zinc flake" }
}

test "a zinc aluminum coating is a finish of its own" with test_tabs {
  tab = open_with([
    "Hex bolt 3/8-16 x 1 GR8 Zinc-Aluminum-Coated",
    "HHCS 3/8-16 x 1 GR8 zinc flake",
    "HHCS 3/8-16 x 1 GR8 ZP",
  ])
  expect groups(tab) == ["3/8-16 x 1 in, hex head, grade 8 alloy steel, zinc flake finish"]
  expect details(tab, 3) == ["3/8-16 x 1 in, hex head, grade 8 alloy steel, zinc finish"]
}

test "a coated bolt isn't an aluminum one" with test_tabs {
  tab = open_with([
    "Hex bolt 3/8-16 x 1 zinc aluminum coated",
    "Hex bolt 3/8-16 x 1 aluminum zinc plated",
  ])
  expect groups(tab) == []
  expect details(tab, 1) == ["3/8-16 x 1 in, hex head, ? material, zinc flake finish"]
  expect details(tab, 2) == ["3/8-16 x 1 in, hex head, aluminum, zinc finish"]
}
