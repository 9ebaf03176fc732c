// Fractions and mixed numbers, and the slashes that make neither.
import random
import ../catalog
import ../parts/wording
import ./decode { decode }
import ./helpers { parts_per_seed, reading, trade, with_gaps_from }

test "the fraction of a mixed length isn't the diameter" {
  expect reading(`length 1 1/2", 20 TPI`) == "?-20 x 1-1/2 in"
  expect reading(`dia 5/16", length: 4 1/2", UNC`) == "5/16-18 x 4-1/2 in"
  expect reading("LENGTH 1 1/4 IN - 8-32") == "#8-32 x 1-1/4 in"
  expect reading("length 1 1/4-20") == "1/4-20 x 1 in"
}

test "a slash between two metric measures doesn't divide them" {
  expect reading("M16/2 x 30 coarse") == "?-? x ? [M16/2] [x] [30] [coarse]"
  expect reading("M12x1.75x100/40") == "M12-1.75 x ? [x100/40]"
}

test "a slash in a metric size gives no measure that the line doesn't have" (seed: u64) {
  var rng = random.new(seed), misread = List<Text>()
  for _ in 0..parts_per_seed {
    fastener = catalog.draw(edit rng)
    if fastener.thread.system != :metric { continue }
    meant = fastener.part()
    across = wording.value(meant, :diameter) else panic("it's a whole part")
    pitch = meant.spacing()?.as_decimal() else panic("it's a whole part")
    length = fastener.length / catalog.one
    threaded = rng.between(2, length)
    for text in [
      "{across}/{pitch} x {length}",
      "{across}x{pitch}x{length}/{threaded}",
      "{across}-{pitch} x {length}/{threaded} mm",
      "{across}x{pitch}, {length}/{threaded} long",
    ] {
      found = decode(text, trade).part
      if wording.size(with_gaps_from(found, meant)) != wording.size(meant)
          or found.doubts.is_empty() {
        misread.push("{text} is {wording.describe(found)}")
      }
    }
  }

  expect misread == []
}
