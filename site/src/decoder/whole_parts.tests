// Words known parts in many ways, and checks what's read from them.
import random
import ../catalog
import ../suppliers
import ./decode { decode }
import ./dictionary { Dictionary }
import ./trade_terms

const trade = Dictionary(trade_terms.all)
const parts_per_seed = 50

test "a part whose size is chained is read exactly" (seed: u64) {
  var rng = random.new(seed)
  for _ in 0..parts_per_seed {
    fastener = catalog.draw(edit rng)
    text = suppliers.word(edit rng, fastener, none, :chained).text
    expect (text, decode(text, trade).part) == (text, fastener.part())
  }
}
