// Compares filled-in lines with a plain model of "Filling in a line from its possible match" in
// README.md. The model works on parts, and not on words.
import random { Rng }
import ../catalog
import ../decoder/decode { decode }
import ../decoder/dictionary { Dictionary, Term }
import ../decoder/helpers { trade }
import ../decoder/trade_terms
import ../decoder/words
import ../parts/matching { compare }
import ../parts/part { Part, Thread }
import ../parts/threads
import ../rules/assuming { Rulebook }
import ../suppliers { Style }
import ./fill_in { fill_in }

fn merged(line: Part, other: Part) -> Part {
  has_size = other.diameter() is not none or other.spacing() is not none
  Part {
    thread: (line.system() else (if has_size { other.system() } else { none })).map(
      system => Thread {
        system,
        diameter: line.diameter() else other.diameter(),
        spacing: line.spacing() else other.spacing(),
      }
    ),
    length: line.length else other.length,
    head: line.head else other.head,
    material: line.material else other.material,
    finish: line.finish else other.finish,
    grade: line.grade else other.grade,
    drive: line.drive else other.drive,
    feature: line.feature else other.feature,
  }
}

// These are the two kinds of thread that no words can give a line, as README.md says.
fn is_thread_left_out(line: Str, due: Part, book: Dictionary) -> Bool {
  some(Thread { system, diameter: some(diameter), spacing: some(spacing) }) =
    due.thread else return false
  said = decode(line, book).part
  loses_length = system == :inch
    and said.diameter() is not none
    and said.spacing() is none
    and decode("{line}, {spacing.as_decimal()} TPI", book).part.length != said.length
  loses_length or not threads.is_believable(system, diameter, spacing)
}

// Says what went wrong, if anything did.
fn fault(line: Str, other: Str, book: Dictionary) -> Text? {
  (said, offered) = (decode(line, book).part, decode(other, book).part)
  is_allowed =
    said.doubts.is_empty() and offered.doubts.is_empty() and compare(said, offered) != :different
  var due = if is_allowed { merged(said, offered) } else { copy said }
  if is_thread_left_out(line, due, book) { due.thread = said.thread }
  filled = fill_in(line, "", other, book, Rulebook([]))
  is_right = match filled {
    some(text) => due != said and text.starts_with(line) and decode(text, book).part == due
    none => due == said
  }

  if is_right { none } else { "{line} | {other} | {filled else "no button"}" }
}

fn draw_wording(edit rng: Rng, fastener: catalog.Fastener) -> Text {
  (gap, style) = (catalog.draw_gap(edit rng), catalog.pick(edit rng, Style.all))
  suppliers.word(edit rng, fastener, gap, style).text
}

test "however a part is worded, its gaps are filled from another wording" (seed: u64) {
  set_time_limit(2m)
  var rng = random.new(seed), faults = List<Text>()
  for _ in 0..50 {
    fastener = catalog.draw(edit rng)
    line = draw_wording(edit rng, catalog.Fastener { ..fastener, feature: none })
    other = draw_wording(edit rng, fastener)
    short =
      catalog.one_of(edit rng, catalog.pick(edit rng, [fastener.head, fastener.material]).spellings)
    faults += [fault(line, other, trade), fault(short, other, trade)].filter_map(it => it)
  }

  expect faults == []
}

test "every built-in meaning can be added after every built-in term" {
  set_time_limit(2m)

  // A series needs a size, and what a plated line may be given is tested by itself.
  endings = trade_terms.all.filter(term => {
    not words.plating.has(term.phrase) and not term.facts.any(it => it is :series(_))
  })

  meanings = Map.of(endings, term => (term.facts, term.phrase)).values()
  expect endings.flat_map(
    ending => meanings.filter_map(other => fault(ending.phrase, other, trade))
  ) == []
}

test "the buyer's own values are filled in like the built-in ones" (seed: u64) {
  var rng = random.new(seed)
  terms: List<Term> = [
    Term { phrase: "12PT", facts: [:head("twelve point")] },
    Term { phrase: "6061", facts: [:material("aluminum"), :grade("6061")] },
    Term { phrase: "Alloy 20", facts: [:material("nickel alloy"), :grade("20")] },
    Term { phrase: "brüniert", facts: [:finish("blued")] },
    Term { phrase: "T/W", facts: [:drive("tri-wing")] },
    Term { phrase: "DRLD", facts: [:feature("drilled head")] },
    Term { phrase: "FT", facts: [:feature("fully threaded")] },
  ]
  book = Dictionary(trade_terms.all + terms)
  words = terms.map(term => term.phrase) + [catalog.one_of(edit rng, "M8x1x20|#6-32|1 in long")]
  for _ in 0..20 {
    line = words.filter(_ => rng.chance(0.3)).join(", ")
    other = words.filter(_ => rng.chance(0.6)).join(", ")
    expect fault(line, other, book) is none
  }
}
