// A slow model of "House rules" in README.md. It writes what it assumes into the description, since
// an assumed value counts as if the line had said it.
import random { Rng }
import ../catalog { one_of }
import ../decoder/decode { decode }
import ../decoder/helpers { trade }
import ../parts/part { System }
import ./assuming { Rulebook }
import ./rule { Assumption, Name, Rule }

// A line or a rule, as the words that it has under each heading. A blank is left out.
type Words = Map<Text, Text>

fn word(words: Words, heading: Str) -> Text { words.get(heading) else "" }

// Each heading has few values, so that lines and rules often meet.
fn draw_words(edit rng: Rng, choices: [(Str, Str)]) -> Words {
  var words = Words()
  for (heading, values) in choices { words[heading] = one_of(edit rng, values) }
  words
}

fn draw_line(edit rng: Rng) -> Words {
  var line = draw_words(edit rng, [
    ("supplier", "|Eisen|EISEN|Allied"),
    ("size", "|M8 x 20|M10 x 20|M8x0.75 x 20|1/4 x 1|1/4-28 x 1|#0 x 1/4|1 in dia x 3"),
    ("head", "||hex|pan"),
    ("material", "||steel|stainless steel"),
    ("finish", "||plain|zinc"),
    ("drive", "||Torx"),
    ("extra", "|||||coated|lag|BLK"),
  ])
  line["grade"] = if word(line, "material") == "stainless steel" {
    one_of(edit rng, "|316")
  } else {
    ""
  }

  size = word(line, "size")
  line["system"] = if size == "" { "" } else if size.has('M') { "metric" } else { "inch" }
  line["spacing"] = if size is "M8x0.75 x 20" | "1/4-28 x 1" { " " } else { "" }
  line
}

// A rule's conditions have "if" in their headings.
fn draw_rule(edit rng: Rng) -> Words {
  var drawn = draw_words(edit rng, [
    ("supplier", "||Eisen|eisen|Allied"),
    ("if system", "||||inch|metric"),
    ("if head", "||||hex|pan"),
    ("if material", "||||steel|stainless steel"),
    ("if finish", "||||plain|zinc"),
  ])
  heading = one_of(edit rng, "spacing|head|drive|finish|material|material")
  drawn[heading] = one_of(edit rng, match heading {
    "spacing" => "coarse|fine"
    "head" => "hex|pan"
    "drive" => "Torx|Phillips"
    "finish" => "plain|zinc"
    else => "steel|stainless steel|stainless steel"
  })

  if word(drawn, "material") == "stainless steel" { drawn["grade"] = one_of(edit rng, "|316|18-8") }
  drawn
}

fn as_rule(words: Words) -> Rule {
  assumes: Assumption = if Name.of(word(words, "head")) is some(head) {
    :head(head)
  } else if Name.of(word(words, "drive")) is some(drive) {
    :drive(drive)
  } else if Name.of(word(words, "finish")) is some(finish) {
    :finish(finish)
  } else if Name.of(word(words, "material")) is some(material) {
    :material(material, Name.of(word(words, "grade")))
  } else if word(words, "spacing") == "fine" {
    :fine
  } else {
    :coarse
  }

  Rule {
    supplier: word(words, "supplier"),
    system: System.from_name(word(words, "if system")),
    head: Name.of(word(words, "if head")),
    material: Name.of(word(words, "if material")),
    finish: Name.of(word(words, "if finish")),
    assumes,
  }
}

const headings: List<Text> = ["spacing", "head", "material", "finish", "grade", "drive"]

fn written(line: Words) -> Text {
  (["size"] + headings + ["extra"]).map(heading => word(line, heading)).join("; ")
}

fn with_assumptions(line: Words, rules: [Words]) -> Words {
  var whole = line
  extra = word(line, "extra")
  is_recognized = extra == "lag" or (["size"] + headings).any(heading => word(line, heading) != "")
  if extra == "BLK" or not is_recognized { return whole }

  for heading in headings {
    if word(line, heading) != "" { continue }
    fitting = rules.filter(it => {
      word(it, heading) != ""
        and (heading != "grade" or word(it, "material") == word(whole, "material"))
        and ["system", "head", "material", "finish"].all(name => {
          ["", word(line, name)].has(word(it, "if {name}"))
        })
    })

    supplier = word(line, "supplier").upper_ascii()
    var winners = fitting.filter(it => word(it, "supplier").upper_ascii() == supplier)
    if winners.is_empty() { winners = fitting.filter(it => word(it, "supplier") == "") }
    [value] = Set.of(winners.map(it => word(it, heading))).keys() else continue
    if value == "plain" and extra == "coated" { continue }
    if heading == "spacing"
        and (extra == "lag"
          or not decode("{word(line, "size")} {value}", trade).part.has(:spacing)) {
      continue
    }

    whole[heading] = value
  }

  whole
}

test "rules fill a line just as the model does, in any order" (seed: u64) {
  var rng = random.new(seed), rules = List<Words>()
  for _ in 0..rng.below(16) { rules.push(draw_rule(edit rng)) }

  for _ in 0..20 {
    line = draw_line(edit rng)
    whole = with_assumptions(line, rules)
    rng.shuffle(edit rules)
    reading = Rulebook(rules.map(as_rule)).read(written(line), word(line, "supplier"), trade)
    expect reading.part == decode(written(whole), trade).part
    expect reading.assumed().map(attribute => Text(attribute.name))
      == headings.filter(heading => word(whole, heading) != word(line, heading))
  }
}
