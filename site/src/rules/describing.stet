// Puts house rules, and what they made of a line, into words.
import ../decoder/decode { Reading }
import ../parts/wording
import ./assuming { Ruling }
import ./rule { Assumption, Rule }

// For example, "Eisen: if metric thread, assume fine spacing".
pub fn name(rule: Rule) -> Text {
  condition = if conditions(rule) is some(words) { "if {words}, " } else { "" }
  "{suppliers(rule)}: {condition}assume {assumption(rule.assumes)}"
}

pub fn suppliers(rule: Rule) -> Text {
  if rule.key().supplier == "" { "All suppliers" } else { rule.supplier }
}

pub fn conditions(rule: Rule) -> Text? {
  given: List<Text?> = [
    rule.system.map(system => "{system.name} thread"),
    rule.head.map(head => "{head} head"),
    rule.material,
    rule.finish.map(finish => "{finish} finish"),
  ]
  words = given.filter_map(it => it)
  if words.is_empty() { none } else { words.join(" and ") }
}

pub fn assumption(assumed: Assumption) -> Text {
  match assumed {
    :coarse => "coarse spacing"
    :fine => "fine spacing"
    :head(head) => "{head} head"
    :drive(drive) => "{drive} drive"
    :finish(finish) => "{finish} finish"
    :material(material, some(grade)) => "{grade} {material}"
    :material(material, none) => material
  }
}

// For example, "Assumed: thread spacing 1 mm, finish plain". It's none if nothing was.
pub fn assumed_values(reading: Reading) -> Text? {
  values = reading.assumed().map(attribute => {
    value = wording.value(reading.part, attribute) else panic("what's assumed has a value")
    "{attribute.label.lower_ascii()} {value}"
  })

  if values.is_empty() { none } else { "Assumed: {values.join(", ")}" }
}

// A stage's note. `rules` is the list that the ruling was made from.
pub fn explain(ruling: Ruling, rules: [Rule]) -> Text {
  names = ruling.winners.map(at => "“{name(rules[at])}”").sorted()
  cited = "the house {if names.size == 1 { "rule" } else { "rules" }} {names.join(" and ")}"
  match ruling.outcome {
    :assumed => "Assumed by {cited}."
    :disputed => "Not assumed, since {cited} disagree."
    :no_standard_spacing => "Not assumed by {cited}, since that gives no one spacing for this size."
    :no_machine_thread =>
      "Not assumed by {cited}, since this kind of screw has a thread of its own."
    :plated => "Not assumed by {cited}, since the line says that it's plated or coated."
  }
}
