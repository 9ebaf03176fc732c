// A house rule as it stands in the form, where a blank is a choice that hasn't been made.
import unicode
import ../decoder/dictionary { Dictionary }
import ../parts/part { Attribute, System }
import ./rule { Assumption, Name, Rule }

// `takes` is the attribute that a value has to be picked for.
pub table Kind | label: Str       | takes: Attribute? {
  coarse       | "Coarse spacing" | none
  fine         | "Fine spacing"   | none
  head         | "A head"         | :head
  drive        | "A drive"        | :drive
  finish       | "A finish"       | :finish
  material     | "A material"     | :material
}

pub data RuleDraft {
  supplier: Text = "",
  system: Text = "",
  head: Text = "",
  material: Text = "",
  finish: Text = "",
  kind: Kind = :finish,
  value: Text = "",
  grade: Text = "",
}

pub fn draft_of(rule: Rule) -> RuleDraft {
  conditions = RuleDraft {
    supplier: rule.supplier,
    system: rule.system?.name else "",
    head: rule.head else "",
    material: rule.material else "",
    finish: rule.finish else "",
  }

  match rule.assumes {
    :coarse => RuleDraft { ..conditions, kind: :coarse }
    :fine => RuleDraft { ..conditions, kind: :fine }
    :head(value) => RuleDraft { ..conditions, kind: :head, value }
    :drive(value) => RuleDraft { ..conditions, kind: :drive, value }
    :finish(value) => RuleDraft { ..conditions, kind: :finish, value }
    :material(value, grade) => RuleDraft {
      ..conditions,
      kind: :material,
      value,
      grade: grade else "",
    }
  }
}

// This is none until there's something to assume.
pub fn RuleDraft.rule(self) -> Rule? {
  assumes: Assumption = match @kind {
    :coarse => :coarse
    :fine => :fine
    :head => :head(try Name.of(@value))
    :drive => :drive(try Name.of(@value))
    :finish => :finish(try Name.of(@value))
    :material => :material(try Name.of(@value), Name.of(@grade))
  }

  Rule {
    supplier: unicode.trim(@supplier),
    system: System.from_name(@system),
    head: Name.of(@head),
    material: Name.of(@material),
    finish: Name.of(@finish),
    assumes,
  }
}

// The dictionary's values for an attribute. The chosen one stays, even if its term was forgotten.
pub fn values_for(attribute: Attribute, book: Dictionary, chosen: Str) -> List<Text> {
  var values: List<Text> =
    book.all_facts().filter(fact => fact.attribute() == attribute).map(fact => Text(fact.value()))
  if chosen != "" and not values.has(chosen) { values.push(chosen) }
  values.sorted_by(value => unicode.lower(value))
}
