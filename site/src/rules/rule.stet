// A house rule is the buyer's own word on something that suppliers leave out.
import json { Json }
import unicode
import ../decoder/dictionary { Fact }
import ../parts/part { Attribute, Part, System }

// A head, a material or the like. A gap can't be assumed, since it would let its line join a group.
pub type Name = Text where not dictionary.looks_like_a_gap(it)

pub type Assumption =
  | coarse
  | fine
  | head(Name)
  | drive(Name)
  | finish(Name)
  | material(name: Name, grade: Name?)

// A rule with a blank supplier is for all. The next four fields are its conditions.
pub data Rule {
  supplier: Text = "",
  system: System? = none,
  head: Name? = none,
  material: Name? = none,
  finish: Name? = none,
  assumes: Assumption,
}

pub Rule is Json

// Two rules are the same if their keys are equal, however the supplier's name was capitalized.
pub fn Rule.key(self) -> Rule { Rule { ..self, supplier: unicode.name_key(@supplier) } }

// Keeps the first of each rule, in order.
pub fn without_repeats(rules: [Rule]) -> List<Rule> {
  claim are_distinct(result) and has_all(result, rules)
  claim every rule in result { rules.has(rule) }

  var kept = List<Rule>(), keys = Set<Rule>()
  for rule in rules {
    if keys.add(rule.key()) { kept.push(rule) }
  }

  kept
}

pub spec fn are_distinct(rules: [Rule]) -> Bool { rules.all_distinct(rule => rule.key()) }

pub spec fn has_all(kept: [Rule], given: [Rule]) -> Bool {
  every rule in given {
    any other in kept { other.key() == rule.key() }
  }
}

pub fn Rule.conditions_hold(self, said: Part) -> Bool {
  (@system is none or @system == said.system())
    and (@head is none or @head == said.head)
    and (@material is none or @material == said.material)
    and (@finish is none or @finish == said.finish)
}

// What it has to say about one attribute of a part that's made of `material`.
pub fn Assumption.fact_for(self, attribute: Attribute, material: Text?) -> Fact? {
  match (attribute, self) {
    (:spacing, :coarse) => :series(:coarse)
    (:spacing, :fine) => :series(:fine)
    (:head, :head(name)) => :head(name)
    (:drive, :drive(name)) => :drive(name)
    (:finish, :finish(name)) => :finish(name)
    (:material, :material(name, _)) => :material(name)
    (:grade, :material(name, some(grade))) if material == name => :grade(grade)
    else => none
  }
}
