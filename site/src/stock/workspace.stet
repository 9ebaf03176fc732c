// Everything that the buyer has entered. The rest of the page is worked out from this.
import json { Json }
import ../decoder/dictionary { Dictionary, Term }
import ../decoder/trade_terms
import ../rules/rule { Rule }

// The limit keeps a group's total from overflowing.
pub type Quantity = Int where 0 <= it <= 1_000_000_000_000

pub data Line {
  description: Text,
  supplier: Text = "",
  code: Text = "",
  quantity: Quantity? = none,
}

// The supplier and the code, as they follow a line's number.
pub fn Line.source(self) -> Text {
  [@supplier, @code].filter(it => not it.is_empty()).map(it => " · {it}").join("")
}

// While `is_sample` is true, the lines are the page's own, and give way to the buyer's.
pub data Workspace {
  lines: List<Line> = [],
  terms: List<Term> = [],
  rules: List<Rule> = [],
  is_sample: Bool = false,
}

pub Workspace is Json

pub fn dictionary_with(terms: [Term]) -> Dictionary { Dictionary(trade_terms.all + terms) }

// A change to a line or a rule names the one that the buyer saw, since another tab may have moved
// it.
pub type Change =
  | add_lines(List<Line>)
  | clear_lines
  | reword_line(at: Size, seen: Line, description: Text)
  | remove_line(at: Size, seen: Line)
  | teach(List<Term>)
  | forget(phrase: Text)
  | add_rule(Rule)
  | change_rule(seen: Rule, changed: Rule)
  | remove_rule(Rule)
  | load(terms: List<Term>, rules: List<Rule>)

// Returns false if the line or the rule to change is no longer there.
pub fn Workspace.apply(edit self, change: Change) -> Bool {
  claim result or identical(self, old self)

  // Pasting never costs the buyer a line of their own.
  claim if change is :add_lines(lines) and not old @is_sample { @lines == old @lines + lines }
  claim if change is :add_lines(lines) and old @is_sample { @lines == lines }
  claim if change is :add_lines(_) or not old @is_sample { not @is_sample }

  // An edit goes through just when the line is as the buyer saw it, and touches nothing else.
  claim if change is :reword_line(at, seen, _) | :remove_line(at, seen) {
    result == (old @lines.get(at) == seen)
  } else if change is :change_rule(seen, _) {
    result == (old @rules).has(seen)
  } else {
    result
  }

  claim if result and change is :reword_line(at, seen, description) {
    @lines == (old @lines).with_item_at(at, Line { ..seen, description })
  }

  claim if result and change is :remove_line(at, _) { @lines == (old @lines).without(at) }

  // A change to the lines, the dictionary or the rules keeps the other two.
  spec is_to_terms = change is :teach(_) | :forget(_) | :load(_, _)
  spec is_to_rules = change is :add_rule(_) | :change_rule(_, _) | :remove_rule(_) | :load(_, _)
  claim if is_to_terms or is_to_rules { @lines == old @lines }
  claim is_to_terms or @terms == old @terms
  claim is_to_rules or @rules == old @rules

  // Teaching loses none of the buyer's terms, except to another for the same phrase.
  claim if change is :teach(terms) | :load(terms, _) { covers(@terms, old @terms + terms) }

  // The same rule is never listed twice, and none is lost except the one that's changed or removed.
  claim if rule.are_distinct(old @rules) { rule.are_distinct(@rules) }
  claim if change is :add_rule(added) { rule.has_all(@rules, old @rules + [added]) }
  claim if change is :load(_, loaded) { rule.has_all(@rules, old @rules + loaded) }
  claim if result and change is :change_rule(seen, changed) {
    rule.has_all(@rules, (old @rules).filter(it => it != seen) + [changed])
  }

  claim if change is :remove_rule(removed) {
    @rules == (old @rules).filter(it => it.key() != removed.key())
  }

  match change {
    :add_lines(lines) => {
      if @is_sample { @lines.clear() }
      @lines.extend(lines)
      @is_sample = false
    }
    :clear_lines => {
      @lines.clear()
      @is_sample = false
    }
    :reword_line(at, seen, _) | :remove_line(at, seen) if @lines.get(at) != seen => return false
    :reword_line(at, _, description) => @lines[at].description = description
    :remove_line(at, _) => _ = @lines.remove(at)
    :teach(terms) => @terms = latest_of(@terms + terms)
    :forget(phrase) => @forget(phrase)
    :add_rule(added) => @rules = rule.without_repeats(@rules + [added])
    :change_rule(seen, changed) => {
      at = @rules.find(seen) else return false
      @rules[at] = changed
      @rules = rule.without_repeats(@rules)
    }
    :remove_rule(removed) => @rules.retain(it => it.key() != removed.key())
    :load(terms, rules) => {
      @terms = latest_of(@terms + terms)
      @rules = rule.without_repeats(@rules + rules)
    }
  }

  true
}

fn Workspace.forget(edit self, phrase: Str) {
  key = dictionary.key_of(phrase)
  @terms.retain(term => dictionary.key_of(term.phrase) != key)
}

// Keeps the last term for each phrase, in order.
fn latest_of(terms: [Term]) -> List<Term> {
  claim covers(result, terms)

  var last = Map<Text, Size>()
  keys = terms.map(term => dictionary.key_of(term.phrase))
  for at, key in keys {
    invariant every done in 0..at { last.has(keys[done]) }
    invariant every known, place in last { place < at and keys[place] == known }

    last[key] = at
  }

  places = last.values().sorted()
  kept = places.map(at => terms[at])
  prove every key in keys {
    any place in places { keys[place] == key }
  }

  kept
}

spec fn covers(kept: [Term], given: [Term]) -> Bool {
  every term in given {
    any other in kept {
      dictionary.key_of(other.phrase) == dictionary.key_of(term.phrase)
    }
  }
}
