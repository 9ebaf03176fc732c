// What the claims in ../assuming.stet mean, and the lemmas behind them. They follow "House rules"
// in README.md, and are kept apart from the code so that one slip can't change both.
part of assuming

spec fn stays<T: Equal>(said: T?, now: T?) -> Bool { said == none or now == said }

spec fn keeps(said: Part, now: Part) -> Bool {
  now.system() == said.system()
    and now.diameter() == said.diameter()
    and now.length == said.length
    and now.feature == said.feature
    and now.doubts == said.doubts
    and stays(said.spacing(), now.spacing())
    and stays(said.head, now.head)
    and stays(said.material, now.material)
    and stays(said.finish, now.finish)
    and stays(said.grade, now.grade)
    and stays(said.drive, now.drive)
}

// `said` is what the line itself says, and `material` is its material, stated or assumed.
spec data Question { said: Part, supplier: Text, attribute: Attribute, material: Text? }

spec fn applies(rule: Rule, said: Part, supplier: Str) -> Bool {
  (rule.supplier == "" or rule.supplier == supplier)
    and stays(rule.system, said.system())
    and stays<Text>(rule.head, said.head)
    and stays<Text>(rule.material, said.material)
    and stays<Text>(rule.finish, said.finish)
}

spec fn answer(rule: Rule, asked: Question) -> Fact? {
  if not applies(rule, asked.said, asked.supplier) { return none }
  match rule.assumes {
    :coarse if asked.attribute == :spacing => :series(:coarse)
    :fine if asked.attribute == :spacing => :series(:fine)
    :head(name) if asked.attribute == :head => :head(name)
    :drive(name) if asked.attribute == :drive => :drive(name)
    :finish(name) if asked.attribute == :finish => :finish(name)
    :material(name, _) if asked.attribute == :material => :material(name)
    :material(name, some(grade)) if asked.attribute == :grade and asked.material == name =>
      :grade(grade)
    else => none
  }
}

spec fn wins(rule: Rule, rules: [Rule], asked: Question) -> Bool {
  answer(rule, asked) != none
    and (rule.supplier != ""
      or every other in rules { other.supplier == "" or answer(other, asked) == none })
}

spec fn agreed(rules: [Rule], asked: Question) -> Fact? {
  winner = try rules.first_where(rule => wins(rule, rules, asked))
  is_unanimous = every rule in rules {
    not wins(rule, rules, asked) or answer(rule, asked) == answer(winner, asked)
  }

  if is_unanimous { answer(winner, asked) } else { none }
}

spec fn name_in(fact: Fact?) -> Text? {
  match try fact {
    :head(name) | :material(name) | :finish(name) | :grade(name) | :drive(name) => name
    else => none
  }
}

spec fn due_thread(said: Part, fact: Fact?) -> Thread? {
  thread = try said.thread
  (none, some(diameter), some(:series(series))) =
    (thread.spacing, thread.diameter, fact) else return thread
  if has_no_machine_thread(said) { return thread }
  row = threads.standard(thread.system, diameter)
  Thread { ..thread, spacing: if series == :fine { row.fine } else { row.coarse } }
}

spec fn with_assumed(part: Part, attribute: Attribute, fact: Fact?, says_plated: Bool) -> Part {
  if part.has(attribute) { return part }
  name = name_in(fact)
  match attribute {
    :spacing => Part { ..part, thread: due_thread(part, fact) }
    :head => Part { ..part, head: name }
    :material => Part { ..part, material: name }
    :finish if name != "plain" or not says_plated => Part { ..part, finish: name }
    :grade => Part { ..part, grade: name }
    :drive => Part { ..part, drive: name }
    else => part
  }
}

spec fn due_part(rules: [Rule], reading: Reading, supplier: Text) -> Part {
  said = reading.part
  if said.doubts.size > 0 or not says_something(said) { return said }

  asked = Question { said, supplier, attribute: :material, material: said.material }
  material = if said.material != none { said.material } else { name_in(agreed(rules, asked)) }
  head = name_in(agreed(rules, Question { ..asked, attribute: :head }))
  finish = name_in(agreed(rules, Question { ..asked, attribute: :finish, material }))
  grade = name_in(agreed(rules, Question { ..asked, attribute: :grade, material }))
  drive = name_in(agreed(rules, Question { ..asked, attribute: :drive, material }))
  Part {
    ..said,
    thread: due_thread(said, agreed(rules, Question { ..asked, attribute: :spacing })),
    head: if said.head != none { said.head } else { head },
    material,
    finish: if said.finish != none or (finish == "plain" and reading.says_plated) {
      said.finish
    } else {
      finish
    },
    grade: if said.grade != none { said.grade } else { grade },
    drive: if said.drive != none { said.drive } else { drive },
  }
}

// The order of the rules never matters, and nor does a repeat.
pub proof fn order_never_matters(
  some_rules: [Rule],
  others: [Rule],
  said: Reading,
  supplier: Text,
) {
  require some_rules.all(rule => others.has(rule)) and others.all(rule => some_rules.has(rule))
  claim due_part(some_rules, said, supplier) == due_part(others, said, supplier)

  prove every asked: Question { agreed(some_rules, asked) == agreed(others, asked) }
}
