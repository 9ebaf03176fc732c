// The buyer's house rules, and how many lines each one fills.
import fields
import icons { Icon }
import extra/data_table { column }
import ../rules/describing
import ../rules/rule { Rule }
import ../state
import ../stock/analysis { Analysis }
import ./rule_dialog { RuleDialog }
import ./term_files { TermFiles }

table Offer | label: Str                 | rule: Rule {
  plain     | "Stainless steel is plain" | Rule { material: "stainless steel", assumes: :finish("plain") }
  coarse    | "Metric is coarse"         | Rule { system: :metric, assumes: :coarse }
  steel     | "Zinc is steel"            | Rule { finish: "zinc", assumes: :material("steel", none) }
}

type Form = closed | adding | changing(Rule)

pub view RulesScreen() {
  var form = Form.closed

  <section class="rules" tabindex="-1">
    <p class="lead">
      "Say what to assume where a supplier leaves something out. A rule never changes what a line says, and a line with anything highlighted gets nothing. A supplier's own rules beat those for all."
    </p>
    <div class="row term-tools">
      <button on.click={@form = :adding}><Icon name={icons.plus}/>"Add a rule"</button>
      <TermFiles/>
      <small class="muted">"The file of terms carries your rules too."</small>
    </div>
    <Offers/>
    <Rules on.change={@form = :changing(value)}/>
  </section>
  match @form {
    :closed => {}
    :adding => <RuleDialog seen={none} on.close={@form = :closed}/>
    :changing(seen) => <RuleDialog seen={copy seen} on.close={@form = :closed}/>
  }
}

view Offers() {
  live offers = Offer.all.filter(offer => not state.rules.any(it => it.key() == offer.rule.key()))

  if @offers.is_empty() { return }
  <div class="row offers" role="group" aria-label="Common rules">
    <span>"Common rules, for all suppliers:"</span>
    for offer in @offers {
      <button class="small" on.click={state.apply(:add_rule(offer.rule))}>
        <Icon name={icons.plus}/>{offer.label}
      </button>
    }
  </div>
}

// `at` is the rule's position in the saved list.
data RuleRow { at: Int, supplier: Text, conditions: Text, assumption: Text, lines: Int }
pub RuleRow is fields.Fields

// The newest come first, so that one that's just been added is in view.
fn rule_rows(rules: [Rule], stock: Analysis) -> List<RuleRow> {
  List
    .filled_by(rules.size, at => RuleRow {
      at,
      supplier: describing.suppliers(rules[at]),
      conditions: describing.conditions(rules[at]) else "any line",
      assumption: describing.assumption(rules[at].assumes),
      lines: stock.lines_filled_by(at),
    })
    .reversed()
}

view Rules(on.change: Rule) {
  live rows = rule_rows(state.rules, state.stock)
  live columns = [
    column("supplier", "Supplier", cell_class: "wrap"),
    column("conditions", "If", cell_class: "wrap"),
    column("assumption", "Assume", cell_class: "wrap"),
    column("lines", "Lines filled"),
    data_table.actions_column("Actions", width: 96),
  ]
  live table = data_table.table(@rows, row => "{row.at}", @columns)

  <data_table.Table
    table={@table}
    label="House rules"
    empty="There are no rules, so nothing is assumed."
  >
    view cell(row, field) {
      shown = state.rules.get(row.at) else return
      match field {
        "supplier" | "conditions" | "assumption" => "{@table.cell_text(row, field)}"
        "lines" => "{row.lines.with_commas()}"
        // In a phone's cards, the table would draw two bare buttons on top of each other.
        else => <div class="row-actions">
          <button
            class="ghost icon small"
            aria-label="Remove {describing.name(shown)}"
            on.click={state.apply(:remove_rule(shown))}
          >
            <Icon name={icons.trash}/>
          </button>
          <button
            class="ghost icon small"
            aria-label="Change {describing.name(shown)}"
            on.click={on.change(shown)}
          >
            <Icon name={icons.pencil}/>
          </button>
        </div>
      }
    }
  </data_table.Table>
  <data_table.Footer table={@table}/>
}
