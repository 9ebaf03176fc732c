// Adds a house rule, or changes one.
import unicode
import widgets/combobox { Combobox }
import widgets/dialog
import ../parts/part { Attribute, System }
import ../rules/describing
import ../rules/drafting { Kind, RuleDraft }
import ../rules/rule { Rule }
import ../state

const most_suggestions = 50

// `seen` is the rule to change, as it was when it was opened.
pub view RuleDialog(seen: Rule?, on.close) {
  var draft = seen.map(drafting.draft_of) else RuleDraft {}
  var is_refused = false
  live drafted = @draft.rule()
  live is_repeat = state.rules.any(it => it.key() == @drafted?.key() and it != seen)

  fn save() {
    rule = @drafted else return
    if state.apply(
      if seen is some(earlier) { :change_rule(earlier, rule) } else { :add_rule(rule) }
    ) {
      on.close()
    } else {
      @is_refused = true
    }
  }

  title = if seen is none { "Add a house rule" } else { "Change a house rule" }

  <dialog.AlertDialog aria-label={title} on.close={on.close()}>
    <form on.submit={save()}>
      <h2>{title}</h2>
      <SupplierField name={edit @draft.supplier}/>
      <fieldset>
        <legend>"If the line itself says"</legend>
        <div class="pairs">
          <label>
            "Thread system"
            <select value={edit @draft.system}>
              <option value="">"Any"</option>
              for system in System.all { <option value={system.name}>{system.name}</option> }
            </select>
          </label>
          <ValueField label="Head" attribute={:head} blank="Any" chosen={edit @draft.head}/>
          <ValueField
            label="Material"
            attribute={:material}
            blank="Any"
            chosen={edit @draft.material}
          />
          <ValueField label="Finish" attribute={:finish} blank="Any" chosen={edit @draft.finish}/>
        </div>
      </fieldset>
      <fieldset>
        <legend>"Then, where it's left out"</legend>
        <div class="pairs">
          <label>
            "Assume"
            <select
              value={@draft.kind}
              on.change={@draft = RuleDraft { ..@draft, kind: value, value: "", grade: "" }}
            >
              for kind in Kind.all { <option value={kind.name}>{kind.label}</option> }
            </select>
          </label>
          if @draft.kind.takes is some(attribute) {
            <ValueField
              key={attribute}
              label="Which {attribute.name}"
              attribute={attribute}
              blank="Choose…"
              chosen={edit @draft.value}
            />
          }
          if @draft.kind == :material {
            <ValueField label="Grade" attribute={:grade} blank="None" chosen={edit @draft.grade}/>
          }
        </div>
      </fieldset>
      if @is_refused {
        <p class="alert warning" role="alert">
          "Another tab has changed or removed this rule, so it wasn't saved. Close this, and look at the list again."
        </p>
      } else if @is_repeat {
        <p class="alert warning" role="alert">"You already have this rule."</p>
      } else if @drafted is some(rule) {
        <p class="alert">"{describing.name(rule)}."</p>
      }
      <footer>
        <button type="button" class="end" on.click={on.close()}>"Cancel"</button>
        <button class="primary" disabled={@drafted is none or @is_repeat}>"Save rule"</button>
      </footer>
    </form>
  </dialog.AlertDialog>
}

// Suggests the list's suppliers, but takes any name, since a rule may come before its lines.
view SupplierField(edit name: Text) {
  live suppliers = state.stock.suppliers()
  live suggestions = @suppliers.filter(it => unicode.name_key(it).contains(unicode.name_key(@name)))

  <div class="stack field">
    <label for="supplier">"Supplier"</label>
    <Combobox
      id="supplier"
      placeholder="All suppliers"
      autofocus
      text={@name}
      options={@suggestions[..min(most_suggestions, @suggestions.size)]}
      no_options=""
      on.input={@name = value}
      on.pick={@name = value}
    >
      view row(supplier) { {supplier} }
    </Combobox>
    <small class="muted">"Leave it blank for all suppliers. Capitals don't matter."</small>
  </div>
}

view ValueField(label: Str, attribute: Attribute, blank: Str, edit chosen: Text) {
  live values = drafting.values_for(attribute, state.book, @chosen)

  <label>
    {label}
    <select value={edit @chosen}>
      <option value="">{blank}</option>
      for name in @values { <option value={name}>{name}</option> }
    </select>
  </label>
}
