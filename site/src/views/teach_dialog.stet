// Adds a term to the dictionary, or changes one.
import json
import widgets/combobox { MultiSelect, Option }
import widgets/dialog
import widgets/toasts
import ../decoder/dictionary { Fact, Term }
import ../decoder/suggesting
import ../state

var teaching: Text? = none

pub fn teach(phrase: Str) { @teaching = phrase }

pub view TeachDialog() {
  if @teaching is some(phrase) { <TermForm first_phrase={phrase}/> }
}

fn save(term: Term) {
  grouped_before = state.stock.count(:identical)
  state.apply(:teach([term]))
  gained = state.stock.count(:identical) - grouped_before
  effect = if gained > 0 {
    " {gained.with_noun("line")} joined a group."
  } else if gained < 0 {
    " {gained.abs().with_noun("line")} left a group."
  } else {
    ""
  }

  toasts.show("Saved “{term.phrase}”.{effect}", kind: :success)
  @teaching = none
}

fn option_for(fact: Fact, is_new: Bool = false) -> Option {
  Option {
    value: json.encode(fact),
    label: if is_new { "{fact.label()} (new)" } else { fact.label() },
  }
}

view TermForm(first_phrase: Str) {
  var phrase: Text = first_phrase
  var facts: List<Fact> = state.book.meaning(first_phrase) else []
  var search = ""
  live has_phrase = not dictionary.key_of(@phrase).is_empty()
  live options = suggesting.known(@search, state.book).map(fact => option_for(fact))
    + suggesting.novel(@search, state.book).map(fact => option_for(fact, is_new: true))

  <dialog.AlertDialog aria-label="Teach the dictionary" on.close={@teaching = none}>
    <form on.submit={save(Term { phrase: @phrase.trim(), facts: @facts })}>
      <h2>"Teach the dictionary"</h2>
      <label>
        "Word or phrase"
        <input
          class="description"
          autocomplete="off"
          spellcheck="false"
          autofocus={first_phrase.is_empty()}
          value={edit @phrase}
        />
      </label>
      <div class="stack field">
        <label for="meaning">"Stands for"</label>
        <MultiSelect
          id="meaning"
          placeholder="A head, material, finish…"
          autofocus={not first_phrase.is_empty()}
          chosen={@facts.map(fact => option_for(fact))}
          options={@options}
          on.search={@search = value}
          on.change={@facts = value.filter_map(option => json.try_decode<Fact>(option.value))}
        />
        <small class="muted">
          "Pick one meaning or several. Ignore a word only if it makes no difference to the part."
        </small>
      </div>
      if state.book.meaning(@phrase) is some(current) {
        <p class="alert">"This replaces its present meaning. {dictionary.in_words(current)}."</p>
      }
      <footer>
        <button
          type="button"
          disabled={not @has_phrase}
          on.click={save(Term { phrase: @phrase.trim(), facts: [] })}
        >
          "Ignore this word"
        </button>
        <button type="button" class="end" on.click={@teaching = none}>"Cancel"</button>
        <button
          class="primary"
          disabled={not @has_phrase or @facts.is_empty() or not @search.is_blank()}
        >
          "Save term"
        </button>
      </footer>
    </form>
  </dialog.AlertDialog>
}
