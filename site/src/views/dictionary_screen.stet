// The words that are left over, beside the dictionary that they can be added to.
import fields
import icons { Icon }
import extra/data_table { DataTable, column }
import ../decoder/decode { Piece }
import ../decoder/dictionary { Term }
import ../decoder/trade_terms
import ../state
import ./marked { Marked }
import ./teach_dialog { teach }
import ./term_files { TermFiles }

pub view DictionaryScreen() {
  <div class="halves uneven">
    <section class="leftovers">
      <h2>"Leftover words"</h2>
      <p class="lead">"The commonest come first. Click one to say what it means."</p>
      <Leftovers/>
    </section>
    <section class="terms">
      <h2>"Terms"</h2>
      <p class="lead">"Your own come first, and take the place of the built-in ones."</p>
      <Terms/>
    </section>
  </div>
}

view Leftovers() {
  live rows = state.stock.leftovers()
  live columns = [
    column("word", "Word"),
    column("lines", "Lines"),
    column("example", "As in", cell_class: "wrap"),
  ]
  live table = data_table.table(@rows, row => row.word, @columns)

  <DataTable table={@table} label="Leftover words" empty="No words are left over.">
    view cell(row, field) {
      match field {
        "word" => <Marked pieces={[Piece { text: row.word, role: :leftover }]}/>
        else => "{@table.cell_text(row, field)}"
      }
    }
  </DataTable>
}

data TermRow { phrase: Text, meaning: Text, is_own: Bool }
pub TermRow is fields.Fields

fn term_rows(own: [Term]) -> List<TermRow> {
  replaced = Set.of(own.map(term => dictionary.key_of(term.phrase)))
  var built_in = trade_terms.all.filter(term => not replaced.has(dictionary.key_of(term.phrase)))
  built_in.sort_by(term => (term.phrase[0].is_digit(), term.phrase[..]))
  own.reversed().map(term => term_row(term, true)) + built_in.map(term => term_row(term, false))
}

fn term_row(term: Term, is_own: Bool) -> TermRow {
  TermRow { phrase: term.phrase, meaning: dictionary.in_words(term.facts), is_own }
}

view Terms() {
  live rows = term_rows(state.terms)
  live columns = [
    column("phrase", "Term", cell_class: "wrap"),
    column("meaning", "Stands for", cell_class: "wrap"),
    data_table.actions_column("Actions", width: 96),
  ]
  live table = data_table.table(@rows, row => row.phrase, @columns)

  <div class="row term-tools">
    <data_table.Search table={@table}/>
    <button on.click={teach("")}><Icon name={icons.plus}/>"Add a term"</button>
    <TermFiles/>
  </div>
  <data_table.Table table={@table} label="Terms">
    view cell(row, field) {
      // In a phone's cards, the table would run a cell's bare pieces together.
      match field {
        "phrase" => <div>
          <span class="phrase">{row.phrase}</span>
          if row.is_own { " " <span class="badge primary">"Yours"</span> }
        </div>
        "meaning" => "{row.meaning}"
        else => <div class="row-actions">
          if row.is_own {
            <button
              class="ghost icon small"
              aria-label="Forget {row.phrase}"
              on.click={state.apply(:forget(row.phrase))}
            >
              <Icon name={icons.trash}/>
            </button>
          }
          <button
            class="ghost icon small"
            aria-label="Change {row.phrase}"
            on.click={teach(row.phrase)}
          >
            <Icon name={icons.pencil}/>
          </button>
        </div>
      }
    }
  </data_table.Table>
  <data_table.Footer table={@table}/>
}
