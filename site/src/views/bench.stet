// A place to try one description, which doesn't go in the stock list.
import ../state
import ./breakdown { Breakdown }

table Example | label: Str        | description: Str {
  shorthand   | "Shorthand"       | "HHCS 1/4-20 x 1 SS PLN"
  gauge       | "Gauge"           | "FH SLTD MS 1-64 x .25 BRS PLN"
  inches      | "Whole inches"    | "HHCS 1-8 x 4 GR8 PLN"
  metric      | "Metric"          | "DIN 912 M8x1,25x30 12.9 BLK OX"
  incomplete  | "Missing details" | "CARR BOLT 1/2 x 6 A307 GALV"
}

var description: Text = Example.shorthand.description

pub view Bench() {
  live reading = state.rulebook.read(@description, "", state.book)

  <Breakdown reading={@reading}>
    <label>
      "Try a description"
      <input class="description" autocomplete="off" spellcheck="false" value={edit @description}/>
    </label>
    <div class="row examples" role="group" aria-label="Examples">
      for example in Example.all {
        <button
          class="small"
          aria-pressed={@description == example.description}
          on.click={@description = example.description}
        >
          {example.label}
        </button>
      }
    </div>
  </Breakdown>
}
