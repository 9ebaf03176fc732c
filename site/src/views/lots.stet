// The groups of identical parts, and the lines that may have a match.
import extra/data_table/pagination { Pagination }
import ../parts/grouping { Lot }
import ../parts/wording
import ../state
import ./blueprint { Thumbnail }
import ./line_list { LineList }

const cards_per_page = 12

pub view Groups() {
  <p class="lead">
    "In each group, all six attributes are known and equal, and no word is left over. These orders could be combined."
  </p>
  <Cards positions={state.stock.groups} empty="No two lines are known to be the same part yet.">
    view card(lot) { <GroupCard lot={lot}/> }
  </Cards>
}

pub view PossibleMatches() {
  <p class="lead">
    "Nothing rules these matches out, but something is unknown. Ask the supplier and add the answer to the line, or teach a highlighted word."
  </p>
  <Cards positions={state.stock.uncertain} empty="No lines are waiting on a possible match.">
    view card(lot) { <PossibleCard lot={lot}/> }
  </Cards>
}

view GroupCard(lot: Lot) {
  live possible = state.stock.matches(lot.part).possible

  first = state.stock.entries[lot.lines[0]]
  total = state.stock.total(lot)

  <header>
    <Thumbnail part={lot.part}/>
    <div>
      <span class="verdict" data-status="identical">
        "Group {first.group else 0} · {lot.lines.size.with_noun("line")}"
      </span>
      <h2>{wording.describe(lot.part)}</h2>
    </div>
    if total.uncounted < lot.lines.size {
      <p class="total">
        <b>{total.pieces.with_commas()}</b>
        if total.uncounted == 0 {
          " pcs combined"
        } else {
          " pcs, and {total.uncounted.with_noun("line")} with no quantity"
        }
      </p>
    }
  </header>
  if state.stock.total_on_rules(lot) is some(share) {
    <p class="on-rules">
      "Resting on house rules: {share.pieces.with_commas()} pcs"
      if share.uncounted > 0 { ", and {share.uncounted.with_noun("line")} with no quantity" }
    </p>
  }
  <LineList positions={lot.lines}/>
  if not @possible.is_empty() {
    <details>
      <summary>
        "{@possible.size.with_noun("possible match", "possible matches")}, not counted"
      </summary>
      <LineList positions={@possible} compared_to={copy lot.part}/>
    </details>
  }
}

view PossibleCard(lot: Lot) {
  live others = state.stock.matches(lot.part).possible
    .filter(at => state.stock.entries[at].reading.part != lot.part)

  <header>
    <div>
      <span class="verdict" data-status="possible">
        if lot.part.is_certain() {
          if state.stock.total_on_rules(lot) is none {
            "Fully read"
          } else {
            "Complete by house rules"
          }
        } else {
          "Unknown: {wording.open_questions(lot.part, lot.part)}"
        }
      </span>
      <h2>{wording.describe(lot.part)}</h2>
    </div>
  </header>
  <LineList positions={lot.lines} at_first={2}/>
  <div class="candidates">
    if @others.is_empty() {
      <h3>"These could be the same as each other"</h3>
    } else {
      <h3>"Could be the same as"</h3>
      <LineList positions={@others} at_first={3} compared_to={copy lot.part}/>
    }
  </div>
}

// Draws a card for each lot that a search finds, a page at a time.
view Cards(positions: [Size], empty: Str, card: view(Lot)) {
  var search = ""
  var wanted_page = 1
  live found = state.stock.search(positions, @search)
  live page_count = max(1, @found.size.ceil_div(cards_per_page))
  live page = min(@wanted_page, @page_count)
  live shown = @found[
    (@page - 1) * cards_per_page..min(@found.size, @page * cards_per_page)
  ].filter_map(at => state.stock.lots.get(at))

  if positions.is_empty() {
    <p class="empty">{empty}</p>
    return
  }

  <div class="row controls">
    <input
      type="search"
      aria-label="Search"
      placeholder="Search"
      value={edit @search}
      on.input={@wanted_page = 1}
    />
    if @page_count > 1 {
      <Pagination page={@page} page_count={@page_count} on.change={@wanted_page = value}/>
    }
  </div>
  if @found.is_empty() { <p class="empty">"Nothing here matches that search."</p> }
  <div class="cards">
    for lot in @shown key lot.lines[0] { <article class="card">card(lot)</article> }
  </div>
}
