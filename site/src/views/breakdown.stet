// Everything about one description. `children` is the field that it's typed in.
import ../decoder/decode { Reading }
import ../state
import ../stock/workspace { Line }
import ./assumed { Assumed }
import ./blueprint { Blueprint }
import ./line_list { LineList, NoActions }
import ./marked { Marked }
import ./stages { Stages }

// `own` is the description's position in the stock list, if it's in it.
// `match_actions` is drawn under each possible match.
pub view Breakdown(
  reading: Reading,
  own: Size? = none,
  match_actions: view(Line) = NoActions,
  children: view(),
) {
  live matches = state.stock.matches(reading.part, own)

  <div class="halves">
    <div class="stack">
      children()
      <Marked pieces={reading.pieces} has_captions={true}/>
      <Assumed reading={reading}/>
      <Stages reading={reading}/>
    </div>
    <div class="stack">
      <Blueprint part={reading.part}/>
      if not @matches.identical.is_empty() {
        <section>
          <h3>"The same part: {@matches.identical.size.with_noun("stock line")}"</h3>
          <LineList positions={@matches.identical}/>
        </section>
      }
      if not @matches.possible.is_empty() {
        <section>
          <h3>"Possible matches: {@matches.possible.size.with_noun("stock line")}"</h3>
          <LineList
            positions={@matches.possible}
            at_first={3}
            compared_to={copy reading.part}
            actions={match_actions}
          />
        </section>
      } else if not reading.part.is_recognized() {
        <p class="muted">"No attribute was found, so there's nothing to match by."</p>
      } else if @matches.identical.is_empty() {
        <p class="muted">"No other stock line could be this part."</p>
      }
    </div>
  </div>
}
