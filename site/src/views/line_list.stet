// A short list of stock lines, which grows on request.
import ../parts/part { Part }
import ../parts/wording
import ../state
import ../stock/workspace { Line }
import ./assumed { Assumed }
import ./line_dialog { open_line }
import ./marked { Marked }

const lines_per_request = 50

// With `compared_to`, each line says what's left to confirm between it and that part.
// `actions` is drawn under each line.
pub view LineList(
  positions: [Size],
  at_first: Size = 4,
  compared_to: Part? = none,
  actions: view(Line) = NoActions,
) {
  var limit: Int = at_first

  <ul>
    for at in positions[..min(@limit, positions.size)] {
      entry = state.stock.entries.get(at) else continue
      <li>
        <div>
          <Marked pieces={entry.reading.pieces}/>
          <Assumed reading={entry.reading}/>
          <small>
            <button type="button" class="link" on.click={open_line(at)}>
              "Line {entry.number}"
            </button>
            {entry.line.source()}
            if compared_to is some(part) {
              " · "
              <b class="questions">"Confirm {wording.open_questions(part, entry.reading.part)}"</b>
            }
          </small>
          actions(entry.line)
        </div>
        if entry.line.quantity is some(quantity) {
          <span class="quantity">"{quantity.with_commas()} pcs"</span>
        }
      </li>
    }
  </ul>
  if positions.size > @limit {
    <button type="button" class="link more" on.click={@limit += lines_per_request}>
      "Show more ({(positions.size - @limit).with_commas()})"
    </button>
  }
}

pub view NoActions(_line: Line) {}
