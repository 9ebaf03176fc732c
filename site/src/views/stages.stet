// What each stage made of one description, and why.
import ../decoder/decode { Reading }
import ../parts/part { Attribute }
import ../parts/wording
import ../rules/describing
import ../state

pub view Stages(reading: Reading) {
  <ol class="stages" aria-label="Stages">
    for attribute in Attribute.all {
      notes = reading.notes.filter(note => note.attribute == attribute).map(note => note.text)
        + reading.rulings
          .filter(ruling => ruling.attribute == attribute)
          .map(ruling => describing.explain(ruling, state.rules))
      value = wording.value(reading.part, attribute)
      if not attribute.is_required and value is none and notes.is_empty() { continue }
      <li data-attribute={attribute} class.unknown={value is none}>
        <span>{attribute.label}</span>
        <strong>{value else "unknown"}</strong>
        <small>
          if value is not none or not notes.is_empty() {
            {notes.join(" ")}
          } else if attribute is :diameter | :length {
            "Not found, and never assumed."
          } else if not reading.part.doubts.is_empty() {
            "Not found, and never assumed while anything is highlighted."
          } else {
            "Not found, and no house rule fills it."
          }
        </small>
      </li>
    }
    leftovers = reading.pieces.filter(piece => piece.role == :leftover).map(piece => piece.text)
    <li class="last" class.has-leftovers={not leftovers.is_empty()}>
      <span>"Leftover words"</span>
      if leftovers.is_empty() {
        <strong>"none"</strong>
      } else {
        <strong>{leftovers.join(", ")}</strong>
        <small>"These could matter. Click a yellow word to say what it means."</small>
      }
    </li>
  </ol>
}
