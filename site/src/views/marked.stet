// A description as it was written, with each piece colored by what it was read as.
import ../decoder/decode { Piece }
import ./teach_dialog { teach }

pub view Marked(pieces: [Piece], has_captions: Bool = false) {
  <span class="marked" class.captioned={has_captions}>
    for at, piece in pieces key at {
      match piece.role {
        :filler | :hidden => <span class="filler">{piece.text}</span>
        :gives(attribute) => <span class="piece" data-attribute={attribute} title={attribute.label}>
          {piece.text}
        </span>
        :conflict => <mark class="piece conflict" title="Conflict">{piece.text}</mark>
        :leftover => <button
          type="button"
          class="plain piece leftover"
          title="Leftover"
          aria-label="Teach {piece.text}"
          on.click={teach(piece.text)}
        >
          {piece.text}
        </button>
      }
    }
  </span>
}
