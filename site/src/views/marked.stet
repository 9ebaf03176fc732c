// A description as it was written, with each piece colored by what it was read as.
import ../decoder/decode { Piece }

pub view Marked(pieces: [Piece], has_captions: Bool = false) {
  <span class="marked" class.captioned={has_captions}>
    for at, piece in pieces key at {
      match piece.role {
        :filler => <span class="filler">{piece.text}</span>
        :gives(attribute) => <span class="piece" data-attribute={attribute} title={attribute.label}>
          {piece.text}
        </span>
        :conflict => <mark class="piece conflict" title="Conflict">{piece.text}</mark>
        :leftover => <mark class="piece leftover" title="Leftover">{piece.text}</mark>
      }
    }
  </span>
}
