// A piece's number and name, in the color of the animal that it's drawn in. It opens the piece's
// sheet.
import ../attention
import ../rules/piece { Piece }
import ../wording/words
import ./colors

pub view Chips(pieces: [Piece], ...ul) {
  <ul class="pieces" ...>
    for piece in pieces { <li><Chip piece={piece}/></li> }
  </ul>
}

pub view Chip(piece: Piece) {
  <button
    type="button"
    class="plain piece {colors.of_piece(piece.number)}"
    class.pointed={attention.pointed == piece.number}
    on.click={attention.open(piece.number)}
    on.pointerenter={attention.point_at(piece.number)}
    on.pointerleave={attention.point_at(none)}
    on.focus={attention.point_at(piece.number)}
    on.blur={attention.point_at(none)}
  >
    <b>"{piece.number}"</b>" {words.piece_name(piece)}"
  </button>
}
