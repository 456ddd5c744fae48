// A piece's number and name, in the color of the animal that it's drawn in.
import ../bench
import ../rules/piece { Piece }
import ../words

pub view Chips(pieces: [Piece], ...ul) {
  <ul class="pieces" ...>
    for piece in pieces { <li><Chip piece={piece}/></li> }
  </ul>
}

pub view Chip(piece: Piece) {
  <span class="plain piece {bench.color_of(piece.number)}">
    <b>"{piece.number}"</b>" {words.piece_name(piece)}"
  </span>
}
