// Finds the piece to link, from what's typed.
import text_search
import ./rules/link { Bond, Link }
import ./rules/piece { Piece }
import ./words

// The pieces that have every word that's typed, and no link to this one yet. The one whose number
// was typed comes first, and for a fit, the other parts of the same bone come next.
pub fn candidates(
  piece: Piece,
  bond: Bond,
  query: Str,
  pieces: [Piece],
  links: [Link],
) -> List<Piece> {
  // A piece's number never offers another piece.
  claim every named in pieces {
    if query == "{named.number}" {
      every it in result { it.number == named.number }
    }
  }

  plain = query.lower_ascii().replace("no.", " ")
  typed = plain.words().list()
  own = links.filter(link => link.has(piece.number))
  pieces
    .filter(other => other != piece and not own.any(link => link.has(other.number)))
    .filter(other => typed.all(word => answers_to(other, word)))
    .sorted_by(other => {
      could_fit = other.bone == piece.bone and not other.portion.overlaps(piece.portion)
      (not typed.has("{other.number}"), bond == :fit and not could_fit)
    })
}

// A number has to be typed in full, or Enter could link No. 10 when No. 1 was meant.
fn answers_to(piece: Piece, word: Str) -> Bool {
  word == "{piece.number}" or text_search.contains("{words.piece_name(piece)} {piece.note}", word)
}
