// A piece as its links place it among the others.
import ./link { Link, fits, leaders }
import ./piece { Piece }

pub data Member {
  // As it was entered, which is how it's always named.
  piece: Piece,
  // As it's compared with others.
  counted: Piece,
  // The position of the first piece in its set.
  set: Size,
  // The same for the pieces that it's connected to by fits, which are all one bone.
  element: Size,
}
  where counted.number == piece.number
    and counted.bone == piece.bone
    and counted.portion == piece.portion

// Each piece in its set, and counted just as it was entered.
pub fn as_entered(pieces: [Piece], links: [Link]) -> List<Member> {
  sets = leaders(pieces, links)
  elements = leaders(pieces, fits(links))
  List.filled_by(pieces.size, at => Member {
    piece: pieces[at],
    counted: pieces[at],
    set: sets[at],
    element: elements[at],
  })
}
