// Why some links can't all be true of the pieces as they're described.
import ./link { Link }
import ./member { Member, as_entered }
import ./piece { Piece }
import ./sides { find_sides }

pub type Obstacle =
  | missing_piece
  | linked_twice
  // In these three, fits would make one bone of the two pieces.
  | different_bones(Piece, Piece)
  | shared_third(Piece, Piece)
  | opposite_sides(Piece, Piece)
  // These would be in one set, and no choice of sides has room for them all.
  | crowded(List<Piece>)

pub fn find(pieces: [Piece], links: [Link]) -> Obstacle? {
  numbers = Set.of(pieces.map(piece => piece.number))
  if links.any(link => not numbers.has(link.first) or not numbers.has(link.second)) {
    return :missing_piece
  }

  var pairs = Set<(Int, Int)>()
  for link in links {
    if pairs.has(link.pair()) { return :linked_twice }
    pairs.add(link.pair())
  }

  members = as_entered(pieces, links)
  for later, b in members {
    for a in members[..later] {
      if a.element == b.element and misfit(a.piece, b.piece) is some(found) { return found }
    }
  }

  if find_sides(members) is none { :crowded(crowd(members)) } else { none }
}

fn misfit(a: Piece, b: Piece) -> Obstacle? {
  if a.bone != b.bone { return :different_bones(a, b) }
  if a.portion.overlaps(b.portion) { return :shared_third(a, b) }
  if (a.side, b.side) is (:left, :right) | (:right, :left) { return :opposite_sides(a, b) }
  none
}

// Leaves out every piece that the trouble would remain without.
fn crowd(members: [Member]) -> List<Piece> {
  var kept = members.map(member => member)
  for at in reverse 0..members.size {
    member = kept.remove(at)
    if find_sides(kept) is not none { kept.insert(at, member) }
  }

  kept.map(member => member.piece)
}
