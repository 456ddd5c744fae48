// The rules for links, written slowly and plainly from the ticket's words, to check the code against.
import ./anatomy { Side, Zone }
import ./link { Link }
import ./piece { Piece }

// All the pieces that these links lead to from this one, which is among them.
pub fn reached(start: Piece, pieces: [Piece], links: [Link]) -> List<Piece> {
  var numbers = Set.of([start.number])
  for _ in links {
    for link in links {
      if numbers.has(link.first) { numbers.add(link.second) }
      if numbers.has(link.second) { numbers.add(link.first) }
    }
  }

  pieces.filter(piece => numbers.has(piece.number))
}

fn only_fits(links: [Link]) -> List<Link> { links.filter(link => link.bond == :fit) }

fn share_a_third(a: Piece, b: Piece) -> Bool {
  Zone.all.any(zone => a.portion.has(zone) and b.portion.has(zone))
}

// Every way to give the pieces of unknown side one.
fn with_sides(pieces: [Piece]) -> List<List<Piece>> {
  [first, ..] = pieces else return [[]]
  sides: List<Side> = if first.side == :unknown { [:left, :right] } else { [first.side] }
  with_sides(pieces[1..]).flat_map(rest => sides.map(side => [Piece { ..first, side }] + rest))
}

// Whether some choice of sides repeats no third, and keeps pieces that fit on one side.
pub fn go_on_one_skeleton(pieces: [Piece], links: [Link]) -> Bool {
  with_sides(pieces).any(sided => sided.all(a => {
    one_bone = reached(a, sided, only_fits(links))
    rivals = sided.filter(b => b != a and b.bone == a.bone and b.side == a.side)
    one_bone.all(b => b.side == a.side) and not rivals.any(b => share_a_third(a, b))
  }))
}

pub fn allows(pieces: [Piece], links: [Link]) -> Bool {
  for link in links {
    ends = [link.first, link.second]
    if links.count(other => ends.has(other.first) and ends.has(other.second)) > 1 { return false }
  }

  for a in pieces {
    for b in reached(a, pieces, only_fits(links)) {
      if a.side == :left and b.side == :right { return false }
      if a != b and (a.bone != b.bone or share_a_third(a, b)) { return false }
    }
  }

  pieces.all(piece => go_on_one_skeleton(reached(piece, pieces, links), links))
}
