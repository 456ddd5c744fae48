// Why some links can't all be true of the pieces as they're described.
import ./anatomy { Side }
import ./link { Link }
import ./meaning { are_allowed, have_own_pairs, suit_the_links }
import ./member { Member, as_entered }
import ./piece { Piece }
import ./sides { find_sides, fit_set_by_set }

pub type Obstacle =
  | missing_piece
  | linked_twice
  // In these three, fits would make one bone of the two pieces.
  | different_bones(Piece, Piece)
  | shared_third(Piece, Piece)
  | opposite_sides(Piece, Piece)
  // These would be in one set, and no choice of sides has room for them all.
  | crowded(List<Piece>)

pub fn find(pieces: [Piece], links: [Link]) -> Obstacle? {
  claim if pieces.all_distinct(piece => piece.number) {
    (result is none) == are_allowed(pieces, links)
  }

  numbers = Set.of(pieces.map(piece => piece.number))
  if links.any(link => not numbers.has(link.first) or not numbers.has(link.second)) {
    return :missing_piece
  }

  if has_a_pair_twice(links) { return :linked_twice }

  members = as_entered(pieces, links)
  if first_misfit(members) is some(found) { return found }

  prove every sides: List<Side> {
    if pieces.all_distinct(piece => piece.number) {
      fit_set_by_set(members, sides) == suit_the_links(sides, pieces, links)
    }
  }

  if find_sides(members) is none { :crowded(crowd(members)) } else { none }
}

fn has_a_pair_twice(links: [Link]) -> Bool {
  claim result == not have_own_pairs(links)

  var pairs = Set<(Int, Int)>()
  for at, link in links {
    invariant every pair: (Int, Int) {
      pairs.has(pair) == any it in links[..at] { it.pair() == pair }
    }

    if pairs.has(link.pair()) { return true }
    pairs.add(link.pair())
  }

  false
}

fn first_misfit(members: [Member]) -> Obstacle? {
  claim (result is none) == every later, b in members {
    every earlier in 0..later {
      members[earlier].mended_bone != b.mended_bone
        or misfit(members[earlier].piece, b.piece) is none
    }
  }

  for later, b in members {
    for a in members[..later] {
      if a.mended_bone == b.mended_bone and misfit(a.piece, b.piece) is some(found) { return found }
    }
  }

  none
}

fn misfit(a: Piece, b: Piece) -> Obstacle? {
  if a.bone != b.bone { return :different_bones(a, b) }
  if a.portion.overlaps(b.portion) { return :shared_third(a, b) }
  if (a.side, b.side) is (:left, :right) | (:right, :left) { return :opposite_sides(a, b) }
  none
}

// Leaves out every piece that the trouble would remain without.
fn crowd(members: [Member]) -> List<Piece> {
  var kept = members.map(member => member)
  for at in reverse 0..members.size {
    member = kept.remove(at)
    if find_sides(kept) is not none { kept.insert(at, member) }
  }

  kept.map(member => member.piece)
}
