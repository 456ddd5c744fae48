// What the README's words mean, for the claims to use. Nothing here calls the code that it judges,
// so a slip in that code can't change a claim too.
import ./anatomy { Maturity, Side, Zone }
import ./link { Link }
import ./member { Member }
import ./piece { Piece, are_incompatible }
import ./proportions { Allowance }

pub spec fn share_a_zone(a: Piece, b: Piece) -> Bool {
  any zone: Zone { a.portion.has(zone) and b.portion.has(zone) }
}

pub spec fn could_be_from(piece: Piece, side: Side) -> Bool {
  if piece.side == :unknown { side == :left or side == :right } else { side == piece.side }
}

// Both are known to have the same third of the same bone, from the same side.
pub spec fn are_known_repeats(a: Piece, b: Piece) -> Bool {
  a.bone == b.bone and a.side == b.side and a.side != :unknown and share_a_zone(a, b)
}

// By their shapes alone, the two could have broken from one bone.
pub spec fn are_parts_of_a_bone(a: Piece, b: Piece) -> Bool {
  a.bone == b.bone
    and not share_a_zone(a, b)
    and any side: Side { could_be_from(a, side) and could_be_from(b, side) }
}

pub spec fn are_stages_apart(a: Piece, b: Piece) -> Bool {
  is_much_younger(a.maturity, b.maturity) or is_much_younger(b.maturity, a.maturity)
}

spec fn is_much_younger(one: Maturity, other: Maturity) -> Bool {
  (one, other) is (:juvenile, :adult) | (:juvenile, :old_adult) | (:subadult, :old_adult)
}

pub spec fn is_measured(piece: Piece) -> Bool { piece.measurement is :taken(_) }

// These links lead from one number to the other, directly or through others.
pub spec fn are_connected(links: [Link], a: Int, b: Int) -> Bool {
  last = links.last() else return a == b
  rest = links[..links.size - 1]
  are_connected(rest, a, b)
    or (are_connected(rest, a, last.first) and are_connected(rest, last.second, b))
    or (are_connected(rest, a, last.second) and are_connected(rest, last.first, b))
}

// On these sides of one skeleton, the two repeat no third, and aren't parted if they're one bone.
pub spec fn can_share_a_skeleton(a: Member, a_side: Side, b: Member, b_side: Side) -> Bool {
  a.piece.bone != b.piece.bone
    or if a_side == b_side { not share_a_zone(a.piece, b.piece) } else { a.element != b.element }
}

// The two are in different sets, and some piece of one set clashes with some piece of the other.
pub spec fn clash_through_sets(
  a: Member,
  b: Member,
  members: [Member],
  allowance: Allowance,
) -> Bool {
  a.set != b.set and any x in members {
    any y in members {
      x.set == a.set and y.set == b.set and are_incompatible(x.counted, y.counted, allowance)
    }
  }
}
