// Decides whether one skeleton can hold a whole crate.
import ./anatomy { Side }
import ./meaning { could_be_from, share_a_zone }
import ./member { as_entered }
import ./piece { Piece, are_incompatible }
import ./proportions { Allowance }
import ./sides { as_one_set }

// With the pieces on these sides, no place on the skeleton is filled twice, and nothing clashes.
pub spec fn fit_one_skeleton(pieces: [Piece], sides: [Side], allowance: Allowance) -> Bool {
  sides.size == pieces.size
    and (every at in 0..pieces.size { has_own_place(pieces, sides, at) })
    and every later in 0..pieces.size {
      every earlier in 0..later {
        not are_incompatible(pieces[earlier], pieces[later], allowance)
      }
    }
}

// This piece could be from its side, and no earlier one has taken its place there.
spec fn has_own_place(pieces: [Piece], sides: [Side], at: Int) -> Bool {
  require 0 <= at < pieces.size and sides.size == pieces.size

  could_be_from(pieces[at], sides[at]) and every earlier in 0..at {
    pieces[earlier].bone != pieces[at].bone
      or sides[earlier] != sides[at]
      or not share_a_zone(pieces[earlier], pieces[at])
  }
}

// A side for each piece, or none if there's no way to fit them all.
pub fn find_sides(pieces: [Piece], allowance: Allowance) -> List<Side>? {
  claim match result {
    some(sides) => fit_one_skeleton(pieces, sides, allowance)
    none => every sides: List<Side> { not fit_one_skeleton(pieces, sides, allowance) }
  }

  for later, piece in pieces {
    if pieces[..later].any(earlier => are_incompatible(earlier, piece, allowance)) { return none }
  }


  sides.find_sides(as_one_set(as_entered(pieces, [])))
}
