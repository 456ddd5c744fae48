// Decides whether one skeleton can hold a whole crate. Unlike the search in seating.stet, this
// never gives up, and it's proved not to miss a way.
import ./anatomy { Bone, Side }
import ./meaning { could_be_from, share_a_zone }
import ./piece { Piece, are_incompatible }
import ./proportions { Allowance }

// With the pieces on these sides, no place on the skeleton is filled twice, and nothing clashes.
pub spec fn fit_one_skeleton(pieces: [Piece], sides: [Side], allowance: Allowance) -> Bool {
  sides.size == pieces.size
    and (every at in 0..pieces.size { has_own_place(pieces, sides, at) })
    and every later in 0..pieces.size {
      every earlier in 0..later {
        not are_incompatible(pieces[earlier], pieces[later], allowance)
      }
    }
}

// This piece could be from its side, and no earlier one has taken its place there.
spec fn has_own_place(pieces: [Piece], sides: [Side], at: Int) -> Bool {
  require 0 <= at < pieces.size and sides.size == pieces.size

  could_be_from(pieces[at], sides[at]) and every earlier in 0..at {
    pieces[earlier].bone != pieces[at].bone
      or sides[earlier] != sides[at]
      or not share_a_zone(pieces[earlier], pieces[at])
  }
}

// A side for each piece, or none if there's no way to fit them all.
pub fn find_sides(pieces: [Piece], allowance: Allowance) -> List<Side>? {
  claim match result {
    some(sides) => fit_one_skeleton(pieces, sides, allowance)
    none => every sides: List<Side> { not fit_one_skeleton(pieces, sides, allowance) }
  }

  for later, piece in pieces {
    if pieces[..later].any(earlier => are_incompatible(earlier, piece, allowance)) { return none }
  }

  // One bone's sides don't affect another's, and a bone has only six places, so this is quick.
  var sides = pieces.map(piece => piece.side)
  for done, bone in Bone.all {
    invariant every at in 0..pieces.size {
      if Int(pieces[at].bone) < done { has_own_place(pieces, sides, at) }
    }

    if not place_the_rest(pieces, bone, 0, edit sides) { return none }
  }

  sides
}

// Tries every way to give sides to this bone's pieces, from position `from` on.
fn place_the_rest(pieces: [Piece], bone: Bone, from: Size, edit sides: List<Side>) -> Bool {
  proved require from <= pieces.size and sides.size == pieces.size
  claim sides.size == pieces.size
  claim every at in 0..pieces.size {
    if at < from or pieces[at].bone != bone { sides[at] == (old sides)[at] }
  }

  claim if result {
    every at in from..pieces.size {
      if pieces[at].bone == bone { has_own_place(pieces, sides, at) }
    }
  }

  claim if not result {
    every other: List<Side> { not completes(other, old sides, pieces, bone, from) }
  }

  piece = pieces.get(from) else return true
  if piece.bone != bone { return place_the_rest(pieces, bone, from + 1, edit sides) }
  choices: List<Side> = if piece.side == :unknown { [:left, :right] } else { [piece.side] }
  for tried, side in choices {
    invariant every at in 0..pieces.size {
      if at < from or pieces[at].bone != bone { sides[at] == (old sides)[at] }
    }

    invariant every other: List<Side> {
      if completes(other, old sides, pieces, bone, from) { not choices[..tried].has(other[from]) }
    }

    if is_taken(pieces, sides, from, side) { continue }
    sides[from] = side
    if place_the_rest(pieces, bone, from + 1, edit sides) { return true }
  }

  false
}

// Whether an earlier piece is in the place that this one would need on that side.
fn is_taken(pieces: [Piece], sides: [Side], at: Size, side: Side) -> Bool {
  piece = pieces[at]
  for earlier, rival in pieces[..at] {
    if rival.bone == piece.bone
        and sides[earlier] == side
        and rival.portion.overlaps(piece.portion) {
      return true
    }
  }

  false
}

// `other` gives every piece its own place, and keeps the sides that this bone has had so far.
spec fn completes(other: [Side], chosen: [Side], pieces: [Piece], bone: Bone, from: Int) -> Bool {
  require from <= pieces.size and chosen.size == pieces.size

  other.size == pieces.size
    and (every at in 0..pieces.size { has_own_place(pieces, other, at) })
    and every at in 0..from {
      if pieces[at].bone == bone { other[at] == chosen[at] }
    }
}
