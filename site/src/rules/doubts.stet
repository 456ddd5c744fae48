// Chooses the pair of pieces that the interview asks to have measured next.
import ./crate { Crate }
import ./grouping { Grouping }
import ./meaning { are_parts_of_a_bone }
import ./piece { Piece, are_incompatible, clashes_go_both_ways, could_join }
import ./proportions { Allowance, Millimeters, max_millimeters }

// Why a pair is worth asking about, with the best reason first.
pub type Kinship = one_bone | left_and_right | one_skeleton

pub data Doubt { first: Piece, second: Piece, kinship: Kinship }

// The two don't clash now, but there are readings that would make them. The claims are stated in
// this, and the code never calls it.
spec fn could_be_told_apart(a: Piece, b: Piece, allowance: Allowance) -> Bool {
  not are_incompatible(a, b, allowance) and any one: Millimeters {
    any other: Millimeters {
      are_incompatible(with_reading(a, one), with_reading(b, other), allowance)
    }
  }
}

// A piece that has been measured, or can't be, stays as it is.
spec fn with_reading(piece: Piece, reading: Millimeters) -> Piece {
  if piece.measurement == :not_yet {
    Piece { ..piece, measurement: :taken(reading) }
  } else {
    piece
  }
}

fn is_doubtful(a: Piece, b: Piece, allowance: Allowance) -> Bool {
  claim result == could_be_told_apart(a, b, allowance)

  // No animal suits both the least reading and the greatest, so one of them would clash.
  prove if a.measurement != :impossible
      and b.measurement != :impossible
      and (a.measurement == :not_yet or b.measurement == :not_yet) {
    are_incompatible(with_reading(a, 1), with_reading(b, max_millimeters), allowance)
      or are_incompatible(with_reading(a, max_millimeters), with_reading(b, 1), allowance)
  }

  a.measurement != :impossible
    and b.measurement != :impossible
    and (a.measurement == :not_yet or b.measurement == :not_yet)
    and not are_incompatible(a, b, allowance)
}

// A doubtful pair lacks a size, so the preservation has no say in which pairs those are.
pub proof fn doubts_ignore_preservation(a: Piece, b: Piece, one: Allowance, other: Allowance) {
  claim is_doubtful(a, b, one) == is_doubtful(a, b, other)
}

// No reading could make a new clash among the first `count` pieces.
spec fn are_settled(pieces: [Piece], count: Int, allowance: Allowance) -> Bool {
  every j in 0..count {
    every i in 0..j { not could_be_told_apart(pieces[i], pieces[j], allowance) }
  }
}

// `grouping` only guides the choice, toward pairs that are drawn in one animal.
pub fn next_doubt(crate: Crate, grouping: Grouping) -> Doubt? {
  claim if result is some(doubt) {
    crate.pieces.has(doubt.first)
      and crate.pieces.has(doubt.second)
      and doubt.first.number != doubt.second.number
      and could_be_told_apart(doubt.first, doubt.second, crate.allowance)
      and (doubt.kinship == :one_bone) == are_parts_of_a_bone(doubt.first, doubt.second)
  }

  // The interview doesn't end while any pair is in doubt.
  claim if result is none {
    are_settled(crate.pieces, crate.pieces.size, crate.allowance)
  }

  pieces = crate.pieces
  allowance = crate.allowance
  owners = pieces.map(piece => grouping.animal_of(piece.number))
  var best: Doubt? = none, best_rank = (true, 0, true, true)
  for j, second in pieces {
    for i in 0..j {
      invariant if best is none {
        are_settled(pieces, j, allowance)
          and every k in 0..i { not could_be_told_apart(pieces[k], second, allowance) }
      }

      first = pieces[i]
      if not is_doubtful(first, second, allowance) { continue }
      kinship = kinship_of(first, second, allowance)
      needs_both = first.measurement == second.measurement
      has_fragment = first.portion != :whole or second.portion != :whole
      rank = (owners[i] != owners[j], Int(kinship), needs_both, has_fragment)
      if best is none or rank < best_rank {
        (best, best_rank) = (Doubt { first, second, kinship }, rank)
      }
    }
  }

  best
}

fn kinship_of(a: Piece, b: Piece, allowance: Allowance) -> Kinship {
  if could_join(a, b, allowance) { return :one_bone }
  if a.bone == b.bone { :left_and_right } else { :one_skeleton }
}

// How many pieces are waiting to be measured because they're in a doubtful pair.
pub fn count_waiting(crate: Crate) -> Size {
  // "The count could rise" is shown just when there's a pair to ask about.
  claim (result == 0) == are_settled(crate.pieces, crate.pieces.size, crate.allowance)

  // A doubt is the same from either side.
  prove every i, a in crate.pieces {
    every j, b in crate.pieces {
      if i != j and are_settled(crate.pieces, crate.pieces.size, crate.allowance) {
        not is_doubtful(a, b, crate.allowance)
      }
    }
  } by {
    clashes_go_both_ways(a, b, crate.allowance)
    cases i < j
  }

  crate.pieces.count(
    piece => piece.measurement == :not_yet
      and crate.pieces.any(
        other => other.number != piece.number and is_doubtful(piece, other, crate.allowance)
      )
  )
}
