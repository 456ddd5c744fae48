// Chooses the pair of pieces that the interview asks to have measured next.
import ./grouping { Grouping }
import ./piece { Piece, are_incompatible, could_join }
import ./proportions { Allowance }

// Why a pair is worth asking about, with the best reason first.
pub type Kinship = one_bone | left_and_right | one_skeleton

pub data Doubt { first: Piece, second: Piece, kinship: Kinship }

// Nothing keeps the two apart yet, and a measurement that can still be taken might.
pub fn is_doubtful(a: Piece, b: Piece, allowance: Allowance) -> Bool {
  a.measurement != :impossible
    and b.measurement != :impossible
    and (a.measurement == :not_yet or b.measurement == :not_yet)
    and not are_incompatible(a, b, allowance)
}

// No pair among the first `count` pieces is in doubt.
spec fn are_settled(pieces: [Piece], count: Int, allowance: Allowance) -> Bool {
  every j in 0..count {
    every i in 0..j { not is_doubtful(pieces[i], pieces[j], allowance) }
  }
}

// `grouping` only guides the choice, toward pairs that are drawn in one animal.
pub fn next_doubt(pieces: [Piece], allowance: Allowance, grouping: Grouping) -> Doubt? {
  claim if result is some(doubt) {
    pieces.has(doubt.first)
      and pieces.has(doubt.second)
      and is_doubtful(doubt.first, doubt.second, allowance)
  }

  // The interview doesn't end while any pair is in doubt.
  claim if result is none { are_settled(pieces, pieces.size, allowance) }

  owners = pieces.map(piece => grouping.animal_of(piece.number))
  var best: Doubt? = none, best_rank = (true, 0, true, true)
  for j, second in pieces {
    invariant if best is none { are_settled(pieces, j, allowance) }

    for i in 0..j {
      invariant if best is none {
        are_settled(pieces, j, allowance)
          and every k in 0..i { not is_doubtful(pieces[k], second, allowance) }
      }

      first = pieces[i]
      if not is_doubtful(first, second, allowance) { continue }
      kinship = kinship_of(first, second, allowance)
      needs_both = first.measurement == second.measurement
      has_fragment = first.portion != :whole or second.portion != :whole
      rank = (owners[i] != owners[j], Int(kinship), needs_both, has_fragment)
      if best is none or rank < best_rank {
        (best, best_rank) = (Doubt { first, second, kinship }, rank)
      }
    }
  }

  best
}

fn kinship_of(a: Piece, b: Piece, allowance: Allowance) -> Kinship {
  if could_join(a, b, allowance) { return :one_bone }
  if a.bone == b.bone { :left_and_right } else { :one_skeleton }
}

// How many pieces are waiting to be measured because they're in a doubtful pair.
pub fn count_waiting(pieces: [Piece], allowance: Allowance) -> Size {
  pieces.count(
    piece => piece.measurement == :not_yet
      and pieces.any(other => other.number != piece.number and is_doubtful(piece, other, allowance))
  )
}
