// Chooses the pair of pieces that the interview asks to have measured next.
import ./grouping { Grouping }
import ./meaning { are_parts_of_a_bone }
import ./member { Member }
import ./piece { Piece, are_incompatible, clashes_go_both_ways, could_join }
import ./proportions { Allowance, Millimeters, max_millimeters }
import ./sets { Sets }

// Why a pair is worth asking about, with the best reason first.
pub type Kinship = one_bone | left_and_right | one_skeleton

pub data Doubt { first: Piece, second: Piece, kinship: Kinship }

// The two don't clash now, but there are readings that would make them. The claims are stated in
// this, and the code never calls it.
spec fn could_be_told_apart(a: Piece, b: Piece, allowance: Allowance) -> Bool {
  not are_incompatible(a, b, allowance) and any one: Millimeters {
    any other: Millimeters {
      are_incompatible(with_reading(a, one), with_reading(b, other), allowance)
    }
  }
}

// A piece that has been measured, or can't be, stays as it is.
spec fn with_reading(piece: Piece, reading: Millimeters) -> Piece {
  if piece.measurement == :not_yet {
    Piece { ..piece, measurement: :taken(reading) }
  } else {
    piece
  }
}

fn is_doubtful(a: Piece, b: Piece, allowance: Allowance) -> Bool {
  claim result == could_be_told_apart(a, b, allowance)

  // No animal suits both the least reading and the greatest, so one of them would clash.
  prove if a.measurement != :impossible
      and b.measurement != :impossible
      and (a.measurement == :not_yet or b.measurement == :not_yet) {
    are_incompatible(with_reading(a, 1), with_reading(b, max_millimeters), allowance)
      or are_incompatible(with_reading(a, max_millimeters), with_reading(b, 1), allowance)
  }

  a.measurement != :impossible
    and b.measurement != :impossible
    and (a.measurement == :not_yet or b.measurement == :not_yet)
    and not are_incompatible(a, b, allowance)
}

// A doubtful pair lacks a size, so the preservation has no say in which pairs those are.
pub proof fn doubts_ignore_preservation(a: Piece, b: Piece, one: Allowance, other: Allowance) {
  claim is_doubtful(a, b, one) == is_doubtful(a, b, other)
}

// The links don't settle the pair, and some readings would. A piece whose set's sizes are left out
// counts as one that can't be measured.
spec fn is_open(a: Member, b: Member, sets: Sets) -> Bool {
  a.set != b.set
    and not sets.clash(a, b)
    and could_be_told_apart(a.counted, b.counted, sets.allowance)
}

fn is_worth_asking(a: Member, b: Member, sets: Sets) -> Bool {
  claim result == is_open(a, b, sets)

  a.set != b.set and not sets.clash(a, b) and is_doubtful(a.counted, b.counted, sets.allowance)
}

// No reading could make a new clash among the first `count` pieces.
spec fn are_settled(sets: Sets, count: Int) -> Bool {
  every j in 0..count {
    every i in 0..j { not is_open(sets.members[i], sets.members[j], sets) }
  }
}

// `grouping` only guides the choice, toward pairs that are drawn in one animal.
pub fn next_doubt(sets: Sets, grouping: Grouping) -> Doubt? {
  claim if result is some(doubt) { is_fair(doubt, sets) }

  // The interview doesn't end while any pair is in doubt.
  claim if result is none { are_settled(sets, sets.members.size) }

  members = sets.members
  owners = members.map(member => grouping.animal_of(member.piece.number))
  var best: Doubt? = none, best_rank = (true, 0, true, true)
  for j, b in members {
    for i in 0..j {
      invariant if best is some(doubt) { is_fair(doubt, sets) }
      invariant if best is none {
        are_settled(sets, j) and every k in 0..i { not is_open(members[k], b, sets) }
      }

      a = members[i]
      if not is_worth_asking(a, b, sets) { continue }
      kinship = kinship_of(a, b, sets)
      needs_both = a.piece.measurement == b.piece.measurement
      has_fragment = a.piece.portion != :whole or b.piece.portion != :whole
      rank = (owners[i] != owners[j], Int(kinship), needs_both, has_fragment)
      if best is none or rank < best_rank {
        (best, best_rank) = (Doubt { first: a.piece, second: b.piece, kinship }, rank)
      }
    }
  }

  best
}

// The pair is open, and is called parts of one bone only if it could be. Nothing but a link can
// stop two that look so from being called so.
spec fn is_fair(doubt: Doubt, sets: Sets) -> Bool {
  any a in sets.members {
    any b in sets.members {
      a.piece == doubt.first
        and b.piece == doubt.second
        and is_open(a, b, sets)
        and if doubt.kinship == :one_bone {
          are_parts_of_a_bone(a.counted, b.counted)
        } else {
          not are_parts_of_a_bone(a.counted, b.counted) or not sets.links.is_empty()
        }
    }
  }
}

fn kinship_of(a: Member, b: Member, sets: Sets) -> Kinship {
  claim if result == :one_bone { are_parts_of_a_bone(a.counted, b.counted) }
  claim if sets.links.is_empty() {
    (result == :one_bone) == could_join(a.counted, b.counted, sets.allowance)
  }

  if sets.could_join(a, b) { return :one_bone }
  if a.piece.bone == b.piece.bone { :left_and_right } else { :one_skeleton }
}

// How many pieces are waiting to be measured because they're in a doubtful pair.
pub fn count_waiting(sets: Sets) -> Size {
  // "The count could rise" is shown just when there's a pair to ask about.
  claim (result == 0) == are_settled(sets, sets.members.size)

  // A doubt is the same from either side.
  prove every a in sets.members {
    every b in sets.members { is_worth_asking(a, b, sets) == is_worth_asking(b, a, sets) }
  } by {
    clashes_go_both_ways(a.counted, b.counted, sets.allowance)
  }

  prove every i, a in sets.members {
    every j, b in sets.members {
      if i != j and are_settled(sets, sets.members.size) { not is_worth_asking(a, b, sets) }
    }
  }

  sets.members.count(
    member => member.counted.measurement == :not_yet
      and sets.members.any(other => is_worth_asking(member, other, sets))
  )
}
