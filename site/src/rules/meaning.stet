// What the README's words mean, for the claims to use. Nothing here calls the code that it judges,
// so a slip in that code can't change a claim too. The words for sets build on how two lone pieces
// clash, which piece.stet and truth.stet judge.
import ./anatomy { Maturity, Side, Zone }
import ./link { Link, fits }
import ./member { Member }
import ./piece { Piece, are_incompatible, differ_in_size }
import ./proportions { Allowance }

pub spec fn share_a_zone(a: Piece, b: Piece) -> Bool {
  any zone: Zone { a.portion.has(zone) and b.portion.has(zone) }
}

pub spec fn could_be_from(piece: Piece, side: Side) -> Bool {
  if piece.side == :unknown { side == :left or side == :right } else { side == piece.side }
}

// Both are known to have the same third of the same bone, from the same side.
pub spec fn are_known_repeats(a: Piece, b: Piece) -> Bool {
  a.bone == b.bone and a.side == b.side and a.side != :unknown and share_a_zone(a, b)
}

// By their shapes alone, the two could have broken from one bone.
pub spec fn are_parts_of_a_bone(a: Piece, b: Piece) -> Bool {
  a.bone == b.bone
    and not share_a_zone(a, b)
    and any side: Side { could_be_from(a, side) and could_be_from(b, side) }
}

pub spec fn are_stages_apart(a: Piece, b: Piece) -> Bool {
  is_much_younger(a.maturity, b.maturity) or is_much_younger(b.maturity, a.maturity)
}

spec fn is_much_younger(one: Maturity, other: Maturity) -> Bool {
  (one, other) is (:juvenile, :adult) | (:juvenile, :old_adult) | (:subadult, :old_adult)
}

pub spec fn is_measured(piece: Piece) -> Bool { piece.measurement is :taken(_) }

// These links lead from one number to the other, directly or through others.
pub spec fn are_connected(links: [Link], a: Int, b: Int) -> Bool {
  claim if a == b { result }
  claim if links.is_empty() { result == (a == b) }

  last = links.last() else return a == b
  rest = links[..links.size - 1]
  are_connected(rest, a, b)
    or (are_connected(rest, a, last.first) and are_connected(rest, last.second, b))
    or (are_connected(rest, a, last.second) and are_connected(rest, last.first, b))
}

// On these sides of one skeleton, the two repeat no third, and aren't parted if they're one bone.
pub spec fn can_share_a_skeleton(a: Member, a_side: Side, b: Member, b_side: Side) -> Bool {
  a.piece.bone != b.piece.bone
    or if a_side == b_side {
      not share_a_zone(a.piece, b.piece)
    } else {
      a.mended_bone != b.mended_bone
    }
}

// The two are in different sets, and some piece of one set clashes with some piece of the other.
pub spec fn clash_through_sets(
  a: Member,
  b: Member,
  members: [Member],
  allowance: Allowance,
) -> Bool {
  a.set != b.set and any x in members {
    any y in members {
      x.set == a.set and y.set == b.set and are_incompatible(x.counted, y.counted, allowance)
    }
  }
}

// Pieces share a set just when links connect them, and a mended bone just when fits do.
pub spec fn follow_their_links(members: [Member], links: [Link]) -> Bool {
  every a in members {
    every b in members {
      (a.set == b.set) == are_connected(links, a.piece.number, b.piece.number)
        and (a.mended_bone == b.mended_bone)
          == are_connected(fits(links), a.piece.number, b.piece.number)
    }
  }
}

// Each link names two of the pieces, no pair has two, and some choice of sides suits them all.
pub spec fn are_allowed(pieces: [Piece], links: [Link]) -> Bool {
  are_named = every link in links {
    is_among(link.first, pieces) and is_among(link.second, pieces)
  }

  are_named
    and have_own_pairs(links)
    and any sides: List<Side> { suit_the_links(sides, pieces, links) }
}

pub spec fn is_among(number: Int, pieces: [Piece]) -> Bool {
  any piece in pieces { piece.number == number }
}

pub spec fn have_own_pairs(links: [Link]) -> Bool {
  every later, b in links {
    every a in links[..later] {
      (a.first, a.second) != (b.first, b.second) and (a.first, a.second) != (b.second, b.first)
    }
  }
}

// Fits connect only the same bone on the same side, and no set has a third of a bone twice.
pub spec fn suit_the_links(sides: [Side], pieces: [Piece], links: [Link]) -> Bool {
  sides.size == pieces.size and every later, b in pieces {
    could_be_from(b, sides[later]) and every earlier in 0..later {
      a = pieces[earlier]
      is_one_bone = a.bone == b.bone and sides[earlier] == sides[later]
      (if are_connected(fits(links), a.number, b.number) { is_one_bone })
        and if are_connected(links, a.number, b.number) and is_one_bone { not share_a_zone(a, b) }
    }
  }
}

// Two pieces of this set would clash in size, if they weren't linked.
pub spec fn sizes_disagree(set: Size, members: [Member], allowance: Allowance) -> Bool {
  any a in members {
    any b in members {
      a.set == set and b.set == set and differ_in_size(a.piece, b.piece, allowance)
    }
  }
}

pub spec fn maturities_disagree(set: Size, members: [Member]) -> Bool {
  any a in members {
    any b in members {
      a.set == set and b.set == set and are_stages_apart(a.piece, b.piece)
    }
  }
}

// The piece has the side of any that it fits, or else its own. It keeps its size and its maturity,
// each unless its set disagrees about that.
pub spec fn is_counted_fairly(it: Member, members: [Member], allowance: Allowance) -> Bool {
  drops_size = sizes_disagree(it.set, members, allowance)
  drops_maturity = maturities_disagree(it.set, members)
  it.counted.measurement == (if drops_size { :impossible } else { it.piece.measurement })
    and it.counted.maturity == (if drops_maturity { :unknown } else { it.piece.maturity })
    and (any other in members {
      other.mended_bone == it.mended_bone and other.piece.side == it.counted.side
    })
    and every other in members {
      if other.mended_bone == it.mended_bone and other.piece.side != :unknown {
        it.counted.side == other.piece.side
      }
    }
}

// Neither has the middle third, and they're from opposite ends.
pub spec fn leave_a_gap(a: Piece, b: Piece) -> Bool {
  (a.portion, b.portion) is (:head, :tail) | (:tail, :head)
}

// The piece is described as these two fragments are, once they're glued.
pub spec fn is_glued_from(it: Piece, lower: Piece, higher: Piece) -> Bool {
  has_their_thirds = every zone: Zone {
    it.portion.has(zone) == (lower.portion.has(zone) or higher.portion.has(zone))
  }

  has_their_side = (it.side == lower.side or it.side == higher.side)
    and every side in [lower.side, higher.side] { side == :unknown or it.side == side }

  maturity = match (lower.maturity, higher.maturity) {
    (:unknown, stage) | (stage, :unknown) => stage
    (one, other) => if one == other { one } else { Maturity.unknown }
  }

  has_their_measurement = if it.dimension() == lower.dimension() {
    it.measurement == lower.measurement
  } else if it.dimension() == higher.dimension() {
    it.measurement == higher.measurement
  } else {
    it.measurement == :not_yet
  }

  between = if lower.note != "" and higher.note != "" { "; " } else { "" }
  it.number == lower.number
    and it.bone == lower.bone
    and has_their_thirds
    and has_their_side
    and it.maturity == maturity
    and has_their_measurement
    and it.note == "{lower.note}{between}{higher.note}"
}

// The number that a piece goes by once No. `gone` has become part of No. `kept`.
pub spec fn number_after_gluing(number: Int, kept: Int, gone: Int) -> Int {
  if number == gone { kept } else { number }
}

pub spec fn joins(link: Link, a: Int, b: Int) -> Bool {
  (link.first == a and link.second == b) or (link.first == b and link.second == a)
}

// Every link is still there under the new numbers, except the one between the two fragments, and
// there are no others. A link is a fit just when one that it comes from was.
pub spec fn are_taken_over(after: [Link], before: [Link], kept: Int, gone: Int) -> Bool {
  none_is_lost = every was in before {
    joins(was, kept, gone) or any it in after {
      comes_from(it, was, kept, gone) and (it.bond == :fit or was.bond != :fit)
    }
  }

  none_is_lost and every it in after {
    any was in before { comes_from(it, was, kept, gone) and it.bond == was.bond }
  }
}

spec fn comes_from(it: Link, was: Link, kept: Int, gone: Int) -> Bool {
  joins(it, number_after_gluing(was.first, kept, gone), number_after_gluing(was.second, kept, gone))
}

// Two pieces are connected after the gluing just when they were before.
pub spec fn connect_alike(after: [Link], before: [Link], kept: Int, gone: Int) -> Bool {
  every a: Int {
    every b: Int {
      are_connected(after, number_after_gluing(a, kept, gone), number_after_gluing(b, kept, gone))
        == are_connected(before, a, b)
    }
  }
}
