// A model of what really lay in the quarry, which the page never knows. It's here to prove that the
// rules don't accuse an innocent pair of bones. The model mustn't call those rules.
import ./anatomy { Bone, Maturity, Side }
import ./crate { Crate }
import ./findings { examine }
import ./grouping { fit_one_skeleton }
import ./link { Link, carries_over, fits, links_connect }
import ./meaning {
  are_allowed, are_connected, are_parts_of_a_bone, have_own_pairs, is_among, is_counted_fairly,
  sizes_disagree, suit_the_links, could_be_from, share_a_zone, are_taken_over, is_glued_from,
}
import ./piece { Piece, are_incompatible, clash }
import ./proportions { Allowance }
import ./sets { Sets }
import ./witnesses { fewer_animals_cannot_do }

// Each of an animal's bones is at its `stage` of maturity, or at the next one.
pub data Carcass { millimeters_long: Int, stage: Int }

// The piece, truthfully described, came from this side of this animal.
pub spec fn came_from(piece: Piece, carcass: Carcass, side: Side, allowance: Allowance) -> Bool {
  side != :unknown
    and (piece.side == side or piece.side == :unknown)
    and has_grown_with(piece.maturity, carcass)
    and is_in_proportion(piece, carcass, allowance)
}

spec fn has_grown_with(maturity: Maturity, carcass: Carcass) -> Bool {
  if maturity.stage is some(stage) {
    stage == carcass.stage or stage == carcass.stage + 1
  } else {
    true
  }
}

// The animal's length is within the allowance of what the table gives for this measurement.
spec fn is_in_proportion(piece: Piece, carcass: Carcass, allowance: Allowance) -> Bool {
  :taken(measured) = piece.measurement else return true
  percent = allowance.percent(piece.dimension())
  scaled = measured * proportions.reference_decimeters
  actual = carcass.millimeters_long * proportions.reference(piece.bone, piece.dimension())
  scaled * (100 - percent) <= actual <= scaled * (100 + percent)
}

// Two pieces of one animal are never called incompatible. That covers the two ends of one bone,
// whichever of their sides, maturities and measurements are known.
pub proof fn one_animal_never_clashes(
  a: Piece,
  a_side: Side,
  b: Piece,
  b_side: Side,
  carcass: Carcass,
  allowance: Allowance,
) {
  require came_from(a, carcass, a_side, allowance) and came_from(b, carcass, b_side, allowance)
  require a.bone != b.bone or a_side != b_side or not share_a_zone(a, b)
  claim not are_incompatible(a, b, allowance)
}

// A mismatch in size is noticed whenever some length is too long for one piece and too short for
// the other, with the 100 mm to spare that each range may gain by rounding.
pub proof fn a_real_mismatch_is_noticed(
  small: Piece,
  large: Piece,
  allowance: Allowance,
  between: Int,
) {
  require suits_only_shorter(small, between - 100, allowance)
  require suits_only_longer(large, between + 100, allowance)
  claim are_incompatible(small, large, allowance)
}

spec fn suits_only_shorter(piece: Piece, millimeters_long: Int, allowance: Allowance) -> Bool {
  :taken(measured) = piece.measurement else return false
  measured * proportions.reference_decimeters * (100 + allowance.percent(piece.dimension()))
    <= millimeters_long * proportions.reference(piece.bone, piece.dimension())
}

spec fn suits_only_longer(piece: Piece, millimeters_long: Int, allowance: Allowance) -> Bool {
  :taken(measured) = piece.measurement else return false
  measured * proportions.reference_decimeters * (100 - allowance.percent(piece.dimension()))
    >= millimeters_long * proportions.reference(piece.bone, piece.dimension())
}

// Each piece came from the animal and the side that are given for its number.
spec fn is_truthful(
  crate: Crate,
  carcasses: [Carcass],
  owner: fn(Int) -> Int,
  side: fn(Int) -> Side,
) -> Bool {
  are_described = every piece in crate.pieces {
    0 <= owner(piece.number) < carcasses.size
      and came_from(piece, carcasses[owner(piece.number)], side(piece.number), crate.allowance)
  }

  are_described and are_real(crate.pieces, owner, side) and are_true(crate.links, owner, side)
}

// One zone of one real bone can't be in two pieces.
spec fn are_real(pieces: [Piece], owner: fn(Int) -> Int, side: fn(Int) -> Side) -> Bool {
  every a in pieces {
    every b in pieces {
      a.number == b.number
        or owner(a.number) != owner(b.number)
        or a.bone != b.bone
        or side(a.number) != side(b.number)
        or not share_a_zone(a, b)
    }
  }
}

// Linked pieces really are from one animal, and those that fit from one side of it.
spec fn are_true(links: [Link], owner: fn(Int) -> Int, side: fn(Int) -> Side) -> Bool {
  every link in links {
    owner(link.first) == owner(link.second)
      and if link.bond == :fit { side(link.first) == side(link.second) }
  }
}

// What true links say of their own two pieces holds for any that they connect.
proof fn true_links_carry_over(links: [Link], owner: fn(Int) -> Int, side: fn(Int) -> Side) {
  require are_true(links, owner, side)
  claim every a: Int {
    every b: Int {
      (if are_connected(links, a, b) { owner(a) == owner(b) })
        and if are_connected(fits(links), a, b) { side(a) == side(b) }
    }
  } by {
    carries_over(links, owner, a, b)
    carries_over(fits(links), side, a, b)
  }
}

// A set is from one animal, and what each piece counts as is as true as its description.
proof fn counting_stays_true(
  crate: Crate,
  sets: Sets,
  carcasses: [Carcass],
  owner: fn(Int) -> Int,
  side: fn(Int) -> Side,
) {
  require sets.are_of(crate) and is_truthful(crate, carcasses, owner, side)
  claim every it in sets.members {
    number = it.piece.number
    0 <= owner(number) < carcasses.size
      and came_from(it.counted, carcasses[owner(number)], side(number), crate.allowance)
  }

  claim every a in sets.members {
    every b in sets.members {
      (if a.set == b.set { owner(a.piece.number) == owner(b.piece.number) })
        and if a.mended_bone == b.mended_bone { side(a.piece.number) == side(b.piece.number) }
    }
  }

  true_links_carry_over(crate.links, owner, side)
}

// So two pieces of one animal never clash, whatever they count as.
proof fn kin_never_clash(
  crate: Crate,
  sets: Sets,
  carcasses: [Carcass],
  owner: fn(Int) -> Int,
  side: fn(Int) -> Side,
) {
  require sets.are_of(crate) and is_truthful(crate, carcasses, owner, side)
  claim every a in sets.members {
    every b in sets.members {
      if a.piece.number != b.piece.number and owner(a.piece.number) == owner(b.piece.number) {
        not are_incompatible(a.counted, b.counted, crate.allowance)
      }
    }
  } by {
    (one, other) = (a.piece.number, b.piece.number)
    if one != other and owner(one) == owner(other) {
      one_animal_never_clashes(
        a.counted,
        side(one),
        b.counted,
        side(other),
        carcasses[owner(one)],
        crate.allowance,
      )
    }
  }

  counting_stays_true(crate, sets, carcasses, owner, side)
}

// If a crate was truthfully described and linked, the minimum is never more than the number of
// animals that really went into it, however their bones broke.
pub proof fn minimum_never_overcounts(
  crate: Crate,
  carcasses: [Carcass],
  owner: fn(Int) -> Int,
  side: fn(Int) -> Side,
) {
  require is_truthful(crate, carcasses, owner, side)
  claim if examine(crate) returns findings { findings.minimum() <= carcasses.size }

  if examine(crate) returns findings {
    counting_stays_true(crate, findings.witnesses.sets, carcasses, owner, side)
    kin_never_clash(crate, findings.witnesses.sets, carcasses, owner, side)
    fewer_animals_cannot_do(findings.witnesses, owner, carcasses.size)
  }
}

// Gluing invents nothing: a truthful crate stays truthful, so it still can't be overcounted.
pub proof fn gluing_stays_true(
  crate: Crate,
  one: Int,
  other: Int,
  carcasses: [Carcass],
  owner: fn(Int) -> Int,
  side: fn(Int) -> Side,
) {
  require is_truthful(crate, carcasses, owner, side)
  claim is_truthful(after_gluing(crate, one, other), carcasses, owner, side)

  after = after_gluing(crate, one, other)
  if after != crate {
    (kept, gone) = (min(one, other), max(one, other))
    prove owner(kept) == owner(gone) and side(kept) == side(gone)
    prove are_taken_over(after.links, crate.links, kept, gone)
    prove are_true(after.links, owner, side)
    prove is_among(kept, crate.pieces) and is_among(gone, crate.pieces)
    if crate.get(kept) is some(lower) and crate.get(gone) is some(higher) {
      links_connect(fits(crate.links))
      prove lower.bone == higher.bone
      prove every it in after.pieces {
        if it.number == kept {
          is_glued_from(it, lower, higher)
        } else {
          it.number != gone and crate.pieces.has(it)
        }
      }

      prove are_real(after.pieces, owner, side)
      prove every it in after.pieces {
        if it.number == kept {
          came_from(it, carcasses[owner(kept)], side(kept), crate.allowance)
        }
      }
    }
  }
}

fn after_gluing(take crate: Crate, one: Int, other: Int) -> Crate {
  _ = crate.glue(one, other)
  crate
}

// If a crate really holds one animal, and was truthfully described and linked, then one animal is
// advised.
pub proof fn one_animal_is_advised(crate: Crate, carcass: Carcass, side: fn(Int) -> Side) {
  require crate.pieces.size > 0 and is_truthful(crate, [carcass], _ => 0, side)
  require every piece in crate.pieces { could_be_from(piece, side(piece.number)) }
  claim if examine(crate) returns findings { findings.verdict() == :one_animal }

  if examine(crate) returns findings {
    sets = findings.witnesses.sets
    counting_stays_true(crate, sets, [carcass], _ => 0, side)
    kin_never_clash(crate, sets, [carcass], _ => 0, side)

    // So the real sides are one way to fit them all, and `examine` misses none.
    prove fit_one_skeleton(
      sets.members,
      sets.members.map(it => side(it.piece.number)),
      crate.allowance,
    )
  }
}

// A true link is never refused, so long as its pair has no other.
pub proof fn true_links_are_allowed(
  crate: Crate,
  links: [Link],
  owner: fn(Int) -> Int,
  side: fn(Int) -> Side,
  bone: fn(Int) -> Bone,
) {
  spec pieces = crate.pieces

  require every it in pieces {
    could_be_from(it, side(it.number)) and it.bone == bone(it.number)
  }

  require are_real(pieces, owner, side) and are_true(links, owner, side) and have_own_pairs(links)
  require every link in links {
    is_among(link.first, pieces)
      and is_among(link.second, pieces)
      and if link.bond == :fit { bone(link.first) == bone(link.second) }
  }

  claim are_allowed(pieces, links)

  true_links_carry_over(links, owner, side)
  prove every a in pieces {
    every b in pieces {
      if are_connected(fits(links), a.number, b.number) { a.bone == b.bone }
    }
  } by {
    carries_over(fits(links), bone, a.number, b.number)
  }

  prove suit_the_links(pieces.map(it => side(it.number)), pieces, links)
}

// Being two ends of one bone is never held against two fragments, even if they aren't from one.
// Unless their sizes or maturities clash, they're advised as one animal, and so they are if they're
// linked.
pub proof fn two_ends_are_one_animal(crate: Crate, a: Piece, b: Piece) {
  require crate.pieces == [a, b] and are_parts_of_a_bone(a, b)
  require clash(a, b, crate.allowance) is not some(:size | :maturity) or not crate.links.is_empty()
  claim if examine(crate) returns findings { findings.verdict() == :one_animal }

  links_connect(crate.links)
  if examine(crate) returns findings {
    members = findings.witnesses.sets.members
    prove a.number != b.number and members[0].piece == a and members[1].piece == b
    prove (members[0].set == members[1].set) == are_connected(crate.links, a.number, b.number)
    prove (members[0].set == members[1].set) == not crate.links.is_empty()
    prove is_counted_fairly(members[0], members, crate.allowance)
    prove is_counted_fairly(members[1], members, crate.allowance)
    prove if crate.links.is_empty() {
      not sizes_disagree(members[0].set, members, crate.allowance)
        and not sizes_disagree(members[1].set, members, crate.allowance)
    }

    prove not are_incompatible(members[0].counted, members[1].counted, crate.allowance)
    prove every side: Side {
      if could_be_from(a, side) and could_be_from(b, side) {
        fit_one_skeleton(members, [side, side], crate.allowance)
      }
    }
  }
}

// The model isn't so strict that nothing meets it. These are the two ends of one real femur.
pub proof fn a_broken_femur_is_truthful() {
  spec carcass = Carcass { millimeters_long: 8200, stage: 1 }
  spec hip = Piece {
    number: 1,
    bone: :femur,
    side: :left,
    portion: :head,
    maturity: :adult,
    measurement: :taken(200),
  }

  spec knee = Piece {
    number: 2,
    bone: :femur,
    side: :unknown,
    portion: :tail,
    maturity: :subadult,
    measurement: :taken(170),
  }

  claim came_from(hip, carcass, :left, :usual) and came_from(knee, carcass, :left, :usual)
  claim not share_a_zone(hip, knee)
}
