// Decides whether each set can go on one skeleton, by choosing its unknown sides. Unlike the search
// in seating.stet, this never gives up, and it's proved not to miss a way.
import ./anatomy { Bone, Side }
import ./meaning { can_share_a_skeleton, could_be_from }
import ./member { Member }

// With the pieces on these sides, no set fills a place twice, and pieces that fit share a side.
pub spec fn fit_set_by_set(members: [Member], sides: [Side]) -> Bool {
  sides.size == members.size and every at in 0..members.size { has_own_place(members, sides, at) }
}

// This piece could be from its side, and no earlier one of its set is in the way.
spec fn has_own_place(members: [Member], sides: [Side], at: Int) -> Bool {
  require 0 <= at < members.size and sides.size == members.size

  could_be_from(members[at].counted, sides[at]) and every earlier in 0..at {
    members[earlier].set != members[at].set
      or can_share_a_skeleton(members[earlier], sides[earlier], members[at], sides[at])
  }
}

// One kind of bone, in one set.
data Lot { set: Size, bone: Bone }

fn lot_of(member: Member) -> Lot { Lot { set: member.set, bone: member.piece.bone } }

// A side for each piece, or none if there's no way to fit them all.
pub fn find_sides(members: [Member]) -> List<Side>? {
  claim match result {
    some(sides) => fit_set_by_set(members, sides)
    none => every sides: List<Side> { not fit_set_by_set(members, sides) }
  }

  // One lot's sides don't affect another's, and a bone has only six places, so this is quick.
  var sides = members.map(member => member.counted.side), done = Set<Lot>()
  for next, member in members {
    invariant every at in 0..members.size {
      if done.has(lot_of(members[at])) { has_own_place(members, sides, at) } else { at >= next }
    }

    lot = lot_of(member)
    if done.has(lot) { continue }
    if not place_the_rest(members, lot, next, edit sides) { return none }
    done.add(lot)
  }

  sides
}

// Tries every way to give sides to this lot's pieces, from position `from` on.
fn place_the_rest(members: [Member], lot: Lot, from: Size, edit sides: List<Side>) -> Bool {
  proved require from <= members.size and sides.size == members.size
  claim sides.size == members.size
  claim every at in 0..members.size {
    if at < from or lot_of(members[at]) != lot { sides[at] == (old sides)[at] }
  }

  claim if result {
    every at in from..members.size {
      if lot_of(members[at]) == lot { has_own_place(members, sides, at) }
    }
  }

  claim if not result {
    every other: List<Side> { not completes(other, old sides, members, lot, from) }
  }

  member = members.get(from) else return true
  if lot_of(member) != lot { return place_the_rest(members, lot, from + 1, edit sides) }
  known = member.counted.side
  choices: List<Side> = if known == :unknown { [:left, :right] } else { [known] }
  for tried, side in choices {
    invariant every at in 0..members.size {
      if at < from or lot_of(members[at]) != lot { sides[at] == (old sides)[at] }
    }

    invariant every other: List<Side> {
      if completes(other, old sides, members, lot, from) { not choices[..tried].has(other[from]) }
    }

    if is_ruled_out(members, sides, from, side) { continue }
    sides[from] = side
    if place_the_rest(members, lot, from + 1, edit sides) { return true }
  }

  false
}

// Whether an earlier piece has the place that this one would need, or fits it from the other side.
fn is_ruled_out(members: [Member], sides: [Side], at: Size, side: Side) -> Bool {
  member = members[at]
  for earlier, rival in members[..at] {
    if lot_of(rival) != lot_of(member) { continue }
    if sides[earlier] == side and rival.piece.portion.overlaps(member.piece.portion) { return true }
    if sides[earlier] != side and rival.mended_bone == member.mended_bone { return true }
  }

  false
}

// `other` gives every piece its own place, and keeps the sides that this lot has had so far.
spec fn completes(other: [Side], chosen: [Side], members: [Member], lot: Lot, from: Int) -> Bool {
  require from <= members.size and chosen.size == members.size

  fit_set_by_set(members, other) and every at in 0..from {
    if lot_of(members[at]) == lot { other[at] == chosen[at] }
  }
}

// The same pieces as one set, which asks whether one skeleton could hold them all.
pub fn as_one_set(members: [Member]) -> List<Member> {
  members.map(member => Member { ..member, set: 0 })
}
