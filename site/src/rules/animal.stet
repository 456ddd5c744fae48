// One proposed animal. No code can make one that has the same portion of a bone twice.
import ./anatomy { Side }
import ./meaning { could_be_from, is_measured, share_a_zone }
import ./member { Member }
import ./piece { Piece, are_incompatible }
import ./proportions { Allowance, Lengths }
import ./sides { find_sides, fit_set_by_set }

// A piece in its place on a skeleton. One of unknown side is given a side here, or three of the
// same femur could share an animal.
pub data Placed { member: Member, side: Side }
  where side != :unknown
    and member.counted.bone.can_be(side)
    and (member.counted.side == side or member.counted.side == :unknown)

// `if_unknown` is used only if neither the piece's own side is known, nor that of one that it fits.
pub fn Placed.new(member: Member, if_unknown: Side) -> Placed {
  claim result.member == member and could_be_from(member.counted, result.side)
  claim if could_be_from(member.counted, if_unknown) { result.side == if_unknown }

  if member.counted.side != :unknown { return Placed { member, side: member.counted.side } }
  Placed { member, side: if if_unknown == :right { :right } else { :left } }
}

pub fn Placed.is_guess(self) -> Bool { @member.counted.side == :unknown }

pub fn Placed.collides_with(self, other: Placed) -> Bool {
  @member.piece.bone == other.member.piece.bone
    and @side == other.side
    and @member.piece.portion.overlaps(other.member.piece.portion)
}

spec fn repeat_a_portion(a: Placed, b: Placed) -> Bool {
  a.member.piece.bone == b.member.piece.bone
    and a.side == b.side
    and share_a_zone(a.member.piece, b.member.piece)
}

pub type Animal { pub readonly parts: List<Placed>, pub readonly allowance: Allowance }
  claim @parts.size > 0
  claim every later in 0..@parts.size {
    every earlier in 0..later { not repeat_a_portion(@parts[earlier], @parts[later]) }
  }
  claim every later in 0..@parts.size {
    every earlier in 0..later {
      not are_incompatible(@parts[earlier].member.counted, @parts[later].member.counted, @allowance)
    }
  }

pub fn Animal.new(first: Placed, allowance: Allowance) -> Animal {
  claim result.parts == [first] and result.allowance == allowance

  Animal { parts: [first], allowance }
}

// The piece's place is free, and it clashes with nothing that's there.
pub spec fn Animal.would_fit(self, placed: Placed) -> Bool {
  every part in @parts {
    not repeat_a_portion(part, placed)
      and not are_incompatible(part.member.counted, placed.member.counted, @allowance)
  }
}

fn Animal.accepts(self, placed: Placed) -> Bool {
  @parts.all(
    part => not part.collides_with(placed)
      and not are_incompatible(part.member.counted, placed.member.counted, @allowance)
  )
}

// Returns false, and changes nothing, if the piece doesn't belong.
pub fn Animal.add(edit self, placed: Placed) -> Bool {
  claim result == (old self).would_fit(placed)
  claim @parts == if result { old @parts + [placed] } else { old @parts }
  claim @allowance == old @allowance

  if not @accepts(placed) { return false }
  @parts.push(placed)
  true
}

// Whether a whole set could be added, with the animal's own pieces staying where they are.
pub fn Animal.has_room_for(self, set: [Member]) -> Bool {
  claim result == any sides: List<Side> {
    fit_set_by_set(set, sides) and every at, member in set { @would_fit(Placed(member, sides[at])) }
  }

  var narrowed = List<Member>()
  for at, member in set {
    invariant narrowed.size == at and every index, it in narrowed { @is_narrowed(it, set[index]) }

    narrowed.push(@narrow_side(member) else return false)
  }

  find_sides(narrowed) is not none
}

// It's the same piece, and could be from just the sides that the animal has open for it.
spec fn Animal.is_narrowed(self, it: Member, member: Member) -> Bool {
  it.piece == member.piece
    and it.set == member.set
    and it.mended_bone == member.mended_bone
    and every side: Side {
      could_be_from(it.counted, side)
        == (could_be_from(member.counted, side) and @would_fit(Placed(member, side)))
    }
}

// Counts the piece as from the one side that's open to it, unless both are. It's none if neither
// is.
fn Animal.narrow_side(self, member: Member) -> Member? {
  claim match result {
    some(it) => @is_narrowed(it, member)
    none => every side: Side { not @would_fit(Placed(member, side)) }
  }

  (one, other) = (Placed(member, :left), Placed(member, :right))
  side = match (@accepts(one), @accepts(other)) {
    (true, true) => member.counted.side
    (true, false) => one.side
    (false, true) => other.side
    (false, false) => return none
  }

  Member { ..member, counted: Piece { ..member.counted, side } }
}

pub fn Animal.has(self, number: Int) -> Bool {
  @parts.any(part => part.member.piece.number == number)
}

// The body lengths that suit every measured piece, or none if no piece's size counts.
pub fn Animal.body_lengths(self) -> Lengths? {
  claim (result is none) == every part in @parts { not is_measured(part.member.counted) }
  claim if result is some(shared) {
    every part in @parts {
      if part.member.counted.body_lengths(@allowance) is some(own) {
        own.low <= shared.low and shared.high <= own.high
      }
    }
  }

  // Pieces that agree two at a time always leave a length that suits them all.
  claim if result is some(shared) { shared.low <= shared.high }

  // No two parts clash, so no range begins after another has ended.
  prove every a in @parts {
    every b in @parts {
      if a.member.counted.body_lengths(@allowance) is some(one)
          and b.member.counted.body_lengths(@allowance) is some(other) {
        one.low <= other.high
      }
    }
  }

  ranges = @parts.filter_map(part => part.member.counted.body_lengths(@allowance))

  Lengths {
    low: try ranges.map(range => range.low).max(),
    high: try ranges.map(range => range.high).min(),
  }
}
