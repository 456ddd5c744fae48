// One proposed animal. No code can make one that has the same portion of a bone twice.
import ./anatomy { Side }
import ./meaning { could_be_from, is_measured, share_a_zone }
import ./piece { Piece, are_incompatible }
import ./proportions { Allowance, Lengths }

// A piece in its place on a skeleton. One of unknown side is given a side here, or three of the
// same femur could share an animal.
pub data Placed { piece: Piece, side: Side }
  where side != :unknown
    and piece.bone.can_be(side)
    and (piece.side == side or piece.side == :unknown)

// `if_unknown` is used only if the piece's own side isn't known.
pub fn Placed.new(piece: Piece, if_unknown: Side) -> Placed {
  claim result.piece == piece and could_be_from(piece, result.side)
  claim if could_be_from(piece, if_unknown) { result.side == if_unknown }

  if piece.side != :unknown { return Placed { piece, side: piece.side } }
  Placed { piece, side: if if_unknown == :right { :right } else { :left } }
}

pub fn Placed.is_guess(self) -> Bool { @piece.side == :unknown }

pub fn Placed.collides_with(self, other: Placed) -> Bool {
  @piece.bone == other.piece.bone
    and @side == other.side
    and @piece.portion.overlaps(other.piece.portion)
}

spec fn repeat_a_portion(a: Placed, b: Placed) -> Bool {
  a.piece.bone == b.piece.bone and a.side == b.side and share_a_zone(a.piece, b.piece)
}

pub type Animal { pub readonly parts: List<Placed>, pub readonly allowance: Allowance }
  claim @parts.size > 0
  claim every later in 0..@parts.size {
    every earlier in 0..later { not repeat_a_portion(@parts[earlier], @parts[later]) }
  }
  claim every later in 0..@parts.size {
    every earlier in 0..later {
      not are_incompatible(@parts[earlier].piece, @parts[later].piece, @allowance)
    }
  }

pub fn Animal.new(first: Placed, allowance: Allowance) -> Animal {
  claim result.parts == [first] and result.allowance == allowance

  Animal { parts: [first], allowance }
}

// The piece's place is free, and it clashes with nothing that's there.
pub spec fn Animal.would_fit(self, placed: Placed) -> Bool {
  every part in @parts {
    not repeat_a_portion(part, placed)
      and not are_incompatible(part.piece, placed.piece, @allowance)
  }
}

fn Animal.accepts(self, placed: Placed) -> Bool {
  @parts.all(
    part => not part.collides_with(placed)
      and not are_incompatible(part.piece, placed.piece, @allowance)
  )
}

// Returns false, and changes nothing, if the piece doesn't belong.
pub fn Animal.add(edit self, placed: Placed) -> Bool {
  claim result == (old self).would_fit(placed)
  claim @parts == if result { old @parts + [placed] } else { old @parts }
  claim @allowance == old @allowance

  if not @accepts(placed) { return false }
  @parts.push(placed)
  true
}

pub fn Animal.has_room_for(self, piece: Piece) -> Bool {
  claim result == any placed: Placed { placed.piece == piece and @would_fit(placed) }

  @accepts(Placed(piece, :left)) or @accepts(Placed(piece, :right))
}

pub fn Animal.has(self, number: Int) -> Bool { @parts.any(part => part.piece.number == number) }

// The body lengths that suit every measured piece, or none if no piece has been measured.
pub fn Animal.body_lengths(self) -> Lengths? {
  claim (result is none) == every part in @parts { not is_measured(part.piece) }
  claim if result is some(shared) {
    every part in @parts {
      if part.piece.body_lengths(@allowance) is some(own) {
        own.low <= shared.low and shared.high <= own.high
      }
    }
  }

  // Pieces that agree two at a time always leave a length that suits them all.
  claim if result is some(shared) { shared.low <= shared.high }

  // No two parts clash, so no range begins after another has ended.
  prove every a in @parts {
    every b in @parts {
      if a.piece.body_lengths(@allowance) is some(one)
          and b.piece.body_lengths(@allowance) is some(other) {
        one.low <= other.high
      }
    }
  }

  ranges = @parts.filter_map(part => part.piece.body_lengths(@allowance))

  Lengths {
    low: try ranges.map(range => range.low).max(),
    high: try ranges.map(range => range.high).min(),
  }
}
