// One piece of bone from the crate, and the evidence that can set two pieces apart.
import ./anatomy { Bone, Maturity, Portion, Side }
import ./meaning { are_known_repeats, are_parts_of_a_bone, are_stages_apart, is_measured }
import ./proportions { Allowance, Dimension, Lengths, Millimeters }

pub type Measurement = not_yet | impossible | taken(Millimeters)

pub data Piece {
  key number: Int,
  bone: Bone,
  side: Side,
  portion: Portion,
  maturity: Maturity = :unknown,
  measurement: Measurement = :not_yet,
  note: Text = "",
} where bone.can_be(side)

pub fn Piece.dimension(self) -> Dimension {
  // Nobody is asked to measure a part that's missing, or a width where the full length is there.
  claim (result == :length) == (@portion == :whole)
  claim if result is :width(zone) { @portion.has(zone) }

  proportions.dimension_for(@portion)
}

// How long an animal with this piece could have been, or none if the piece hasn't been measured.
pub fn Piece.body_lengths(self, allowance: Allowance) -> Lengths? {
  :taken(measured) = @measurement else return none
  reference = proportions.reference(@bone, @dimension())
  proportions.body_lengths(measured, reference, allowance.percent(@dimension()))
}

// Why two pieces can't have come from one animal.
pub table Clash | label: Str {
  duplicate     | "Duplicate"
  maturity      | "Maturity"
  size          | "Size"
}

pub fn clash(a: Piece, b: Piece, allowance: Allowance) -> Clash? {
  // The kind that's named is true of the pair, and no duplicate or gap in maturity is missed.
  // truth.stet says which sizes clash.
  claim (result == :duplicate) == are_known_repeats(a, b)
  claim (result == :maturity) == (are_stages_apart(a, b) and not are_known_repeats(a, b))
  claim if result == :size { is_measured(a) and is_measured(b) }

  if are_duplicates(a, b) { return :duplicate }
  if differ_in_maturity(a, b) { return :maturity }
  if differ_in_size(a, b, allowance) { return :size }
  none
}

pub fn are_incompatible(a: Piece, b: Piece, allowance: Allowance) -> Bool {
  // Most other claims are stated in this, so it has its own.
  claim if are_known_repeats(a, b) or are_stages_apart(a, b) { result }
  claim if result {
    are_known_repeats(a, b) or are_stages_apart(a, b) or (is_measured(a) and is_measured(b))
  }

  clash(a, b, allowance) is not none
}

// A piece of unknown side duplicates nothing, since it may be from the other side.
fn are_duplicates(a: Piece, b: Piece) -> Bool {
  a.bone == b.bone and a.side == b.side and a.side != :unknown and a.portion.overlaps(b.portion)
}

// The bones of one animal mature at different rates, so neighboring stages can go together.
pub fn differ_in_maturity(a: Piece, b: Piece) -> Bool {
  a.maturity.stage is some(one) and b.maturity.stage is some(other) and (one - other).abs() > 1
}

pub fn differ_in_size(a: Piece, b: Piece, allowance: Allowance) -> Bool {
  a.body_lengths(allowance) is some(one)
    and b.body_lengths(allowance) is some(other)
    and not one.meets(other)
}

// Whether the two could be parts of the very same bone.
pub fn could_join(a: Piece, b: Piece, allowance: Allowance) -> Bool {
  claim result == (are_parts_of_a_bone(a, b) and not are_incompatible(a, b, allowance))

  a.bone == b.bone
    and (a.side == b.side or a.side == :unknown or b.side == :unknown)
    and not a.portion.overlaps(b.portion)
    and not are_incompatible(a, b, allowance)
}

pub proof fn clashes_go_both_ways(a: Piece, b: Piece, allowance: Allowance) {
  claim clash(a, b, allowance) == clash(b, a, allowance)
}
