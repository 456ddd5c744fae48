// Makes up crates for the tests of the rules.
import random
import ./anatomy { Bone, Maturity, Portion, Side }
import ./crate { Crate }
import ./piece { Piece }
import ./proportions { Millimeters }

pub fn fossil(number: Int, bone: Bone, side: Side, portion: Portion = :whole) -> Piece {
  Piece { number, bone, side, portion }
}

// Numbers the pieces from 1.
pub fn crate_of(pieces: [Piece]) -> Crate {
  var crate = Crate("Test crate")
  for piece in pieces { _ = crate.add(piece) }
  crate
}

// With few kinds of bone, the pieces often overlap.
pub fn jumble(
  seed: u64,
  count: Size,
  bones: [Bone] = [Bone.femur, :tibia, :sacrum],
) -> List<Piece> {
  var rng = random.new(seed), pieces = List<Piece>()
  for number in 1..=count {
    bone = bones[rng.below(bones.size)]
    side = if bone.is_paired { [Side.left, :right, :unknown][rng.below(3)] } else { Side.midline }
    var made = fossil(number, bone, side, Portion.all[rng.below(Portion.all.size)])
    if rng.below(2) == 0 { made.maturity = Maturity.all[rng.below(Maturity.all.size)] }
    if rng.below(2) == 0 {
      usual = proportions.reference(bone, made.dimension())
      made.measurement = :taken(Millimeters(usual * (60 + rng.below(60)) / 100))
    }

    pieces.push(made)
  }

  pieces
}
