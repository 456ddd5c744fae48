// Makes up crates for the tests of the rules.
import random
import ./anatomy { Bone, Maturity, Portion, Side }
import ./crate { Crate }
import ./link { Link }
import ./piece { Piece }
import ./proportions { Allowance, Millimeters }
import ./sets { Sets }

pub fn fossil(number: Int, bone: Bone, side: Side, portion: Portion = :whole) -> Piece {
  Piece { number, bone, side, portion }
}

pub fn fit(first: Int, second: Int) -> Link { Link { first, second, bond: :fit } }

pub fn articulated(first: Int, second: Int) -> Link { Link { first, second, bond: :articulated } }

// Numbers the pieces from 1.
pub fn crate_of(pieces: [Piece], links: [Link] = []) -> Crate {
  var crate = Crate("Test crate")
  for piece in pieces { _ = crate.add(piece) }
  for link in links {
    if crate.link(link) is not none { panic("a test's link was refused") }
  }

  crate
}

pub fn sets_of(pieces: [Piece], links: [Link] = [], allowance: Allowance = :usual) -> Sets {
  var crate = crate_of(pieces, links)
  crate.allowance = allowance
  Sets(crate)
}

// With few kinds of bone, the pieces often overlap.
pub fn jumble(
  seed: u64,
  count: Size,
  bones: [Bone] = [Bone.femur, :tibia, :sacrum],
) -> List<Piece> {
  var rng = random.new(seed), pieces = List<Piece>()
  for number in 1..=count {
    bone = bones[rng.below(bones.size)]
    side = if bone.is_paired { [Side.left, :right, :unknown][rng.below(3)] } else { Side.midline }
    var made = fossil(number, bone, side, Portion.all[rng.below(Portion.all.size)])
    if rng.below(2) == 0 { made.maturity = Maturity.all[rng.below(Maturity.all.size)] }
    if rng.below(2) == 0 {
      usual = proportions.reference(bone, made.dimension())
      made.measurement = :taken(Millimeters(usual * (60 + rng.below(60)) / 100))
    }

    pieces.push(made)
  }

  pieces
}

// Links that pay no heed to the rules, except that most fits are between pieces of the same bone.
pub fn random_links(seed: u64, pieces: [Piece], tries: Size) -> List<Link> {
  var rng = random.new(~seed), links = List<Link>()
  for _ in 0..tries {
    a = pieces[rng.below(pieces.size)]
    b = pieces[rng.below(pieces.size)]
    if a == b { continue }
    is_fit = rng.below(8) < if a.bone == b.bone { 6 } else { 1 }
    links.push(if is_fit { fit(a.number, b.number) } else { articulated(a.number, b.number) })
  }

  links
}

// A jumble with whichever random links it accepts. Half have only femurs, which fit more often.
pub fn linked_jumble(seed: u64, count: Size, allowance: Allowance) -> Crate {
  var crate = crate_of(if seed / 16 % 2 == 0 { jumble(seed, count) } else { jumble(seed, count, [:femur]) })
  crate.allowance = allowance
  for link in random_links(seed, crate.pieces, Size(seed / 32 % 3) * count / 2 + 1) { _ = crate.link(link) }
  crate
}

const ways_to_break: List<List<Portion>> = [
  [:whole],
  [:whole],
  [:head, :middle_and_tail],
  [:head_and_middle, :tail],
  [:head, :middle, :tail],
]

// Up to `count` pieces from this many real animals, truthfully described, with some facts unknown.
pub fn dig(seed: u64, animals: Size, count: Size) -> List<Piece> {
  var rng = random.new(seed), pieces = List<Piece>()
  for _ in 0..animals { pieces.append(broken_skeleton(edit rng)) }
  rng.shuffle(edit pieces)
  List.filled_by(min(count, pieces.size), at => Piece { ..pieces[at], number: at + 1 })
}

fn broken_skeleton(edit rng: random.Rng) -> List<Piece> {
  percent_of_table = 45 + rng.below(70)
  stage = rng.below(3)
  var pieces = List<Piece>()
  for bone in Bone.all {
    for side in [Side.left, :right, :midline].filter(it => bone.can_be(it)) {
      for portion in ways_to_break[rng.below(ways_to_break.size)] {
        var made = fossil(0, bone, side, portion)
        if bone.is_paired and rng.below(4) == 0 { made.side = :unknown }
        if rng.below(3) > 0 { made.maturity = Maturity.all[stage + rng.below(2)] }
        if rng.below(3) > 0 {
          usual = proportions.reference(bone, made.dimension())
          made.measurement = :taken(Millimeters((usual * percent_of_table + 50) / 100))
        }

        pieces.push(made)
      }
    }
  }

  pieces
}
