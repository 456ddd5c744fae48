// Makes up crates for the tests of the rules.
import random
import ./anatomy { Bone, Maturity, Portion, Side }
import ./crate { Crate }
import ./link { Link }
import ./member { Member }
import ./piece { Piece }
import ./proportions { Allowance, Millimeters }
import ./sets { Sets }

// A piece that has no number yet. A crate gives it one.
pub fn fossil(bone: Bone, side: Side, portion: Portion = :whole) -> Piece {
  Piece { number: 0, bone, side, portion }
}

// The same, for a test that goes by the piece's number.
pub fn numbered(number: Int, bone: Bone, side: Side, portion: Portion = :whole) -> Piece {
  Piece { number, bone, side, portion }
}

// A piece with no links.
pub fn alone(piece: Piece) -> Member {
  Member { piece, counted: piece, set: Size(piece.number), mended_bone: Size(piece.number) }
}

pub fn fit(first: Int, second: Int) -> Link { Link { first, second, bond: :fit } }

pub fn articulated(first: Int, second: Int) -> Link { Link { first, second, bond: :articulated } }

// Numbers the pieces from 1.
pub fn crate_of(pieces: [Piece], links: [Link] = []) -> Crate {
  var crate = Crate("Test crate")
  for piece in pieces { _ = crate.add(piece) }
  for link in links {
    if crate.link(link) is not none { panic("a test's link was refused") }
  }

  crate
}

pub fn sets_of(pieces: [Piece], links: [Link] = [], allowance: Allowance = :usual) -> Sets {
  var crate = crate_of(pieces, links)
  crate.allowance = allowance
  Sets(crate)
}

// With few kinds of bone, the pieces often overlap.
pub fn jumble(
  seed: u64,
  count: Size,
  bones: [Bone] = [Bone.femur, :tibia, :sacrum],
) -> List<Piece> {
  var rng = random.new(seed), pieces = List<Piece>()
  for number in 1..=count {
    bone = bones[rng.below(bones.size)]
    side = if bone.is_paired { [Side.left, :right, :unknown][rng.below(3)] } else { Side.midline }
    var made = numbered(number, bone, side, Portion.all[rng.below(Portion.all.size)])
    if rng.below(2) == 0 { made.maturity = Maturity.all[rng.below(Maturity.all.size)] }
    if rng.below(2) == 0 {
      usual = proportions.reference(bone, made.dimension())
      made.measurement = :taken(Millimeters(usual * (60 + rng.below(60)) / 100))
    }

    pieces.push(made)
  }

  pieces
}

// Links that pay no heed to the rules, except that most fits are between pieces of the same bone.
pub fn random_links(seed: u64, pieces: [Piece], tries: Size) -> List<Link> {
  var rng = random.new(~seed), links = List<Link>()
  for _ in 0..tries {
    a = pieces[rng.below(pieces.size)]
    b = pieces[rng.below(pieces.size)]
    if a == b { continue }
    is_fit = rng.below(8) < if a.bone == b.bone { 6 } else { 1 }
    links.push(if is_fit { fit(a.number, b.number) } else { articulated(a.number, b.number) })
  }

  links
}

// A jumble with whichever random links it accepts. Half have only femurs, which fit more often.
pub fn linked_jumble(seed: u64, count: Size, allowance: Allowance) -> Crate {
  var crate =
    crate_of(if seed / 16 % 2 == 0 { jumble(seed, count) } else { jumble(seed, count, [:femur]) })
  crate.allowance = allowance
  for link in random_links(seed, crate.pieces, Size(seed / 32 % 3) * count / 2 + 1) {
    _ = crate.link(link)
  }

  crate
}

const ways_to_break: List<List<Portion>> = [
  [:whole],
  [:whole],
  [:head, :middle_and_tail],
  [:head_and_middle, :tail],
  [:head, :middle, :tail],
]

// Up to `count` pieces from this many real animals, truthfully described, with some facts unknown.
pub fn dig(seed: u64, animals: Size, count: Size) -> List<Piece> {
  excavate(seed, animals, count).map(find => find.piece)
}

// The same as a crate, in which about this percentage of the pieces have been given a true link.
pub fn linked_dig(seed: u64, animals: Size, count: Size, percent: Int) -> Crate {
  finds = excavate(seed, animals, count)
  var rng = random.new(~seed), links = List<Link>()
  for at, find in finds {
    kin = finds[..at].filter(other => other.animal == find.animal)
    if kin.is_empty() or rng.below(100) >= percent { continue }
    mate = kin.first_where(other => other.piece.bone == find.piece.bone and other.side == find.side)
    links.push(match mate {
      some(other) => fit(other.piece.number, find.piece.number)
      none => articulated(kin[rng.below(kin.size)].piece.number, find.piece.number)
    })
  }

  crate_of(finds.map(find => find.piece), links)
}

// A piece, and where it really came from.
data Find { piece: Piece, animal: Size, side: Side }

fn excavate(seed: u64, animals: Size, count: Size) -> List<Find> {
  var rng = random.new(seed), finds = List<Find>()
  for animal in 0..animals { finds.append(broken_skeleton(animal, edit rng)) }
  rng.shuffle(edit finds)
  finds.truncate(count)
  for at in 0..finds.size { finds[at].piece.number = at + 1 }
  finds
}

fn broken_skeleton(animal: Size, edit rng: random.Rng) -> List<Find> {
  percent_of_table = 45 + rng.below(70)
  stage = rng.below(3)
  var finds = List<Find>()
  for bone in Bone.all {
    for side in [Side.left, :right, :midline].filter(it => bone.can_be(it)) {
      for portion in ways_to_break[rng.below(ways_to_break.size)] {
        var made = fossil(bone, side, portion)
        if bone.is_paired and rng.below(4) == 0 { made.side = :unknown }
        if rng.below(3) > 0 { made.maturity = Maturity.all[stage + rng.below(2)] }
        if rng.below(3) > 0 {
          usual = proportions.reference(bone, made.dimension())
          made.measurement = :taken(Millimeters((usual * percent_of_table + 50) / 100))
        }

        finds.push(Find { piece: made, animal, side })
      }
    }
  }

  finds
}

const leg_forms: List<List<Portion>> = [
  [:whole],
  [:head, :middle],
  [:middle, :tail],
  [:head],
  [:tail],
]

// Legs of unknown side, each a set, whose bones take five forms in turn.
pub fn legs(count: Size) -> Crate {
  var pieces = List<Piece>(), links = List<Link>()
  for at in 0..count * 3 {
    bone = [Bone.femur, :tibia, :fibula][at % 3]
    for part, portion in leg_forms[at % 5] {
      pieces.push(fossil(bone, :unknown, portion))
      if part > 0 {
        links.push(fit(pieces.size - 1, pieces.size))
      } else if bone != :femur {
        links.push(articulated(pieces.size - 1, pieces.size))
      }
    }
  }

  crate_of(pieces, links)
}
