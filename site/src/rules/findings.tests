import codec
import json
import random
import sha256
import ./anatomy { Bone, Maturity, Portion }
import ./doubts
import ./model
import ./piece { Piece }
import ./practice { Practice, reading }
import ./proportions { Allowance }
import ./quarry { articulated, crate_of, dig, jumble, legs, linked_dig, linked_jumble, numbered }

fn measured(crate: Crate) -> Crate {
  var result = copy crate
  for piece in crate.pieces {
    if reading(crate, piece) is some(millimeters) {
      result.measure(piece.number, :taken(millimeters))
    }
  }

  result
}

fn summary(crate: Crate) -> (Verdict, Size, Size) {
  findings = examine(crate)
  (findings.verdict(), findings.minimum(), findings.animals_drawn())
}

expect summary(Crate()) == (:empty, 0, 0)
expect summary(Practice.bonebed.crate()) == (:several, 2, 2)
expect summary(measured(Practice.bonebed.crate())) == (:several, 3, 3)
expect summary(Practice.broken_leg.crate()) == (:one_animal, 1, 1)
expect summary(measured(Practice.broken_leg.crate())) == (:one_animal, 1, 1)
expect summary(measured(Practice.worn_shins.crate())) == (:awkward_fit, 1, 2)

test "any part of one real skeleton is advised as one animal" (seed: u64, allowance: Allowance) {
  var crate = crate_of(dig(seed, 1, Size(1 + seed % 66)))
  crate.allowance = allowance
  expect summary(crate) == (:one_animal, 1, 1)
}

// The seeds are fixed, because the search for groupings may give up on a rare crate.
test "sixty pieces of a few real animals are drawn as no more than that many" {
  animals = each(2..5)
  for seed in 0..40 {
    (_, minimum, drawn) = summary(crate_of(dig(u64(seed), Size(animals), 60)))
    expect 2 <= minimum <= drawn <= animals
  }
}

test "every piece of three whole animals is drawn on three skeletons" {
  expect summary(crate_of(dig(20, 3, 200))) == (:several, 3, 3)
}

// The fuller the skeletons, the fewer ways there are to fit the pieces, and the harder the search.
// It still gives up on one such crate in several thousand, which a long run with --for can meet.
test "a crate of real animals is drawn as no more than that many, however complete they are" (
  seed: u64,
  allowance: Allowance,
) {
  set_time_limit(2m)
  animals = Size(2 + seed % 6)
  count = Size(200 - seed / 6 % 3 * 50)
  var crate = crate_of(dig(seed, animals, count))
  crate.allowance = allowance
  (_, minimum, drawn) = summary(crate)
  expect 2 <= minimum <= drawn <= animals
}

fn expect_links_kept(crate: Crate, grouping: Grouping) {
  parts = grouping.animals.flat_map(animal => animal.parts.map(part => part))
  expect parts.map(part => part.member.piece).sorted_by(piece => piece.number) == crate.pieces
  sides = Map.of(parts, part => (part.member.piece.number, part.side))
  for link in crate.links {
    expect grouping.animal_of(link.first) == grouping.animal_of(link.second)
    if link.bond == :fit { expect sides.get(link.first) == sides.get(link.second) }
  }
}

test "a linked crate gets the model's minimum, and its fewest animals" (
  seed: u64,
  allowance: Allowance,
) {
  crate = linked_jumble(seed, Size(2 + seed % 7), allowance)
  findings = examine(crate)
  expect findings.minimum() == model.minimum(crate.pieces, crate)
  expect findings.animals_drawn() == model.fewest_animals(crate.pieces, [], crate)
  for grouping in findings.groupings { expect_links_kept(crate, grouping) }
}

// The seeds are fixed, because the search for groupings may give up on a rare crate.
test "true links are accepted and kept, and never make more animals than there were" {
  (animals, percent) = (each(1..=5), each(20, 60, 100))
  for seed in 0..6 {
    crate = linked_dig(u64(seed), Size(animals), Size(200 - 30 * seed), percent)
    findings = examine(crate)
    expect findings.minimum() <= findings.animals_drawn() <= animals
    for grouping in findings.groupings { expect_links_kept(crate, grouping) }
  }
}

test "legs of unknown side are drawn two or more to a skeleton" {
  (count, most) = each((40, 20), (38, 19), (36, 16))
  crate = legs(Size(count))
  findings = examine(crate)
  expect findings.minimum() == 1 and findings.animals_drawn() <= most
  for grouping in findings.groupings {
    expect grouping.animals.size == findings.animals_drawn()
    expect_links_kept(crate, grouping)
  }
}

// Forty legs, of which a few pieces are given a side or a maturity, and a few are lost.
fn worn_legs(seed: u64) -> Crate {
  var crate = legs(40), rng = random.new(seed)
  for piece in copy crate.pieces {
    match rng.below(60) {
      0 => crate.remove(piece.number)
      1 => _ = crate.correct(Piece { ..piece, side: [Side.left, :right][rng.below(2)] })
      2 => _ = crate.correct(Piece { ..piece, maturity: [Maturity.juvenile, :adult][rng.below(2)] })
      else => continue
    }
  }

  crate
}

test "no grouping has two animals that could be one, even where the search gives up" {
  set_time_limit(2m)
  crate = worn_legs(u64(each(0..12)))
  findings = examine(crate)
  for grouping in findings.groupings {
    expect grouping.animals.size == findings.animals_drawn()
    expect_links_kept(crate, grouping)
    animals = grouping.animals.map(animal => animal.parts.map(part => part.member.piece))
    for later, animal in animals {
      expect not animals[..later].any(other => model.could_be_one_animal(other, animal, crate))
    }
  }
}

test "a file with nearly the most links that a crate can have is read and grouped" {
  var pieces = List<Piece>(), links = List<Link>()
  for _ in 0..3 {
    first = pieces.size + 1
    for bone in Bone.all {
      for portion in [Portion.head, :middle, :tail] {
        for side in if bone.is_paired { [Side.unknown, :unknown][..] } else { [Side.midline][..] } {
          number = pieces.size + 1
          pieces.push(numbered(number, bone, side, portion))
          for earlier in first..number { links.push(articulated(earlier, number)) }
        }
      }
    }
  }

  spelled = links.map(
    link => json.fill(`{"first": ?, "second": ?, "bond": "articulated"}`, link.first, link.second)
  )
  crate = json.decode<Crate>(
    json.encode(crate_of(pieces)).replace(`"links":[`, `"links":[` + spelled.join(","))
  )
  expect crate.links.size == 6435 and summary(crate) == (:several, 3, 3)
}

// All that the rules say about a crate, as text.
fn outline(pieces: [Piece], allowance: Allowance) -> Text {
  var crate = crate_of(pieces)
  crate.allowance = allowance
  findings = examine(crate)
  drawn = findings.groupings.map(
    grouping => grouping.animals
      .map(
        animal => animal.parts.map(part => "{part.member.piece.number}{part.side.name}").join(" ")
      )
      .join(",")
  )
  asked = doubts.next_doubt(findings.sets(), findings.groupings[0])
    .map(it => "{it.first.number} {it.second.number} {it.kinship.name}")
  witnesses = findings.witnesses.members.map(it => "{it.piece.number}").join(" ")
  "{witnesses}|{drawn.join(";")}|{asked else ""}|{doubts.count_waiting(findings.sets())}"
}

// The hash is from the release before links.
test "crates without links keep their witnesses, groupings and questions" {
  var all = ""
  for seed in 0..60 {
    allowance = Allowance.all[seed % 3]
    all.add(outline(jumble(u64(seed), Size(seed)), allowance))
    all.add(outline(dig(u64(seed), Size(1 + seed % 5), Size(3 * seed)), allowance))
  }

  expect codec.hex(sha256.sha256(all))[..16] == "1c758afbc5240cf6"
}
