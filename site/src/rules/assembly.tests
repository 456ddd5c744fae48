import ./anatomy { Bone, Portion }
import ./link { Link }
import ./model
import ./piece { Piece }
import ./quarry { alone, articulated, dig, fit, fossil, jumble, linked_jumble, numbered, sets_of }
import ./witnesses { Witnesses }

fn found(pieces: [Piece], allowance: Allowance = :usual, links: [Link] = []) -> List<Grouping> {
  sets = sets_of(pieces, links, allowance)
  groupings(sets, Witnesses.find(sets).minimum())
}

expect found([]).map(it => it.numbers()) == [[]]

test "the parts of one bone go in one animal" {
  pieces = [
    numbered(1, :femur, :unknown, :head),
    numbered(2, :femur, :right, :tail),
    numbered(3, :femur, :unknown, :middle),
    numbered(4, :femur, :left),
  ]

  expect found(pieces).map(it => it.numbers()) == [[[1, 2, 3, 4]]]
  expect found(pieces)[0].animals[0].parts.map(part => part.side) == [:right, :right, :right, :left]
}

test "a loose end goes with the bone that it could complete" {
  pieces = [
    Piece { ..numbered(1, :ulna, :left), maturity: :juvenile },
    Piece { ..numbered(2, :femur, :right, :head), maturity: :adult },
    numbered(3, :femur, :unknown, :tail),
  ]

  expect found(pieces)[0].numbers() == [[1], [2, 3]]
  expect found(pieces)[0].animals[1].parts[1].side == :right
}

test "a piece that suits either animal is shown in each" {
  pieces = [numbered(1, :femur, :left), numbered(2, :femur, :left), numbered(3, :ulna, :left)]
  expect found(pieces).map(it => it.numbers()) == [[[1, 3], [2]], [[1], [2, 3]]]
}

test "three femurs of unknown side take two animals, though no two of them clash" {
  pieces = List.filled(3, fossil(:femur, :unknown))
  expect Witnesses.find(sets_of(pieces)).minimum() == 1
  expect found(pieces).all(grouping => grouping.animals.size == 2)
}

// Tries each piece in each animal on each side, and in an animal of its own.
fn can_fit(pieces: [Piece], animals: [Animal], most: Int, allowance: Allowance) -> Bool {
  [first, ..] = pieces else return true
  for placed in [Placed(alone(first), :left), Placed(alone(first), :right)] {
    for index in 0..animals.size {
      var tried = animals.map(animal => animal)
      if tried[index].add(placed) and can_fit(pieces[1..], tried, most, allowance) { return true }
    }

    if animals.size < most
        and can_fit(pieces[1..], animals + [Animal(placed, allowance)], most, allowance) {
      return true
    }

    if first.side != :unknown { break }
  }

  false
}

test "no grouping has fewer animals" (seed: u64, allowance: Allowance) {
  pieces = jumble(seed, Size(1 + seed % 10))
  all = found(pieces, allowance)
  count = all[0].animals.size
  expect not can_fit(pieces, [], count - 1, allowance)
  expect all.all(grouping => grouping.animals.size == count)
    and Set.of(all.map(it => it.numbers())).size == all.size
  expect count >= Witnesses.find(sets_of(pieces, [], allowance)).minimum()
}

test "without the search, merging finds one skeleton just when trying every way does" (
  seed: u64,
  allowance: Allowance,
) {
  pieces = jumble(seed, Size(1 + seed % 6))
  sets = sets_of(pieces, [], allowance)
  grouping = fully_merged(sets, seating.apart(sets)) else panic("an animal refused a piece")
  expect (grouping.numbers() == [pieces.map(piece => piece.number)])
    == can_fit(pieces, [], 1, allowance)
}

// On each of these the search goes wrong early, and only meets the dead end much later.
test "a hard crate of three real animals is drawn as three, in every grouping" {
  (seed, count) = each((85, 60), (157, 90), (1444, 90), (1742, 90), (442, 60), (483, 60), (973, 60))
  expect found(dig(u64(seed), 3, Size(count))).all(grouping => grouping.animals.size == 3)
}

test "six groupings are offered when there are plenty" {
  pieces = List.filled(3, fossil(:sacrum, :midline))
    + List.filled_by(4, index => fossil(Bone.all[3 + index], :left))
  expect found(pieces).size == 6
}

test "a large crate is grouped with no piece lost" {
  seed = each(1..4)
  grouping = found(jumble(u64(seed), 150, Bone.all))[0]
  expect grouping.numbers().flat_map(animal => animal).sorted() == List.filled_by(150, at => at + 1)
}

test "a full crate of unknown sides is grouped in time" {
  pieces = List.filled(200, fossil(:femur, :unknown, :head))
  expect found(pieces)[0].animals.size == 100
}

test "pieces that fit need one side for both, which can take another animal" {
  pieces = [
    numbered(1, :femur, :unknown, :head),
    numbered(2, :femur, :unknown, :middle_and_tail),
    numbered(3, :femur, :left, :head),
    numbered(4, :femur, :right, :tail),
  ]

  expect found(pieces).map(it => it.numbers()) == [[[1, 2, 3, 4]]]
  expect found(pieces, links: [fit(1, 2)]).map(it => it.numbers()) == [[[1, 2], [3, 4]]]
}

test "a set that nearly fits each of many animals gets its own" {
  var pieces = List<Piece>(), links = List<Link>()
  for _ in 0..40 {
    pieces.extend([fossil(:femur, :left, :head), fossil(:femur, :left, :tail)])
    links.push(fit(pieces.size - 1, pieces.size))
  }

  // Each of these two has room on the right of any of those, but they need a side each.
  pieces.append([Portion.head_and_middle, :middle_and_tail].map(it => fossil(:femur, :unknown, it)))
  links.push(articulated(81, 82))
  expect found(pieces, links: links).all(grouping => grouping.animals.size == 41)
}

test "without the search, each set can still have an animal" (seed: u64, allowance: Allowance) {
  sets = Sets(linked_jumble(seed, Size(1 + seed % 30), allowance))
  expect assemble(sets, seating.apart(sets))?.animals.size
    == Set.of(sets.members.map(it => it.set)).size
}

test "without the search, animals are put together until the model finds no two that can be" (
  seed: u64,
  allowance: Allowance,
) {
  crate = linked_jumble(seed, Size(1 + seed % 14), allowance)
  sets = Sets(crate)
  grouping = fully_merged(sets, seating.apart(sets)) else panic("an animal refused a piece")
  animals = grouping.animals.map(animal => animal.parts.map(part => part.member.piece))
  for later, animal in animals {
    expect not animals[..later].any(other => model.could_be_one_animal(other, animal, crate))
  }
}

test "only the groupings with the fewest animals are offered, each once" {
  sets =
    sets_of([numbered(1, :femur, :left), numbered(2, :femur, :left), numbered(3, :ulna, :left)])
  [one, other] = groupings(sets, 2) else panic("the ulna suits either femur")
  loose = assemble(sets, seating.apart(sets)) else panic("a set alone makes an animal")
  var kept = List<Grouping>()
  for grouping in [loose, one, loose, other, one] {
    keep_if_smallest(edit kept, grouping, it => it.numbers())
  }

  expect kept.map(it => it.numbers()) == [[[1, 3], [2]], [[1], [2, 3]]]
}
