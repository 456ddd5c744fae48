import ./anatomy { Bone }
import ./assembly
import ./link { Link }
import ./piece { Piece }
import ./proportions { Allowance }
import ./quarry { articulated, dig, fit, fossil, jumble, numbered, sets_of }

fn numbers(pieces: [Piece], links: [Link] = []) -> List<Int> {
  Witnesses.find(sets_of(pieces, links)).members.map(witness => witness.piece.number)
}

expect numbers([]) == []
expect numbers([numbered(1, :femur, :left, :head), numbered(2, :femur, :left, :tail)]).size == 1

test "a whole femur and two ends are two animals, and not three" {
  pieces = [
    numbered(1, :femur, :left, :head), numbered(2, :femur, :left),
    numbered(3, :femur, :left, :tail),
  ]
  expect numbers(pieces).size == 2 and numbers(pieces).has(2)
}

test "different kinds of evidence add up" {
  pieces = [
    Piece { ..numbered(1, :femur, :left), maturity: :adult },
    numbered(2, :tibia, :left),
    Piece { ..numbered(3, :femur, :left), maturity: :adult },
    Piece { ..numbered(4, :ulna, :right), maturity: :juvenile },
  ]

  expect numbers(pieces) == [1, 3, 4]
}

// Tries every choice of pieces.
fn plain_minimum(pieces: [Piece], allowance: Allowance) -> Int {
  [first, ..] = pieces else return 0
  clashing = pieces[1..].filter(other => are_incompatible(first, other, allowance))
  max(1 + plain_minimum(clashing, allowance), plain_minimum(pieces[1..], allowance))
}

test "no larger clique of incompatible pieces exists" (seed: u64, allowance: Allowance) {
  pieces = jumble(seed, Size(seed % 25))
  expect Witnesses.find(sets_of(pieces, [], allowance)).minimum()
    == plain_minimum(pieces, allowance)
}

// These were picked from many thousands, because the search meets their best cliques late: at steps
// 91, 185 and 3602. So they fail if its limit is cut, or if it gets worse at pruning.
test "a hard crate of ordinary size gets its highest minimum" {
  pieces = each(jumble(18819, 50, Bone.all), jumble(333, 60, Bone.all))
  expect plain_minimum(pieces, :tight) == 6
  expect Witnesses.find(sets_of(pieces, [], :tight)).minimum() == 6
}

test "a hard full crate gets its highest minimum" {
  pieces = dig(7333, 40, 200)
  expect Witnesses.find(sets_of(pieces, [], :tight)).minimum() == 12

  // There's no higher one, since twelve animals can hold it all.
  expect assembly.groupings(sets_of(pieces, [], :tight), 12)[0].animals.size == 12
}

test "forty-six left femurs in a full crate are found" {
  femurs = List.filled(46, fossil(:femur, :left))
  others = jumble(7, 150, Bone.all.filter(bone => bone != :femur))
  expect numbers(others + femurs).size == 46
}

test "a set is stood for by the piece that really clashes" {
  pieces = [
    numbered(1, :tibia, :left, :head),
    numbered(2, :tibia, :unknown, :middle_and_tail),
    numbered(3, :sacrum, :midline),
    numbered(4, :tibia, :left, :tail),
  ]

  expect numbers(pieces, [fit(1, 2), articulated(3, 4)]) == [2, 4]
}
