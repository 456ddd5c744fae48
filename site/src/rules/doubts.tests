import ./assembly { groupings }
import ./link { Link }
import ./model
import ./quarry { articulated, fit, jumble, linked_jumble, numbered, sets_of }

fn asked(pieces: [Piece], links: [Link] = []) -> (Int, Int, Kinship)? {
  sets = sets_of(pieces, links)
  doubt = try next_doubt(sets, groupings(sets, 1)[0])
  (doubt.first.number, doubt.second.number, doubt.kinship)
}

test "ends of one bone are asked about first, and then a left and a right" {
  pieces = [
    numbered(1, :ulna, :left),
    numbered(2, :femur, :left, :head),
    numbered(3, :femur, :right),
    numbered(4, :femur, :left, :tail),
  ]

  expect asked(pieces) == (2, 4, :one_bone)
  expect asked(pieces[..3]) == (2, 3, :left_and_right)
  expect asked(pieces[..2]) == (1, 2, :one_skeleton)
  expect asked(pieces[..1]) is none
}

test "nobody is asked to measure a pair that's settled, or that can't be" {
  femur = numbered(1, :femur, :left)
  expect asked([femur, numbered(2, :femur, :left)]) is none
  expect asked([femur, Piece { ..numbered(2, :ulna, :left), measurement: :impossible }]) is none
}

test "of pairs that are alike, one that needs a single length is asked about first" {
  femur = Piece { ..numbered(3, :femur, :left), measurement: :taken(850) }
  expect asked([numbered(1, :ulna, :left), numbered(2, :tibia, :left), femur])
    == (1, 3, :one_skeleton)
  expect asked([numbered(1, :ulna, :left, :head), numbered(2, :tibia, :left), femur])
    == (2, 3, :one_skeleton)
}

test "there's a question whenever a piece is counted as waiting" (seed: u64) {
  pieces = jumble(seed, Size(seed % 6))
  expect (asked(pieces) is none) == (count_waiting(sets_of(pieces)) == 0)
}

test "nobody is asked about a pair in one set, or a pair whose sets clash" {
  pieces = [numbered(1, :femur, :left), numbered(2, :tibia, :left), numbered(3, :femur, :left)]
  expect asked(pieces) == (1, 2, :one_skeleton)
  expect asked(pieces, [articulated(1, 2)]) is none
}

test "nobody is asked about a set whose sizes are left out" {
  pieces = [
    Piece { ..numbered(1, :femur, :left), measurement: :taken(850) },
    Piece { ..numbered(2, :tibia, :left), measurement: :taken(300) },
    numbered(3, :fibula, :left),
    numbered(4, :ulna, :left),
  ]

  expect asked(pieces, [articulated(1, 3)]) == (1, 4, :one_skeleton)
  expect asked(pieces, [articulated(1, 3), articulated(1, 2)]) is none
}

test "an end isn't offered as part of a bone that already has that end" {
  pieces = [
    numbered(1, :femur, :left, :head), numbered(2, :femur, :left, :tail),
    numbered(3, :femur, :unknown, :tail),
  ]
  expect asked(pieces, [each(fit(1, 2), articulated(1, 2))]) == (1, 3, :left_and_right)
}

test "the pieces that wait are the model's" (seed: u64, allowance: Allowance) {
  crate = linked_jumble(seed, Size(2 + seed % 7), allowance)
  waiting = crate.pieces.count(
    a => a.measurement == :not_yet and crate.pieces.any(b => model.is_asked(a, b, crate))
  )

  sets = Sets(crate)
  expect count_waiting(sets) == waiting
  match next_doubt(sets, groupings(sets, 1)[0]) {
    some(doubt) => expect model.is_asked(doubt.first, doubt.second, crate)
    none => expect waiting == 0
  }
}
