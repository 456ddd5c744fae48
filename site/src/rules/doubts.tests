import ./grouping { groupings }
import ./quarry { crate_of, fossil, jumble, sets_of }

fn asked(pieces: [Piece]) -> (Int, Int, Kinship)? {
  doubt = try next_doubt(crate_of(pieces), groupings(sets_of(pieces), 1)[0])
  (doubt.first.number, doubt.second.number, doubt.kinship)
}

test "ends of one bone are asked about first, and then a left and a right" {
  pieces = [
    fossil(1, :ulna, :left),
    fossil(2, :femur, :left, :head),
    fossil(3, :femur, :right),
    fossil(4, :femur, :left, :tail),
  ]

  expect asked(pieces) == (2, 4, :one_bone)
  expect asked(pieces[..3]) == (2, 3, :left_and_right)
  expect asked(pieces[..2]) == (1, 2, :one_skeleton)
  expect asked(pieces[..1]) is none
}

test "nobody is asked to measure a pair that's settled, or that can't be" {
  femur = fossil(1, :femur, :left)
  expect asked([femur, fossil(2, :femur, :left)]) is none
  expect asked([femur, Piece { ..fossil(2, :ulna, :left), measurement: :impossible }]) is none
}

test "of pairs that are alike, one that needs a single length is asked about first" {
  femur = Piece { ..fossil(3, :femur, :left), measurement: :taken(850) }
  expect asked([fossil(1, :ulna, :left), fossil(2, :tibia, :left), femur]) == (1, 3, :one_skeleton)
  expect asked([fossil(1, :ulna, :left, :head), fossil(2, :tibia, :left), femur])
    == (2, 3, :one_skeleton)
}

test "there's a question whenever a piece is counted as waiting" (seed: u64) {
  pieces = jumble(seed, Size(seed % 6))
  expect (asked(pieces) is none) == (count_waiting(crate_of(pieces)) == 0)
}
