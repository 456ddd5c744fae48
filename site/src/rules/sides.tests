import ./anatomy { Portion }
import ./link { Link }
import ./member { as_entered }
import ./piece { Piece }
import ./quarry { articulated, fit, numbered }

fn on_one_skeleton(pieces: [Piece], links: [Link] = []) -> List<Side>? {
  find_sides(as_one_set(as_entered(pieces, links)))
}

test "a side that was guessed is taken back when a later piece needs it" {
  pieces = [
    numbered(1, :femur, :unknown, :head),
    numbered(2, :sacrum, :midline),
    numbered(3, :femur, :unknown, :head_and_middle),
    numbered(4, :femur, :right, :middle_and_tail),
  ]

  expect on_one_skeleton(pieces) == [:right, :midline, :left, :right]
  expect on_one_skeleton(pieces + [numbered(5, :femur, :right, :head)]) is none
}

test "a skeleton in thirds, all of unknown side, fits, and one more piece is refused in time" {
  var pieces = List<Piece>()
  for portion in [Portion.head, :middle, :tail, :head, :middle, :tail] {
    for bone in Bone.all.filter(it => it.is_paired) {
      pieces.push(numbered(pieces.size + 1, bone, :unknown, portion))
    }
  }

  expect on_one_skeleton(pieces) == List.filled(30, Side.left) + List.filled(30, Side.right)
  expect on_one_skeleton(pieces + [numbered(61, :metatarsal, :unknown, :tail)]) is none
}

test "pieces that fit go on one side" {
  pieces = [
    numbered(1, :femur, :unknown, :head),
    numbered(2, :femur, :unknown, :middle_and_tail),
    numbered(3, :femur, :left, :head),
    numbered(4, :femur, :right, :tail),
  ]

  expect on_one_skeleton(pieces[..3]) == [:right, :left, :left]
  expect on_one_skeleton(pieces[..3], [fit(1, 2)]) == [:right, :right, :left]
  expect on_one_skeleton(pieces, [articulated(1, 2)]) == [:right, :left, :left, :right]
  expect on_one_skeleton(pieces, [fit(1, 2)]) is none
}

test "each set has a skeleton to itself" {
  shins = List.filled_by(3, at => numbered(at + 1, :tibia, :unknown))
  expect find_sides(as_entered(shins, [articulated(1, 3)])) == [:left, :left, :right]
  expect find_sides(as_entered(shins, [articulated(1, 3), articulated(2, 3)])) is none
}
