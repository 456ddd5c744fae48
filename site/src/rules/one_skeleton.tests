import ./anatomy { Portion }
import ./quarry { fossil }

test "a side that was guessed is taken back when a later piece needs it" {
  pieces = [
    fossil(1, :femur, :unknown, :head),
    fossil(2, :sacrum, :midline),
    fossil(3, :femur, :unknown, :head_and_middle),
    fossil(4, :femur, :right, :middle_and_tail),
  ]

  expect find_sides(pieces, :usual) == [:right, :midline, :left, :right]
  expect find_sides(pieces + [fossil(5, :femur, :right, :head)], :usual) is none
}

test "a skeleton in thirds, all of unknown side, fits, and one more piece is refused in time" {
  var pieces = List<Piece>()
  for portion in [Portion.head, :middle, :tail, :head, :middle, :tail] {
    for bone in Bone.all.filter(it => it.is_paired) {
      pieces.push(fossil(pieces.size + 1, bone, :unknown, portion))
    }
  }

  expect find_sides(pieces, :usual) == List.filled(30, Side.left) + List.filled(30, Side.right)
  expect find_sides(pieces + [fossil(61, :metatarsal, :unknown, :tail)], :usual) is none
}
