import ./quarry { articulated, fit, numbered }

const femurs = List.filled_by(5, at => numbered(10 + at, :femur, :unknown))

test "a set is all that's connected, and a mended bone is what's connected by fits" {
  members = as_entered(femurs, [fit(14, 13), articulated(11, 13), fit(12, 11)])
  expect members.map(member => member.set) == [0, 1, 1, 1, 1]
  expect members.map(member => member.mended_bone) == [0, 1, 1, 3, 3]
}

test "links may make a ring" {
  members = as_entered(femurs, [articulated(10, 12), articulated(12, 14), articulated(14, 10)])
  expect members.map(member => member.set) == [0, 1, 0, 3, 0]
}
