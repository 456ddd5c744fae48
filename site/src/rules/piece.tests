const left_femur = Piece { number: 1, bone: :femur, side: :left, portion: :whole }
const right_tibia = Piece { number: 2, bone: :tibia, side: :right, portion: :whole }

test "the same portion of the same bone is a duplicate only on the same known side" {
  knee = Piece { ..left_femur, portion: :tail }
  expect clash(left_femur, knee, :usual) == :duplicate
  expect clash(left_femur, Piece { ..knee, side: :right }, :usual) is none
  unsided = Piece { ..knee, side: :unknown }
  expect clash(left_femur, unsided, :usual) is none and clash(unsided, unsided, :usual) is none
}

test "two of a midline bone are duplicates" {
  sacrum = Piece { number: 1, bone: :sacrum, side: :midline, portion: :whole }
  expect clash(sacrum, Piece { ..sacrum, portion: :middle }, :usual) == :duplicate
}

test "the two ends of a bone could join, unless both have its middle" {
  hip = Piece { ..left_femur, portion: :head_and_middle }
  knee = Piece { ..left_femur, portion: :tail }
  expect could_join(hip, knee, :usual) and could_join(hip, Piece { ..knee, side: :unknown }, :usual)
  expect not could_join(hip, Piece { ..knee, side: :right }, :usual)
  expect not could_join(hip, Piece { ..knee, portion: :middle_and_tail }, :usual)
}

test "ends of different bones couldn't be one bone" {
  hip = Piece { ..left_femur, portion: :head }
  expect not could_join(hip, Piece { ..hip, bone: :tibia, portion: :tail }, :usual)
}

test "ends of very different sizes couldn't be one bone" {
  hip = Piece { ..left_femur, portion: :head, measurement: :taken(200) }
  knee = Piece { ..left_femur, portion: :tail, measurement: :taken(90) }
  expect clash(hip, knee, :usual) == :size and not could_join(hip, knee, :usual)
}

test "maturities clash when they're two or more stages apart" {
  clashing: List<(Maturity, Maturity)> = [
    (:juvenile, :adult), (:juvenile, :old_adult), (:subadult, :old_adult),
  ]
  for one in Maturity.all {
    for other in Maturity.all {
      found = clash(
        Piece { ..left_femur, maturity: one },
        Piece { ..right_tibia, maturity: other },
        :usual,
      )
      expect (found == :maturity) == (clashing.has((one, other)) or clashing.has((other, one)))
    }
  }
}

test "any piece that has the table's own figure suits an animal of 8.5 m" {
  bone = each(Bone.all)
  row = proportions.proportions(bone)
  cases: List<(Portion, Millimeters, Int, Int)> = [
    (:whole, row.length, 78, 92),
    (Portion.head_and_middle, row.head, 73, 97),
    (Portion.middle_and_tail, row.tail, 73, 97),
    (:head, row.head, 73, 97),
    (:middle, row.middle, 73, 97),
    (:tail, row.tail, 73, 97),
  ]

  for (portion, millimeters, low, high) in cases {
    side: Side = if bone.is_paired { :left } else { :midline }
    piece = Piece { number: 1, bone, side, portion, measurement: :taken(millimeters) }
    expect piece.body_lengths(:usual) == Lengths { low, high }
  }
}

test "sizes clash once the ranges no longer meet" {
  // The femur gives 7.8 to 9.2 m. A tibia of 604 mm gives up to 7.701 m, and one of 603 mm 7.688 m.
  femur = Piece { ..left_femur, measurement: :taken(850) }
  expect clash(femur, Piece { ..right_tibia, measurement: :taken(604) }, :usual) is none
  short = Piece { ..right_tibia, measurement: :taken(603) }
  expect clash(femur, short, :usual) == :size and clash(femur, short, :wide) is none
  expect clash(femur, Piece { ..right_tibia, measurement: :impossible }, :usual) is none
}
