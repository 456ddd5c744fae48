import ./quarry { fossil }

test "two femurs of unknown side fit one animal, but a third doesn't" {
  var animal = Animal(Placed(fossil(1, :femur, :unknown), :left), :usual)
  expect not animal.add(Placed(fossil(2, :femur, :unknown), :left))
  expect animal.add(Placed(fossil(2, :femur, :unknown), :right))
  expect not animal.has_room_for(fossil(3, :femur, :unknown, :tail))
  expect animal.has_room_for(fossil(3, :tibia, :unknown))
}

test "an animal takes the other end of a bone, but not a piece that clashes" {
  hip = Piece { ..fossil(1, :femur, :left, :head), maturity: :adult }
  knee = fossil(2, :femur, :left, :tail)
  var animal = Animal(Placed(hip, :left), :usual)
  expect not animal.add(Placed(Piece { ..knee, maturity: :juvenile }, :left))
  expect animal.add(Placed(knee, :left))
  expect animal.parts.map(part => part.piece) == [hip, knee]
}

test "an animal's length is what all of its measured pieces allow" {
  var animal = Animal(Placed(fossil(1, :ulna, :left), :left), :usual)
  expect animal.body_lengths() is none

  // These give 7.8 to 9.2 m, and 7.1 to 8.5 m.
  expect animal.add(Placed(Piece { ..fossil(2, :femur, :left), measurement: :taken(850) }, :left))
  expect animal.add(Placed(Piece { ..fossil(3, :tibia, :left), measurement: :taken(660) }, :left))
  expect animal.body_lengths() == Lengths { low: 78, high: 85 }
}
