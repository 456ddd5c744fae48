import ./quarry { alone, articulated, fit, numbered, sets_of }

fn on(side: Side, piece: Piece) -> Placed { Placed(alone(piece), side) }

test "two femurs of unknown side fit one animal, but a third doesn't" {
  var animal = Animal(on(:left, numbered(1, :femur, :unknown)), :usual)
  expect not animal.add(on(:left, numbered(2, :femur, :unknown)))
  expect animal.add(on(:right, numbered(2, :femur, :unknown)))
  expect not animal.has_room_for([alone(numbered(3, :femur, :unknown, :tail))])
  expect animal.has_room_for([alone(numbered(3, :tibia, :unknown))])
}

test "an animal takes the other end of a bone, but not a piece that clashes" {
  hip = Piece { ..numbered(1, :femur, :left, :head), maturity: :adult }
  knee = numbered(2, :femur, :left, :tail)
  var animal = Animal(on(:left, hip), :usual)
  expect not animal.add(on(:left, Piece { ..knee, maturity: :juvenile }))
  expect animal.add(on(:left, knee))
  expect animal.parts.map(part => part.member.piece) == [hip, knee]
}

test "an animal's length is what all of its measured pieces allow" {
  var animal = Animal(on(:left, numbered(1, :ulna, :left)), :usual)
  expect animal.body_lengths() is none

  // These give 7.8 to 9.2 m, and 7.1 to 8.5 m.
  expect animal.add(on(:left, Piece { ..numbered(2, :femur, :left), measurement: :taken(850) }))
  expect animal.add(on(:left, Piece { ..numbered(3, :tibia, :left), measurement: :taken(660) }))
  expect animal.body_lengths() == Lengths { low: 78, high: 85 }
}

test "room for a set is room for all of it at once, with pieces that fit on one side" {
  var animal = Animal(on(:left, numbered(3, :femur, :left, :head)), :usual)
  ends = [numbered(1, :femur, :unknown, :head), numbered(2, :femur, :unknown, :middle_and_tail)]
  mended = sets_of(ends, [fit(1, 2)]).members
  pair = sets_of(List.filled(2, ends[0]), [articulated(1, 2)]).members
  expect animal.has_room_for(mended)
  expect animal.has_room_for(pair[..1]) and not animal.has_room_for(pair)

  expect animal.add(on(:right, numbered(4, :femur, :right, :tail)))
  expect not animal.has_room_for(mended)
  expect animal.has_room_for(sets_of(ends, [articulated(1, 2)]).members)
}
