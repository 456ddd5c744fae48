import ./model
import ./quarry { articulated, fit, linked_jumble, numbered, sets_of }

test "a fit passes a side on, through any pieces between, and articulation doesn't" {
  pieces = [
    numbered(1, :femur, :unknown, :head),
    numbered(2, :femur, :unknown, :middle),
    numbered(3, :femur, :right, :tail),
    numbered(4, :femur, :unknown),
    numbered(5, :femur, :right, :head),
  ]

  sets = sets_of(pieces, [fit(1, 2), fit(2, 3), articulated(3, 4)])
  expect sets.members.map(it => it.counted.side) == [:right, :right, :right, :unknown, :right]
  expect sets.members.map(it => it.piece) == pieces
  expect sets.members.map(it => sets.clash(it, sets.member(5))) == [true, true, true, true, false]
}

test "a set's sizes and its maturities are left out separately" {
  femur = Piece { ..numbered(1, :femur, :left), maturity: :juvenile, measurement: :taken(850) }
  tibia = Piece { ..numbered(2, :tibia, :left), maturity: :adult }
  sacrum = Piece { ..numbered(3, :sacrum, :midline), maturity: :old_adult }
  aged = sets_of([femur, tibia, sacrum], [articulated(1, 2)])
  expect aged.disagreements
    == [Disagreement { set: 0, aspect: :maturity, first: femur, second: tibia }]
  expect aged.member(1).counted == Piece { ..femur, maturity: :unknown }
  expect not aged.clash(aged.member(1), aged.member(3))

  short = Piece { ..tibia, maturity: :unknown, measurement: :taken(400) }
  sized = sets_of([femur, short, sacrum], [articulated(1, 2)])
  expect sized.disagreements.map(it => it.aspect) == [:size]
  expect sized.member(1).counted == Piece { ..femur, measurement: :impossible }
  expect sized.clash(sized.member(2), sized.member(3))
}

test "pieces count and clash as the model says" (seed: u64, allowance: Allowance) {
  crate = linked_jumble(seed, Size(2 + seed % 9), allowance)
  sets = Sets(crate)
  for a in sets.members {
    expect a.counted == model.counted(a.piece, crate)
    expect sets.set_of(a).map(it => it.piece) == model.set_of(a.piece, crate)
    for b in sets.members {
      expect sets.clash(a, b) == model.clash(a.piece, b.piece, crate)
    }
  }
}

test "two pieces could join just when they don't clash, and the model would take their fit" (
  seed: u64,
) {
  crate = linked_jumble(seed, Size(2 + seed % 7), :usual)
  sets = Sets(crate)
  for at, a in sets.members {
    for b in sets.members[..at] {
      link = fit(a.piece.number, b.piece.number)
      links = crate.links.filter(other => other.pair() != link.pair()) + [link]
      is_possible = model.allows(crate.pieces, links) and not sets.clash(a, b)
      expect sets.could_join(a, b) == (is_possible and a.mended_bone != b.mended_bone)
    }
  }
}
