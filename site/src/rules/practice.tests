test "measuring a practice bone doesn't make it one's own, but describing it anew does" {
  var crate = Practice.broken_leg.crate()
  crate.measure(1, :taken(171))
  expect not has_own_pieces(crate)

  hip = copy crate.pieces[0]
  crate.correct(
    each(
      Piece { ..hip, bone: :ulna },
      Piece { ..hip, side: :right },
      Piece { ..hip, portion: :whole },
      Piece { ..hip, maturity: :adult },
    )
  )
  expect has_own_pieces(crate)
}

test "the calipers have a reading only for the bone and portion that the crate began with" {
  crate = Practice.broken_leg.crate()
  hip = crate.pieces[0]
  expect reading(crate, hip) == 171
  expect reading(crate, Piece { ..hip, bone: :ulna }) is none
  expect reading(crate, Piece { ..hip, portion: :whole }) is none
  expect reading(Crate("The broken leg"), hip) is none
}
