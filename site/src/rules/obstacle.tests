import ./model
import ./quarry { articulated, fit, jumble, numbered, random_links }

const hip = numbered(1, :femur, :left, :head)

test "a fit needs the same bone, no third in common, and sides that could be the same" {
  knee = numbered(2, :femur, :unknown, :tail)
  expect find([hip, knee], [fit(2, 1)]) is none
  shin = Piece { ..knee, bone: :tibia }
  expect find([hip, shin], [fit(1, 2)]) == :different_bones(hip, shin)
  whole = Piece { ..knee, portion: :whole }
  expect find([hip, whole], [fit(1, 2)]) == :shared_third(hip, whole)
  right = Piece { ..knee, side: :right }
  expect find([hip, right], [fit(1, 2)]) == :opposite_sides(hip, right)
  expect find([hip, each(shin, whole, right)], [articulated(1, 2)]) is none
}

test "that holds through a piece in between" {
  shaft = numbered(2, :femur, :unknown, :middle)
  links = [fit(1, 2), fit(2, 3)]
  knee = numbered(3, :femur, :right, :tail)
  expect find([hip, shaft, knee], links) == :opposite_sides(hip, knee)
  twin = numbered(3, :femur, :unknown, :head)
  expect find([hip, shaft, twin], links) == :shared_third(hip, twin)
}

test "a crowded set names just the pieces that are in the way" {
  pieces = [
    hip,
    numbered(2, :sacrum, :midline),
    numbered(3, :femur, :unknown, :tail),
    numbered(4, :femur, :right, :head),
    numbered(5, :femur, :left, :tail),
    numbered(6, :femur, :left, :tail),
  ]

  links = [articulated(1, 2), articulated(2, 4), articulated(2, 6)]
  expect find(pieces, links + [articulated(1, 3)]) is none
  expect find(pieces, links + [fit(1, 3)]) == :crowded([hip, pieces[2], pieces[5]])
}

test "a link needs both its pieces, and a pair has only one" {
  pieces = [hip, numbered(2, :femur, :left, :tail)]
  expect find(pieces, [each(fit(1, 3), articulated(3, 1))]) == :missing_piece
  expect find(pieces, [fit(1, 2), each(fit(1, 2), articulated(2, 1))]) == :linked_twice
}

test "links are refused just when the model refuses them" (seed: u64) {
  pieces = jumble(seed, Size(2 + seed % 7))
  var links = List<Link>()
  for link in random_links(seed, pieces, 12) {
    is_accepted = find(pieces, links + [link]) is none
    expect is_accepted == model.allows(pieces, links + [link])
    if is_accepted { links.push(link) }
  }
}
