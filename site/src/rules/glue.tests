import json
import ./crate { Crate }
import ./findings { examine }
import ./link { fits }
import ./model
import ./practice { Practice, has_own_work }
import ./quarry { articulated, crate_of, fit, fossil, linked_dig, numbered, random_links }

const broken_ulna = [
  fossil(:ulna, :left, :head), fossil(:ulna, :unknown, :middle),
  fossil(:ulna, :unknown, :tail), fossil(:humerus, :left),
]

test "only a fit can be glued" {
  before = crate_of(broken_ulna, [fit(1, 2), articulated(2, 3)])
  var crate = copy before
  (one, other) = each((2, 3), (1, 3), (1, 1), (1, 9))
  expect crate.glue(one, other) == :no_fit and crate == before
}

test "two ends aren't glued until one of them has the middle" {
  before = crate_of(broken_ulna, [fit(1, 3), fit(3, 2)])
  var crate = copy before
  expect crate.glue(3, 1) == :gap(before.pieces[0], before.pieces[2]) and crate == before
  expect crate.glue(2, 3) is none and crate.glue(1, 2) is none
  expect crate.pieces == [numbered(1, :ulna, :left), numbered(4, :humerus, :left)]
}

test "two links to one piece become one, which is a fit if either was" {
  (links, left) = each(
    ((articulated(1, 4), articulated(4, 2)), articulated(1, 4)),
    ((articulated(1, 3), fit(2, 3)), fit(1, 3)),
    ((fit(1, 3), articulated(2, 3)), fit(1, 3)),
    ((fit(2, 3), articulated(3, 1)), fit(1, 3)),
    ((fit(1, 3), fit(3, 2)), fit(1, 3)),
  )

  var crate = crate_of(broken_ulna, [links.0, fit(1, 2), links.1])
  expect crate.glue(1, 2) is none and crate.links == [left]
}

test "the lower number is kept even if a file lists it second" {
  saved = json.encode(crate_of(broken_ulna[..2], [fit(1, 2)]))
  var crate =
    json.decode<Crate>(saved.replace(`"number":1`, `"number":7`).replace(`"first":1`, `"first":7`))
  expect crate.glue(7, 2) is none and crate.pieces == [numbered(2, :ulna, :left, :head_and_middle)]
}

test "gluing practice bones is one's own work, though it leaves no link" {
  var crate = Practice.broken_leg.crate()
  (one, other) = each((1, 3), (2, 3), (4, 5))
  expect crate.link(fit(one, other)) is none and crate.glue(one, other) is none
  expect crate.links.is_empty() and has_own_work(crate)
}

test "any two fragments are glued as the slow model glues them" (a: Piece, b: Piece) {
  for one in Portion.all {
    for other in Portion.all {
      side = if a.bone.can_be(b.side) { b.side } else { a.side }
      var crate =
        crate_of([Piece { ..a, portion: one }, Piece { ..b, bone: a.bone, side, portion: other }])
      if crate.link(fit(2, 1)) is not none { continue }
      before = copy crate
      hindrance = crate.glue(2, 1)
      match model.glued(before.pieces[1], before.pieces[0]) {
        some(piece) =>
          expect hindrance is none and crate.pieces == [piece] and crate.links.is_empty()
        none => expect hindrance is some(:gap(_, _)) and crate == before
      }
    }
  }
}

test "a glued piece takes over the links that the slow model gives it, and nothing else changes" (
  seed: u64,
) {
  var before = crate_of(broken_ulna + broken_ulna[1..3] + [fossil(:sacrum, :midline)])
  for link in random_links(seed, before.pieces, 30) { _ = before.link(link) }
  for link in fits(before.links) {
    var crate = copy before
    (kept, gone) = link.pair()
    piece = model.glued(before.pieces[kept - 1], before.pieces[gone - 1]) else continue
    expect crate.glue(link.first, link.second) is none
    others = before.pieces.filter(it => not link.has(it.number))
    expect crate.pieces == (others + [piece]).sorted_by(it => it.number)
    expect model.allows(crate.pieces, crate.links) and not crate.links.any(it => it.has(gone))
    for a in others {
      expect model.bond_between([a.number], [kept], crate.links)
        == model.bond_between([a.number], [kept, gone], before.links)
      expect model.set_of(a, crate).map(it => it.number)
        == model.set_of(a, before).map(it => it.number).filter(number => number != gone)
    }

    expect crate.links.filter(it => not it.has(kept))
      == before.links.filter(it => not it.has(kept) and not it.has(gone))
  }
}

test "gluing all the true fits in a crate adds no animal, and the crate still reads back" (
  seed: u64,
) {
  animals = Size(1 + seed % 3)
  var crate = linked_dig(seed, animals, 40, 80)
  while fits(crate.links).any(link => crate.glue(link.first, link.second) is none) {}
  expect examine(crate).minimum() <= animals
  expect json.try_decode<Crate>(json.encode(crate)) == crate
}
