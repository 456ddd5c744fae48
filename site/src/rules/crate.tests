import ./quarry { articulated, crate_of, fit, fossil, numbered }

fn two_femurs() -> Crate {
  var crate = Crate("Test")
  for _ in 0..2 { _ = crate.add(fossil(:femur, :left)) }
  crate
}

test "a piece keeps its number when an earlier one is removed" {
  var crate = two_femurs()
  crate.remove(1)
  expect crate.add(fossil(:ulna, :left)) == 3
  crate.measure(2, :taken(800))
  crate.measure(1, :taken(500))
  expect crate.pieces.map(it => (it.number, it.measurement)) == [(2, :taken(800)), (3, :not_yet)]
}

test "a full crate takes no more" {
  var crate = Crate()
  for number in 1..=200 { expect crate.add(fossil(:femur, :left)) == number }
  expect crate.add(fossil(:femur, :left)) is none
}

test "a saved crate with too many pieces is refused" {
  var crate = Crate()
  for _ in 0..200 { _ = crate.add(fossil(:femur, :left)) }
  saved = json.encode(crate)
  extra = `"pieces":[{"number":999,"bone":"ulna","side":"left","portion":"whole"},`
  expect json.try_decode<Crate>(saved) == crate
  expect json.try_decode<Crate>(json.encode(two_femurs()).replace(`"pieces":[`, extra)) is not none
  expect json.try_decode<Crate>(saved.replace(`"pieces":[`, extra)) is none
}

test "a saved crate reads back, unless it breaks a rule" {
  saved = json.encode(two_femurs())
  expect json.try_decode<Crate>(saved) == two_femurs()
  for (good, bad) in [
    (`"number":2`, `"number":1`),
    ("femur", "sacrum"),
    (`"not_yet"`, `{"taken":0}`),
  ] {
    expect saved.contains(good) and json.try_decode<Crate>(saved.replace(good, bad)) is none
  }
}

fn linked_leg() -> Crate {
  crate_of(
    [fossil(:femur, :left, :head), fossil(:femur, :unknown, :tail), fossil(:tibia, :left)],
    [fit(1, 2), articulated(2, 3)],
  )
}

test "a link or a correction that's refused changes nothing" {
  var crate = linked_leg()
  expect crate.link(each(fit(1, 3), articulated(2, 1), articulated(1, 4))) is not none
  expect crate.correct(numbered(2, :femur, :right, :tail)) is some(:opposite_sides(_, _))
  expect crate.correct(numbered(3, :femur, :left)) is some(:crowded(_))
  expect crate == linked_leg()
}

test "size and maturity never cause a refusal" {
  var crate = linked_leg()
  crate.measure(1, :taken(3000))
  expect crate.correct(Piece { ..crate.pieces[0], maturity: :juvenile }) is none
  knee = Piece { ..crate.pieces[1], maturity: :old_adult, measurement: :taken(1) }
  expect crate.correct(knee) is none and crate.pieces[1] == knee
  crate.unlink(fit(1, 2))
  expect crate.link(fit(1, 2)) is none
}

test "removing a piece removes its links, and the next piece with its number has none" {
  var crate = linked_leg()
  crate.remove(3)
  expect crate.add(fossil(:humerus, :left)) == 3
  expect crate.links == [fit(1, 2)]
}

test "saved links read back, unless they break a rule or name a missing piece" {
  saved = json.encode(linked_leg())
  expect json.try_decode<Crate>(saved) == linked_leg()
  for (good, bad) in [
    (`"second":3`, `"second":4`),
    (`"second":3`, `"second":2`),
    (`"second":3`, `"second":1`),
    (`"number":3`, `"number":2`),
    ("articulated", "fit"),
    ("articulated", "glued"),
    (`"side":"unknown"`, `"side":"right"`),
    (`"tail"`, `"whole"`),
    ("tibia", "femur"),
  ] {
    expect saved.contains(good) and json.try_decode<Crate>(saved.replace(good, bad)) is none
  }
}

test "a crate from before links opens with none" {
  femur = `"bone":"femur","side":"left","portion":"whole","maturity":"unknown","measurement":"not_yet","note":""`
  saved = `{"name":"Test","allowance":"usual","is_practice":false,"pieces":`
    + "[\{\"number\":1,{femur}},\{\"number\":2,{femur}}]}"
  expect json.try_decode<Crate>(saved) == two_femurs()
}
