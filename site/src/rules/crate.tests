import ./quarry { fossil }

fn two_femurs() -> Crate {
  var crate = Crate("Test")
  for _ in 0..2 { _ = crate.add(fossil(0, :femur, :left)) }
  crate
}

test "a piece keeps its number when an earlier one is removed" {
  var crate = two_femurs()
  crate.remove(1)
  expect crate.add(fossil(0, :ulna, :left)) == 3
  crate.measure(2, :taken(800))
  crate.measure(1, :taken(500))
  expect crate.pieces.map(it => (it.number, it.measurement)) == [(2, :taken(800)), (3, :not_yet)]
}

test "a full crate takes no more" {
  var crate = Crate()
  for number in 1..=200 { expect crate.add(fossil(0, :femur, :left)) == number }
  expect crate.add(fossil(0, :femur, :left)) is none
}

test "a saved crate with too many pieces is refused" {
  var crate = Crate()
  for _ in 0..200 { _ = crate.add(fossil(0, :femur, :left)) }
  saved = json.encode(crate)
  extra = `"pieces":[{"number":999,"bone":"ulna","side":"left","portion":"whole"},`
  expect json.try_decode<Crate>(saved) == crate
  expect json.try_decode<Crate>(json.encode(two_femurs()).replace(`"pieces":[`, extra)) is not none
  expect json.try_decode<Crate>(saved.replace(`"pieces":[`, extra)) is none
}

test "a saved crate reads back, unless it breaks a rule" {
  saved = json.encode(two_femurs())
  expect json.try_decode<Crate>(saved) == two_femurs()
  for (good, bad) in [
    (`"number":2`, `"number":1`),
    ("femur", "sacrum"),
    (`"not_yet"`, `{"taken":0}`),
  ] {
    expect saved.contains(good) and json.try_decode<Crate>(saved.replace(good, bad)) is none
  }
}
