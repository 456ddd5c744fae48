import ./practice { Practice, reading }

fn measured(crate: Crate) -> Crate {
  var result = copy crate
  for piece in crate.pieces {
    if reading(crate, piece) is some(millimeters) {
      result.measure(piece.number, :taken(millimeters))
    }
  }

  result
}

fn summary(crate: Crate) -> (Verdict, Size, Size) {
  findings = examine(crate)
  (findings.verdict(), findings.minimum(), findings.animals_drawn())
}

expect summary(Crate()) == (:empty, 0, 0)
expect summary(Practice.bonebed.crate()) == (:several, 2, 2)
expect summary(measured(Practice.bonebed.crate())) == (:several, 3, 3)
expect summary(Practice.broken_leg.crate()) == (:one_animal, 1, 1)
expect summary(measured(Practice.broken_leg.crate())) == (:one_animal, 1, 1)
expect summary(measured(Practice.worn_shins.crate())) == (:awkward_fit, 1, 2)
