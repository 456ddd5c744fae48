import ./proportions { Allowance }
import ./quarry { fit }

test "reading the calipers on a practice bone doesn't make it one's own, but describing it anew does" {
  var crate = Practice.broken_leg.crate()
  crate.measure(1, :taken(171))
  expect not has_own_work(crate)

  hip = copy crate.pieces[0]
  _ = crate.correct(
    each(
      Piece { ..hip, bone: :ulna },
      Piece { ..hip, side: :right },
      Piece { ..hip, portion: :whole },
      Piece { ..hip, maturity: :adult },
    )
  )
  expect has_own_work(crate)
}

test "a link between practice bones is one's own work, until it's removed" {
  var crate = Practice.broken_leg.crate()
  expect crate.link(fit(1, 3)) is none and has_own_work(crate)
  crate.unlink(fit(1, 3))
  expect not has_own_work(crate)
}

test "the calipers have a reading only for the bone and portion that the crate began with" {
  crate = Practice.broken_leg.crate()
  hip = crate.pieces[0]
  expect reading(crate, hip) == 171
  expect reading(crate, Piece { ..hip, bone: :ulna }) is none
  expect reading(crate, Piece { ..hip, portion: :whole }) is none
  expect reading(Crate("The broken leg"), hip) is none
}

// One thing that a person can do to a crate. A piece is picked by its position.
type Step =
  | add(Piece)
  | remove(u8)
  | describe(u8, Piece)
  | measure(u8, Measurement)
  | read_calipers(u8)
  | write_note(u8, Text)
  | allow(Allowance)

fn take_step(edit crate: Crate, step: Step) {
  match step {
    :add(piece) => _ = crate.add(piece)
    :remove(at) => crate.remove((picked(crate, at) else return).number)
    :describe(at, piece) =>
      _ = crate.correct(Piece { ..piece, number: (picked(crate, at) else return).number })
    :measure(at, measurement) => crate.measure((picked(crate, at) else return).number, measurement)
    :read_calipers(at) => {
      piece = picked(crate, at) else return
      crate.measure(piece.number, :taken(reading(crate, piece) else return))
    }
    :write_note(at, note) => _ = crate.correct(Piece { ..(picked(crate, at) else return), note })
    :allow(allowance) => crate.allowance = allowance
  }
}

fn picked(crate: Crate, at: u8) -> Piece? {
  if crate.pieces.is_empty() { none } else { crate.pieces[at % crate.pieces.size] }
}

// Whether opening the practice crate afresh, and reading the calipers, would bring the piece back.
fn can_be_had_again(piece: Piece, practice: Practice) -> Bool {
  var fresh = practice.crate()
  if fresh.pieces.has(piece) { return true }
  for at in 0..fresh.pieces.size { take_step(edit fresh, :read_calipers(u8(at))) }
  fresh.pieces.has(piece)
}

test "a practice crate is one's own just when it holds something that can't be had again" (
  practice: Practice,
  steps: List<Step>,
) {
  var crate = practice.crate()
  expect not has_own_work(crate)
  for step in steps {
    take_step(edit crate, step)
    expect has_own_work(crate) == crate.pieces.any(piece => not can_be_had_again(piece, practice))
  }
}

test "any other crate is one's own unless it's blank" (name: Text, piece: Piece?) {
  var crate = Crate(name)
  if piece is some(it) { _ = crate.add(it) }
  expect has_own_work(crate) == (crate != Crate())
}

test "the calipers read a piece just when it's described as an unmeasured practice bone was" (
  practice: Practice,
  other: Piece,
) {
  crate = practice.crate()
  for given in crate.pieces {
    side = if given.bone.can_be(other.side) { other.side } else { given.side }
    bone = if other.bone.can_be(given.side) { other.bone } else { given.bone }
    for piece in [
      Piece { ..given, bone },
      Piece { ..given, side },
      Piece { ..given, portion: other.portion },
      Piece { ..given, maturity: other.maturity },
    ] {
      annotated = Piece { ..piece, measurement: other.measurement, note: other.note }
      is_waiting = piece == given and given.measurement == :not_yet
      expect (reading(crate, annotated) is not none) == is_waiting
    }
  }
}
