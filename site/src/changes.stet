// All that the page can do to the crate. Each change is saved at once, as one step to undo.
import ./bench
import ./chosen
import ./history { Direction }
import ./rules/crate { Crate }
import ./rules/glue { Hindrance }
import ./rules/link { Link }
import ./rules/obstacle { Obstacle }
import ./rules/piece { Piece }
import ./rules/proportions { Allowance }
import ./saving

fn change<R: Owned>(make_change: pure fn(edit Crate) -> R, is_rename: Bool = false) -> R {
  offered = offered_groupings()

  // The store has the newest crate, which another tab may have changed unheard.
  (before, answer) = saving.store.change(it => {
    was = copy it
    (was, make_change(edit it))
  })

  if before == bench.crate { return answer }
  history.record(saving.version_of(before), is_rename)

  // The chosen grouping stays for as long as there are the same ones to choose from.
  if offered_groupings() != offered { chosen.show_first() }
  answer
}

fn offered_groupings() -> List<List<List<Int>>> { bench.findings.groupings.map(it => it.numbers()) }

// Returns the piece's number, or none if the crate has no room.
pub fn add(piece: Piece) -> Int? { change(it => it.add(piece)) }

pub fn record_measurements(pieces: [Piece]) {
  change(it => for piece in pieces { it.measure(piece.number, piece.measurement) })
}

pub fn correct(piece: Piece) -> Obstacle? { change(it => it.correct(piece)) }

pub fn remove(number: Int) { change(it => it.remove(number)) }

pub fn link(made: Link) -> Obstacle? { change(it => it.link(made)) }

pub fn unlink(made: Link) { change(it => it.unlink(made)) }

pub fn glue(one: Int, other: Int) -> Hindrance? { change(it => it.glue(one, other)) }

pub fn allow(allowance: Allowance) { change(it => it.allowance = allowance) }

pub fn rename(name: Str) { change(it => it.name = name, is_rename: true) }

pub fn open(other: Crate) {
  change(it => it = copy other)
  saving.renew_id()
}

pub fn step(direction: Direction) {
  current = saving.version_of(bench.crate)
  if history.step(direction, current) is some(version) { saving.restore(version) }
}
