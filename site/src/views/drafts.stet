// Readings that have been entered for a doubtful pair but not yet compared. They're kept here,
// since the pair's form goes away whenever the preparator turns to something else.
import ../bench
import ../entry { Entry }
import ../rules/anatomy { Bone }
import ../rules/piece { Piece }
import ../rules/proportions { Dimension }

// A reading means nothing once it's of another crate, another bone or another dimension.
data Subject { crate_id: Text, number: Int, bone: Bone, dimension: Dimension }

fn subject_of(piece: Piece) -> Subject {
  Subject {
    crate_id: bench.crate_id,
    number: piece.number,
    bone: piece.bone,
    dimension: piece.dimension(),
  }
}

var entries = Map<Subject, Entry>()

pub fn entry_for(piece: Piece) -> Entry {
  if piece.measurement != :not_yet { return Entry.of(piece.measurement) }
  @entries.get(subject_of(piece)) else Entry {}
}

pub fn keep(piece: Piece, entered: Entry) {
  if piece.measurement == :not_yet { @entries[subject_of(piece)] = entered }
}

// Otherwise a removed piece's reading would turn up when its number is used again.
task forget_what_needs_no_reading {
  restart on bench.crate.pieces, bench.crate_id

  unmeasured = bench.crate.pieces.filter(piece => piece.measurement == :not_yet).map(subject_of)
  @entries.retain((subject, _) => unmeasured.has(subject))
}
