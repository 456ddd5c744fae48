// The crate that's on the bench, and what it shows. It's saved in the browser at every change.
import storage
import ./rules/crate { Crate }
import ./rules/doubts
import ./rules/findings { examine }
import ./rules/piece { Piece }
import ./rules/practice { Practice }

live store = storage.slot("crate", Practice.bonebed.crate())

pub live crate = @store.value
pub live findings = examine(@crate)
pub live doubt = doubts.next_doubt(@crate.pieces, @crate.allowance, @findings.groupings[0])
pub live waiting = doubts.count_waiting(@crate.pieces, @crate.allowance)

var turns = 0

// Which of the possible groupings is drawn.
pub live grouping_index = @turns % @findings.groupings.size
pub live grouping = @findings.groupings[@grouping_index]

pub fn show_next_grouping() { @turns = @grouping_index + 1 }

// The class that gives a piece the color of the animal that it's drawn in.
pub fn color_of(number: Int) -> HtmlName { color(@grouping.animal_of(number) else 0) }

pub fn color(animal_index: Int) -> HtmlName { "animal-{animal_index % 6}" }

// Returns the piece's number, or none if the crate is full.
pub fn add(piece: Piece) -> Int? { @store.change(it => it.add(piece)) }

pub fn record_measurements(pieces: [Piece]) {
  @store.change(it => for piece in pieces { it.measure(piece.number, piece.measurement) })
}
