// The crate that's on the bench, and what it shows. It's saved in the browser at every change.
import page
import storage
import extra/undo { History }
import ./rules/crate { Crate }
import ./rules/doubts
import ./rules/findings { examine }
import ./rules/glue { Hindrance }
import ./rules/grouping { Grouping }
import ./rules/link { Link }
import ./rules/obstacle { Obstacle }
import ./rules/piece { Piece }
import ./rules/practice { Practice }
import ./rules/proportions { Allowance }

data Version { crate_id: Text, crate: Crate }

var history = History<Version>.new(max_steps: 100)

live store = storage.slot("crate", Practice.bonebed.crate(), on.outside_change: follow_other_tab())
live id_store = storage.slot("crate-id", Text(""))

fn follow_other_tab() {
  // Undo would otherwise erase what that tab has done.
  @history.clear()
  @id_store.read_again()
}

// Two crates can have the very same pieces, so each that's opened, in any tab, gets a new id.
pub live crate_id = @id_store.value

pub live crate = @store.value
pub live is_unreadable = @store.is_unreadable

// The searches follow this, so that they don't run again at each letter of a name.
live contents = without_name(@crate)

pub live findings = examine(@contents)
pub live sets = @findings.sets()
pub live doubt = doubts.next_doubt(@sets, @findings.groupings[0])
pub live waiting = doubts.count_waiting(@sets)

fn without_name(take unnamed: Crate) -> Crate {
  unnamed.name = ""
  unnamed
}

pub live can_undo = @history.can_undo()
pub live can_redo = @history.can_redo()

var turns = 0

// Which of the possible groupings is drawn.
pub live grouping_index = @turns % @findings.groupings.size
pub live grouping = @findings.groupings[@grouping_index]

pub fn show_next_grouping() { @turns = @grouping_index + 1 }

// The class that gives a piece the color of the animal that it's drawn in.
pub fn color_of(number: Int) -> HtmlName {
  color(@grouping.animal_of(number) else panic("every piece is in an animal"))
}

pub fn color(animal_index: Int) -> HtmlName { "animal-{animal_index % 6}" }

// Whether the latest step was typing the name.
var is_naming = false

// Saves a change as one step that can be undone. The letters of a name share a step.
fn change<R: Owned>(make_change: pure fn(edit Crate) -> R, is_rename: Bool = false) -> R {
  offered = numbers_in(@findings.groupings)
  (before, answer) = @store.change(it => {
    was = copy it
    (was, make_change(edit it))
  })

  if before == @crate { return answer }
  if not (is_rename and @is_naming and @history.can_undo()) {
    @history.record(Version { crate_id: @crate_id, crate: before })
  }

  @is_naming = is_rename
  if numbers_in(@findings.groupings) != offered { @turns = 0 }
  answer
}

fn numbers_in(groupings: [Grouping]) -> List<List<List<Int>>> { groupings.map(it => it.numbers()) }

// Returns the piece's number, or none if the crate is full.
pub fn add(piece: Piece) -> Int? {
  count = @crate.pieces.size
  change(it => _ = it.add(piece))
  if @crate.pieces.size > count { @crate.pieces.last()?.number } else { none }
}

pub fn record_measurements(pieces: [Piece]) {
  change(it => for piece in pieces { it.measure(piece.number, piece.measurement) })
}

pub fn correct(piece: Piece) -> Obstacle? { change(it => it.correct(piece)) }

pub fn remove(number: Int) { change(it => it.remove(number)) }

pub fn link(made: Link) -> Obstacle? { change(it => it.link(made)) }

pub fn unlink(made: Link) { change(it => it.unlink(made)) }

pub fn glue(one: Int, other: Int) -> Hindrance? { change(it => it.glue(one, other)) }

pub fn allow(allowance: Allowance) { change(it => it.allowance = allowance) }

pub fn rename(name: Str) { change(it => it.name = name, is_rename: true) }

pub fn open(other: Crate) {
  change(it => it = copy other)
  @id_store.set(page.uuid())
}

pub fn undo() {
  @is_naming = false
  var current = Version { crate_id: @crate_id, crate: @crate }
  if @history.undo(edit current) { restore(current) }
}

pub fn redo() {
  @is_naming = false
  var current = Version { crate_id: @crate_id, crate: @crate }
  if @history.redo(edit current) { restore(current) }
}

fn restore(version: Version) {
  @store.set(version.crate)
  if version.crate_id != @crate_id { @id_store.set(version.crate_id) }
}
