// The steps that can be undone and redone. They last until the page is reloaded.
import extra/undo { History }
import ./rules/crate { Crate }

// The crate at one step. Opening another crate is a step too, so this has the crate's id.
pub data Version { crate_id: Text, crate: Crate }

pub type Direction = undo | redo

var steps = History<Version>.new(max_steps: 100)

// Whether the latest step was typing the name.
var is_naming = false

pub live can_undo = @steps.can_undo()
pub live can_redo = @steps.can_redo()

// Adds a step for a change that has been made. The letters of a name share a step.
pub fn record(take before: Version, is_rename: Bool) {
  if not (is_rename and @is_naming and @steps.can_undo()) { @steps.record(before) }
  @is_naming = is_rename
}

// Moves one step from the current version, and returns the one that's there, if there is one.
pub fn step(direction: Direction, take version: Version) -> Version? {
  @is_naming = false
  has_moved = match direction {
    :undo => @steps.undo(edit version)
    :redo => @steps.redo(edit version)
  }

  if has_moved { version } else { none }
}

pub fn clear() { @steps.clear() }
