// The crate as the browser keeps it, which is the same in every tab. Only changes.stet writes it.
import page
import storage
import ./history { Version }
import ./rules/crate { Crate }
import ./rules/practice { Practice }

pub live store =
  storage.slot("crate", Practice.bonebed.crate(), on.outside_change: follow_other_tab())

live id_store = storage.slot("crate-id", Text(""))

fn follow_other_tab() {
  // Undo would otherwise erase what that tab has done.
  history.clear()
  @id_store.read_again()
}

pub live crate = @store.value
pub live is_unreadable = @store.is_unreadable

// Two crates can have the very same pieces, so each that's opened, in any tab, gets a new id.
pub live crate_id = @id_store.value

pub fn renew_id() { @id_store.set(page.uuid()) }

// These contents, as a version of the crate that's open.
pub fn version_of(take contents: Crate) -> Version {
  Version { crate_id: @crate_id, crate: contents }
}

pub fn restore(version: Version) {
  @store.set(version.crate)
  if version.crate_id != @crate_id { @id_store.set(version.crate_id) }
}
