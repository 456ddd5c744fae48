// The crate that's on the bench, and what it shows. To change it, call changes.stet.
import ./rules/crate { Crate }
import ./rules/doubts
import ./rules/findings { examine }
import ./saving

pub live crate = saving.crate
pub live crate_id = saving.crate_id

// The searches follow this, so that they don't run again at each letter of a name.
live contents = without_name(@crate)

pub live findings = examine(@contents)
pub live sets = @findings.sets()
pub live doubt = doubts.next_doubt(@sets, @findings.groupings[0])
pub live waiting = doubts.count_waiting(@sets)

fn without_name(take unnamed: Crate) -> Crate {
  unnamed.name = ""
  unnamed
}
