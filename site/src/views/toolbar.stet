// The crate's name, and what can be done to the crate as a whole.
import icons { Icon }
import uploads
import widgets/menus { Menu, MenuItem }
import ../bench
import ../changes
import ../history
import ../rules/crate { Crate }
import ../rules/practice { Practice }
import ./crate_files
import ./field { Field }

pub view Toolbar() {
  <div class="row toolbar">
    if bench.crate.is_practice {
      <p id="crate-name"><span class="badge warning">"Practice"</span>" {bench.crate.name}"</p>
    } else {
      // The key keeps Ctrl+Z from undoing what was typed for another crate of the same name.
      <Field
        key={bench.crate_id}
        aria-label="Crate name"
        placeholder="Name this crate"
        maxlength="80"
        text={bench.crate.name}
        on.input={changes.rename(value)}
        on.change={changes.rename(value.trim())}
      />
    }
    <button
      class="ghost icon"
      aria-label="Undo"
      data-tip="Undo"
      disabled={not history.can_undo}
      on.click={changes.step(:undo)}
    >
      <Icon name={icons.undo_2}/>
    </button>
    <button
      class="ghost icon"
      aria-label="Redo"
      data-tip="Redo"
      disabled={not history.can_redo}
      on.click={changes.step(:redo)}
    >
      <Icon name={icons.redo_2}/>
    </button>
    <Menu class="ghost">
      view label() { "Practice crates" <Icon name={icons.chevron_down}/> }
      for practice in Practice.all {
        <MenuItem on.click={crate_files.switch_to(practice.crate())}>{practice.title}</MenuItem>
      }
    </Menu>
    <uploads.FileButton
      class="ghost"
      accept=".json"
      multiple={false}
      on.files={for file in value { crate_files.open(file) }}
    >
      "Open"
    </uploads.FileButton>
    <Menu class="ghost" disabled={bench.crate.pieces.is_empty()}>
      view label() { "Download" <Icon name={icons.chevron_down}/> }
      <MenuItem on.click={crate_files.download_report()}>"The report, as text"</MenuItem>
      <MenuItem on.click={crate_files.download_crate()}>"The crate, to open later"</MenuItem>
    </Menu>
    <button on.click={crate_files.switch_to(Crate())}><Icon name={icons.plus}/>"New crate"</button>
  </div>
}
