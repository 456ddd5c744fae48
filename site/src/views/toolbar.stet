// The crate's name, and what can be done to the crate as a whole.
import icons { Icon }
import widgets/dialog
import widgets/menus { Menu, MenuItem }
import ../bench
import ../rules/crate { Crate }
import ../rules/practice { Practice }
import ./interview

// Undo doesn't outlast a reload, so someone's own work isn't put aside without asking.
action switch_to(other: Crate) {
  skip if running

  if not bench.crate.is_practice and not bench.crate.pieces.is_empty() {
    is_sure = await dialog.confirm(
      "Replace this crate?",
      detail: "This browser keeps one crate at a time.",
      accept: "Replace",
      is_destructive: true,
    )
    if not is_sure { return }
  }

  bench.open(other)
  interview.start_over()
}

pub view Toolbar() {
  <div class="row toolbar">
    if bench.crate.is_practice {
      <p id="crate-name"><span class="badge warning">"Practice"</span>" {bench.crate.name}"</p>
    } else {
      <input
        aria-label="Crate name"
        placeholder="Name this crate"
        maxlength="80"
        value={bench.crate.name}
        on.change={bench.rename(value.trim())}
      />
    }
    <button
      class="ghost icon"
      aria-label="Undo"
      data-tip="Undo"
      disabled={not bench.can_undo}
      on.click={bench.undo()}
    >
      <Icon name={icons.undo_2}/>
    </button>
    <button
      class="ghost icon"
      aria-label="Redo"
      data-tip="Redo"
      disabled={not bench.can_redo}
      on.click={bench.redo()}
    >
      <Icon name={icons.redo_2}/>
    </button>
    <Menu class="ghost">
      view label() { "Practice crates" <Icon name={icons.chevron_down}/> }
      for practice in Practice.all {
        <MenuItem on.click={switch_to(practice.crate())}>{practice.title}</MenuItem>
      }
    </Menu>
    <button on.click={switch_to(Crate())}><Icon name={icons.plus}/>"New crate"</button>
  </div>
}
