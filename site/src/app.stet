import widgets/dialog
import widgets/shortcuts { Command }
import widgets/toasts
import widgets/tooltips
import ./changes
import ./history { Direction }
import ./saving
import ./views/field
import ./views/interview { Interview }
import ./views/piece_sheet { PieceSheet }
import ./views/results { Results }
import ./views/skeleton { PortionClips }
import ./views/toolbar { Toolbar }

const commands: List<Command<Direction>> = [
  Command { id: :undo, label: "Undo", keys: "mod+z" },
  Command { id: :redo, label: "Redo", keys: "mod+shift+z" },
]

view Page() {
  var listener = shortcuts.Listener()

  fn hear(key: KeyEvent) {
    if @listener.press(key, commands) is some(direction) { changes.step(direction) }
  }

  <div class="page" on.keydown={hear(event)} on.beforeinput={field.refuse_shared_undo(event)}>
    <header class="masthead">
      <hgroup>
        <h1>"One Animal or Several"</h1>
        <p>"How many skeletons does a crate of " <i>"Allosaurus"</i> " bones hold?"</p>
      </hgroup>
      <Toolbar/>
    </header>
    if saving.is_unreadable {
      <p class="alert danger" role="alert">
        "The saved crate couldn't be read, so this is the practice one."
      </p>
    }
    <main class="bench">
      <Interview/>
      <Results/>
    </main>
    <footer class="method">
      "Two pieces can't share an animal if they repeat a part of one bone, are two stages apart in maturity, or suit different body lengths. Linked pieces always share one. The proportions are a sample, so treat a mismatch in size as a lead to check. Your crate stays in this browser."
    </footer>
    <PortionClips/>
    <PieceSheet/>
    <toasts.ToastList/>
    <dialog.ConfirmDialog/>
    <tooltips.Tooltips/>
  </div>
}
