// A text field that has its own undo. A browser has just one list of steps for the whole page, so
// its undo would run on from one field into another.
import page
import extra/undo { History }
import widgets/shortcuts

// A field's text, on each side of its caret.
data Contents { before: Text, after: Text = "" }

fn Contents.text(self) -> Text { @before + @after }

pub view Field(text: Str, id: HtmlName? = none, on.input: Text, ...input) {
  var spare_id = page.uuid()
  live own_id: HtmlName = id else "field-{@spare_id}"
  var has_focus = false
  var history = History<Contents>.new()
  var now = Contents { before: text }

  // The kind of edit that the latest step is made of, while that step can still grow.
  var run: Text? = none

  // Text that wasn't typed here, such as another tab's name for the crate, starts afresh.
  task follow_text {
    restart on text

    if text == @now.text() { return }
    if text != @now.text().trim() { @history.clear() }
    (@now, @run) = (Contents { before: text }, none)
  }

  fn record(typed: Str, event: TextEvent) {
    caret = event.selection?.1 else typed.size
    next = Contents { before: typed[..caret], after: typed[caret..] }
    if @run != event.input_type or not follows_on(@now, next, event.input_type) {
      @history.record(@now)
    }

    (@now, @run) = (next, event.input_type)
    on.input(typed)
  }

  fn step(is_undo: Bool) {
    has_moved = if is_undo { @history.undo(edit @now) } else { @history.redo(edit @now) }
    if not has_moved { return }
    @run = none
    on.input(@now.text())
    Window.place_caret(@own_id, @now.before)
  }

  fn press(key: KeyEvent) {
    keys = shortcuts.keys_of(key) else return
    if keys is not ("mod+z" | "mod+shift+z" | "mod+y") { return }
    key.prevent_default()
    step(keys == "mod+z")
  }

  <input
    id={@own_id}
    value={text}
    on.input={record(value, event)}
    on.keydown={press(event)}
    // A menu's Undo is sent to the field that was last typed in, wherever the focus is.
    on.beforeinput={if @has_focus and event.input_type == "historyUndo" { step(true) }}
    on.focus={@has_focus = true}
    on.blur={(@has_focus, @run) = (false, none)}
    ...
  />
}

// For the page's outermost element, so that the browser's own undo never runs.
pub fn refuse_shared_undo(event: TextEvent) {
  if event.input_type is "historyUndo" | "historyRedo" { event.prevent_default() }
}

// Characters that are typed or deleted one after another, at the caret, make one step.
fn follows_on(was: Contents, next: Contents, input_type: Str) -> Bool {
  match input_type {
    "insertText" => next.after == was.after and next.before.starts_with(was.before)
    "deleteContentBackward" => next.after == was.after
    "deleteContentForward" => next.before == was.before
    "insertCompositionText" => true
    else => false
  }
}
