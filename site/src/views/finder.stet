// The field and the list for choosing which piece to link to.
import widgets/combobox
import ../bench
import ../changes
import ../lookup { candidates }
import ../rules/link { Bond, Link }
import ../rules/piece { Piece }
import ../wording/refusals
import ../wording/words
import ./field { Field }
import ./refusal { Refusal, latest_refusal }

table prompt(bond: Bond) -> Str {
  :fit         => "Which piece does it fit at the break?"
  :articulated => "Which piece did it lie articulated with?"
}

pub view Finder(piece: Piece, bond: Bond, on.done) {
  var query = ""
  live refusal = latest_refusal(@query)
  live options = candidates(piece, bond, @query, bench.crate.pieces, bench.crate.links)

  // Until there's something to look for, only an arrow key chooses a piece for Enter.
  live mode: combobox.Mode = if lookup.is_blank(@query) { :suggest } else { :always_open }
  live list = combobox.choices(@options, mode: @mode, on.pick: pick(value))

  fn pick(other: Piece) {
    if changes.link(Link { first: piece.number, second: other.number, bond }) is some(obstacle) {
      @refusal.show("Not linked. {refusals.for_obstacle(obstacle)}")
    } else {
      on.done()
    }
  }

  <div class="stack finder">
    <div class="row">
      <label for="other-piece">{prompt(bond)}</label>
      <button class="ghost small end" on.click={on.done()}>"Cancel"</button>
    </div>
    if @refusal.text is some(text) { <Refusal text={text}/> }
    // Escape is left to close the sheet.
    <Field
      id="other-piece"
      role="combobox"
      autofocus
      autocomplete="off"
      placeholder="Its number, bone or note"
      aria-autocomplete="list"
      aria-expanded={not @options.is_empty()}
      aria-controls={@list.id}
      aria-activedescendant={@list.active_id}
      text={@query}
      on.input={
        @query = value
        @list.start_over()
      }
      on.keydown={if event.key != "Escape" { _ = @list.press(event) }}
    />
    if not @options.is_empty() { <Offers list={@list} pieces={@options}/> }
    <span class="muted" role="status">
      if @options.is_empty() and not @query.is_empty() { "No matches" }
    </span>
  </div>
}

// The widget's own list only stays under its field if it always has a piece chosen.
view Offers(list: combobox.choices<Piece>, pieces: [Piece]) {
  <div role="listbox" tabindex="-1" id={list.id} aria-label="Pieces to link">
    for index, other in pieces {
      <button
        type="button"
        role="option"
        tabindex="-1"
        id={list.option_id(index)}
        aria-selected={list.active == index}
        on.mousedown={event.prevent_default()}
        on.click={list.pick(index)}
      >
        {words.piece_in_full(other)}
      </button>
    }
  </div>
}
