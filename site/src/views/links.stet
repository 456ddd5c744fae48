// The part of a piece's sheet where its links are made, removed and glued.
import icons { Icon }
import widgets/combobox
import widgets/toasts
import ../advice
import ../attention
import ../bench
import ../changes
import ../explanation { borrowed_side }
import ../lookup { candidates }
import ../rules/link { Bond, Link }
import ../rules/member { Member }
import ../rules/piece { Piece }
import ../rules/sets { Disagreement }
import ../words { capitalized, tag }
import ./chip { Chip }
import ./field { Field }

pub view Links(member: Member) {
  var making: Bond? = none
  var unglued: (Link, Text)? = none
  number = member.piece.number
  links = bench.sets.links.filter(link => link.has(number))

  fn stop_making() {
    @making = none
    Window.focus("links-heading")
  }

  fn remove(link: Link) {
    changes.unlink(link)
    Window.focus("links-heading")
  }

  task forget_refusal {
    restart on bench.crate

    @unglued = none
  }

  fn glue(link: Link) {
    shown = copy bench.crate
    if changes.glue(link.first, link.second) is some(hindrance) {
      text = "Not glued. {advice.why_not_glued(hindrance)}"

      // If another tab's change has only now been noticed, this fit's row may be gone.
      if bench.crate == shown { @unglued = (link, text) } else { toasts.show(text, kind: :error) }
    } else {
      attention.open(min(link.first, link.second))
      Window.focus("piece-name")
    }
  }

  <h3 id="links-heading" tabindex="-1">"Known links"</h3>
  if links.is_empty() {
    <p class="muted">"None yet. Link it only to a piece that you know it belongs with."</p>
  } else {
    <ul class="list" id="links">
      for link in links key link {
        other = bench.sets.member(link.other_than(number)).piece
        <li>
          <div>"{capitalized(link.bond.verb)} "<Chip piece={other}/></div>
          if link.bond == :fit {
            <button
              class="small"
              aria-label="Glue into one with {tag(other)}"
              on.click={glue(link)}
            >
              "Glue into one"
            </button>
          }
          <button
            class="ghost icon"
            aria-label="Remove the link to {tag(other)}"
            on.click={remove(link)}
          >
            <Icon name={icons.unlink}/>
          </button>
        </li>
        if @unglued is some((refused, text)) and refused == link {
          <li><p class="alert danger" id="not-glued" role="alert">{text}</p></li>
        }
      }
    </ul>
  }
  if borrowed_side(member, bench.sets) is some(why) { <p id="borrowed-side">{why}</p> }
  <Warnings disagreements={bench.sets.disagreements.filter(it => it.set == member.set)}/>
  if @making is some(bond) {
    <Finder piece={member.piece} bond={bond} on.done={stop_making()}/>
  } else if bench.crate.pieces.size > 1 {
    <div class="row">
      for bond in Bond.all {
        <button class="small" on.click={@making = bond}>
          <Icon name={icons.link}/>"{bond.label}…"
        </button>
      }
    </div>
  }
}

pub view Warnings(disagreements: [Disagreement]) {
  for it in disagreements key (it.set, it.aspect) {
    <p class="alert warning disagreement">{advice.warning(it)}</p>
  }
}

table prompt(bond: Bond) -> Str {
  :fit         => "Which piece does it fit at the break?"
  :articulated => "Which piece did it lie articulated with?"
}

view Finder(piece: Piece, bond: Bond, on.done) {
  var query = ""
  var refusal: Text? = none
  live options = candidates(piece, bond, @query, bench.crate.pieces, bench.crate.links)

  // Until there's something to look for, only an arrow key chooses a piece for Enter.
  live mode: combobox.Mode = if lookup.is_blank(@query) { :suggest } else { :always_open }
  live list = combobox.choices(@options, mode: @mode, on.pick: pick(value))

  task forget_refusal {
    restart on @query, bench.crate

    @refusal = none
  }

  fn pick(other: Piece) {
    if changes.link(Link { first: piece.number, second: other.number, bond }) is some(obstacle) {
      @refusal = "Not linked. {advice.refusal(obstacle)}"
    } else {
      on.done()
    }
  }

  <div class="stack finder">
    <div class="row">
      <label for="other-piece">{prompt(bond)}</label>
      <button class="ghost small end" on.click={on.done()}>"Cancel"</button>
    </div>
    if @refusal is some(text) {
      <p class="alert danger" id="refusal" role="alert">{text}</p>
    }
    // Escape is left to close the sheet.
    <Field
      id="other-piece"
      role="combobox"
      autofocus
      autocomplete="off"
      placeholder="Its number, bone or note"
      aria-autocomplete="list"
      aria-expanded={not @options.is_empty()}
      aria-controls={@list.id}
      aria-activedescendant={@list.active_id}
      text={@query}
      on.input={
        @query = value
        @list.start_over()
      }
      on.keydown={if event.key != "Escape" { _ = @list.press(event) }}
    />
    if not @options.is_empty() { <Offers list={@list} pieces={@options}/> }
    <span class="muted" role="status">
      if @options.is_empty() and not @query.is_empty() { "No matches" }
    </span>
  </div>
}

// The widget's own list only stays under its field if it always has a piece chosen.
view Offers(list: combobox.choices<Piece>, pieces: [Piece]) {
  <div role="listbox" tabindex="-1" id={list.id} aria-label="Pieces to link">
    for index, other in pieces {
      <button
        type="button"
        role="option"
        tabindex="-1"
        id={list.option_id(index)}
        aria-selected={list.active == index}
        on.mousedown={event.prevent_default()}
        on.click={list.pick(index)}
      >
        {words.piece_in_full(other)}
      </button>
    }
  </div>
}
