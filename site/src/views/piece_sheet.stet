// All that's known about one piece, and how it gets on with the others.
import icons { Icon }
import widgets/dialog
import widgets/toasts
import ../attention
import ../bench
import ../changes
import ../chosen
import ../rules/piece { Piece }
import ../wording/advice
import ../wording/words { capitalized, tag }
import ./chip { Chips }
import ./colors
import ./correction { Correction }
import ./evidence { Reason }
import ./links { Links }
import ./skeleton { BonePicture }

pub view PieceSheet() {
  piece = attention.opened else return

  <dialog.Sheet
    side={:right}
    class="piece-sheet"
    aria-label={tag(piece)}
    on.close={attention.close()}
  >
    <div class="stack {colors.of_piece(piece.number)}">
      <div class="prompt">
        <div class="row">
          <span class="eyebrow">{tag(piece)}</span>
          <button class="ghost icon end" aria-label="Close" on.click={attention.close()}>
            <Icon name={icons.x}/>
          </button>
        </div>
        <h2 id="piece-name" tabindex="-1">{capitalized(words.piece_name(piece))}</h2>
        if not piece.note.is_empty() { <p class="note">{piece.note}</p> }
      </div>
      // Another crate can have the very same piece. The key keeps a half-made correction from
      // carrying over.
      <Details key={(bench.crate_id, piece)} piece={piece}/>
    </div>
  </dialog.Sheet>
}

view Details(piece: Piece) {
  var is_correcting = false

  fn remove() {
    toasts.show("Removed {tag(piece)}. Undo brings it back.")
    changes.remove(piece.number)
  }

  if @is_correcting {
    <Correction piece={piece} on.done={@is_correcting = false}/>
    return
  }

  <div class="picture">
    <BonePicture bone={piece.bone} portion={piece.portion} calipers={piece.dimension()}/>
  </div>
  <p id="facts">
    "{capitalized(piece.maturity.label)}. {words.size_summary(piece, bench.crate.allowance)}"
  </p>
  <div class="row">
    <button on.click={@is_correcting = true}>
      <Icon name={icons.pencil}/>"Correct or measure"
    </button>
    <button class="ghost danger" on.click={remove()}><Icon name={icons.trash_2}/>"Remove"</button>
  </div>
  <Relations piece={piece}/>
}

view Relations(piece: Piece) {
  member = bench.sets.member(piece.number)
  joins = bench.sets.members.filter(other => bench.sets.could_join(member, other))
  rivals = bench.sets.members.filter(other => bench.sets.clash(member, other))

  <Links member={member}/>
  <h3>"Where it could go"</h3>
  <p id="homes">{advice.homes(member, bench.sets, chosen.grouping)}</p>
  if not joins.is_empty() {
    <h3>"It could be one bone with"</h3>
    <Chips id="joins" pieces={joins.map(it => it.piece)}/>
  }
  <h3>
    if rivals.is_empty() {
      "It clashes with nothing"
    } else {
      "It clashes with {rivals.size.with_noun("piece", "pieces")}"
    }
  </h3>
  <ul class="list" id="rivals">
    for rival in rivals key rival.piece.number { <Reason a={member} b={rival}/> }
  </ul>
}
