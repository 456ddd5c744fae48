// The form for changing what was said about a piece.
import ../changes
import ../entry { Entry }
import ../rules/anatomy { Bone, Maturity, Portion, Side }
import ../rules/piece { Piece }
import ../wording/refusals
import ../wording/words { capitalized }
import ./calipers { Calipers }
import ./field { Field }
import ./refusal { Refusal, latest_refusal }

// The sides that a paired bone can be given.
type Flank = left | right | unknown

table flank_of(side: Side) -> Flank {
  :left  => :left
  :right => :right
  else   => :unknown
}

table side_of(is_paired: Bool, flank: Flank) -> Side {
  false | _        => :midline
  true  | :left    => :left
  true  | :right   => :right
  true  | :unknown => :unknown
}

pub view Correction(piece: Piece, on.done) {
  var bone = piece.bone
  var flank = flank_of(piece.side)
  var portion = piece.portion
  var maturity = piece.maturity
  var note = piece.note

  // A glued piece's note may be over the usual limit, and a browser would refuse any edit to it.
  note_limit = max(120, piece.note.utf16_size())

  // A number means nothing once it's of another bone or another dimension. So the piece's own is
  // kept apart from one that's typed after such a change.
  var own_reading = Entry.of(piece.measurement)
  var new_reading = Entry {}

  live draft = Piece {
    ..piece,
    bone: @bone,
    side: side_of(@bone.is_paired, @flank),
    portion: @portion,
    maturity: @maturity,
    note: @note.trim(),
  }

  live is_measured_alike = @bone == piece.bone and @draft.dimension() == piece.dimension()
  live measurement = if @is_measured_alike {
    @own_reading.measurement()
  } else {
    @new_reading.measurement()
  }

  live refusal = latest_refusal(@draft)

  fn save() {
    corrected = Piece { ..@draft, measurement: @measurement else return }
    if changes.correct(corrected) is some(obstacle) {
      @refusal.show(
        "Not saved. {refusals.for_obstacle(obstacle)} If this is right, remove a link first."
      )
    } else {
      on.done()
    }
  }

  <form on.submit={save()}>
    <label>
      "Bone"
      <select autofocus value={edit @bone} on.change={@new_reading = Entry {}}>
        for choice in Bone.all {
          <option value={choice.name}>{capitalized(choice.label)}</option>
        }
      </select>
    </label>
    if @bone.is_paired {
      <label>
        "Side"
        <select value={edit @flank}>
          for choice in Flank.all {
            <option value={choice.name}>{capitalized(choice.name)}</option>
          }
        </select>
      </label>
    }
    <label>
      "Portion"
      <select value={edit @portion} on.change={@new_reading = Entry {}}>
        for choice in Portion.all {
          <option value={choice.name}>{capitalized(words.portion_name(@bone, choice))}</option>
        }
      </select>
    </label>
    <label>
      "Maturity"
      <select value={edit @maturity}>
        for choice in Maturity.all {
          <option value={choice.name}>{capitalized(choice.label)}</option>
        }
      </select>
    </label>
    if @is_measured_alike {
      <Calipers piece={@draft} reading={edit @own_reading}/>
    } else {
      if piece.measurement is :taken(_) {
        <p class="alert warning">"The old measurement doesn't apply, and will be dropped."</p>
      }
      <Calipers piece={@draft} reading={edit @new_reading}/>
    }
    <label>
      "Field number or note" <Field maxlength={note_limit} text={@note} on.input={@note = value}/>
    </label>
    if @refusal.text is some(text) { <Refusal text={text}/> }
    <footer>
      <button class="primary" disabled={@measurement is none}>"Save"</button>
      <button type="button" on.click={on.done()}>"Cancel"</button>
    </footer>
  </form>
}
