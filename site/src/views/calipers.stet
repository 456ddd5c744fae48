// The field for one piece's measurement.
import ../bench
import ../entry { Entry }
import ../rules/piece { Piece }
import ../rules/practice
import ../rules/proportions { Dimension }
import ../wording/words { capitalized, tag }
import ./field { Field }

// A third counts as surviving with nearly half of it gone, and a short reading could prove an
// animal.
table instructions(dimension: Dimension) -> Str {
  :length   => "Tip to tip. If a tip is missing, it can't be measured."
  :width(_) => "Edge to edge. If an edge is missing, it can't be measured."
}

pub view Calipers(piece: Piece, edit reading: Entry) {
  live measurement = @reading.measurement()
  live lengths =
    Piece { ..piece, measurement: @measurement else :not_yet }.body_lengths(bench.crate.allowance)
  name = capitalized(words.dimension_name(piece))

  <div class="calipers">
    <label>
      {name}
      <small class="muted">{instructions(piece.dimension())}</small>
      <span class="input">
        <Field
          inputmode="numeric"
          autocomplete="off"
          aria-label="{name}, {tag(piece)}"
          aria-description={instructions(piece.dimension())}
          aria-invalid={@measurement is none}
          disabled={@reading.is_impossible}
          text={@reading.typed}
          on.input={@reading.typed = value}
        />
        <span>"mm"</span>
      </span>
    </label>
    <small class="implied" aria-live="polite">
      if @measurement is none {
        <span class="danger">{entry.unreadable}</span>
      } else if @lengths is some(lengths) {
        "Suits an animal of {words.range(lengths)}."
        if entry.is_unlikely(lengths) {
          <span class="danger">" That's unlikely. Is it in millimeters?"</span>
        }
      }
    </small>
    <div class="row">
      <label>
        <input
          type="checkbox"
          aria-label="{tag(piece)} can't be measured"
          checked={edit @reading.is_impossible}
        />
        "Can't be measured"
      </label>
      if practice.reading(bench.crate, piece) is some(millimeters) {
        <button
          type="button"
          class="small end"
          aria-label="Read the calipers on {tag(piece)}"
          on.click={@reading = Entry.of(:taken(millimeters))}
        >
          "Read the calipers"
        </button>
      }
    </div>
  </div>
}
