// The case for the minimum, pair by pair, so that it can be checked at the bench.
import ../bench
import ../rules/member { Member }
import ../wording/explanation { explain }
import ../wording/words { tag }
import ./chip { Chip }
import ./colors
import ./skeleton { BonePicture }

const pairs_at_a_time = 15

pub view Evidence() {
  var limit = pairs_at_a_time
  live witnesses = bench.findings.witnesses.members
  live pairs = bench.findings.witnesses.pairs(@limit)
  live pair_count = @witnesses.size * (@witnesses.size - 1) / 2

  <article class="card stack">
    if @witnesses.size < 2 {
      <h3>"No two pieces clash"</h3>
      <p class="muted">"A duplicate, or a mismatch in size or maturity, would be set out here."</p>
    } else {
      <h3>"{@witnesses.size} bones that can't share an animal"</h3>
      <ul class="witnesses">
        for piece in @witnesses.map(it => it.piece) {
          <li class={colors.of_piece(piece.number)}>
            <BonePicture bone={piece.bone} portion={piece.portion}/>
            <Chip piece={piece}/>
          </li>
        }
      </ul>
      <ul class="list" id="pairs">
        for (a, b) in @pairs key (a.piece.number, b.piece.number) {
          <Reason a={a} b={b}/>
        }
      </ul>
      if @limit < @pair_count {
        <button on.click={@limit *= 4}>"Show more of the {@pair_count} pairs"</button>
      }
    }
  </article>
}

// Draws nothing if the two don't clash.
pub view Reason(a: Member, b: Member) {
  why = explain(a, b, bench.sets) else return

  <li>
    <div>
      <strong>"{tag(a.piece)} and {tag(b.piece)}"</strong>
      <small>{why.text}</small>
    </div>
    <span class="badge">{why.kind.label}</span>
  </li>
}
