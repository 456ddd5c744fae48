// How each measured piece compares in size, and how much difference is allowed.
import ../bench
import ../changes
import ../rules/piece { Piece }
import ../rules/proportions { Allowance, Lengths }
import ../wording/words
import ./chip { Chip }
import ./colors
import ./reference { ReferenceTable }

pub view Sizes() {
  <div class="stack">
    <article class="card stack">
      <h3>"How long an animal each piece suits"</h3>
      <p class="muted">"Two pieces whose bars don't meet can't be from one animal."</p>
      <Chart/>
      <AllowanceChoice/>
    </article>
    <ReferenceTable/>
  </div>
}

fn measured(pieces: [Piece], allowance: Allowance) -> List<(Piece, Lengths)> {
  pieces
    .filter_map(piece => (copy piece, try piece.body_lengths(allowance)))
    .sorted_by(((_, lengths)) => -(lengths.low + lengths.high))
}

view Chart() {
  live rows = measured(bench.crate.pieces, bench.crate.allowance)

  // The axis has five steps, each a whole number of meters.
  live step = (@rows.map(((_, lengths)) => lengths.high).max() else 1).ceil_div(50)

  if @rows.is_empty() {
    <p class="empty">"No piece has been measured yet."</p>
    return
  }

  <ul class="chart">
    for (piece, lengths) in @rows key piece.number {
      is_left_out = bench.sets.leaves_out(:size, bench.sets.member(piece.number))
      <li class={colors.of_piece(piece.number)} class.left-out={is_left_out}>
        <div><Chip piece={piece}/></div>
        <div class="track">
          <div
            class="bar"
            data-number={piece.number}
            style.left="{F64(lengths.low * 2) / F64(@step)}%"
            style.width="{F64((lengths.high - lengths.low) * 2) / F64(@step)}%"
          ></div>
        </div>
        <small class="range">
          {words.range(lengths)}
          if is_left_out { <em>" left out"</em> }
        </small>
      </li>
    }
    <li aria-hidden="true">
      <div class="axis">
        for tick in 0..=5 { <small>"{tick * @step} m"</small> }
      </div>
    </li>
  </ul>
  if bench.sets.disagreements.any(it => it.aspect == :size) {
    <small class="muted" id="left-out">
      "A hollow bar is left out of every comparison, since the sizes in its set disagree."
    </small>
  }
}

view AllowanceChoice() {
  allowance = bench.crate.allowance

  <div class="row">
    <strong id="preservation">"Preservation"</strong>
    <div class="segmented" role="group" aria-labelledby="preservation">
      for choice in Allowance.all {
        <button aria-pressed={choice == allowance} on.click={changes.allow(choice)}>
          {choice.label}
        </button>
      }
    </div>
    <small class="muted" id="allowance">{words.allowance_summary(allowance)}</small>
  </div>
}
