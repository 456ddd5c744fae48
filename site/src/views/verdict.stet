// The advice, with the bones that prove it.
import ../bench
import ../wording/advice
import ./chip { Chips }
import ./interview
import ./lineup { Lineup }
import ./warnings { Warnings }

pub view Verdict() {
  live findings = bench.findings

  <section class="card verdict" aria-label="Verdict">
    <div class="stack">
      <h2 id="headline" aria-live="polite">{advice.headline(@findings)}</h2>
      <p id="recommendation">{advice.recommendation(@findings)}</p>
      if advice.shortfall(@findings) is some(text) { <p id="shortfall">{text}</p> }
      if bench.waiting > 0 {
        <p id="waiting" class="muted">
          "The count could rise. "
          <button class="link" on.click={interview.go_to(:measure)}>
            "Measure {bench.waiting.with_noun("doubtful piece", "doubtful pieces")}"
          </button>
        </p>
      }
    </div>
    <Lineup/>
    <Warnings disagreements={bench.sets.disagreements}/>
    if @findings.minimum() > 0 {
      <div class="proof">
        <small class="muted">
          if @findings.minimum() == 1 {
            "Any one bone proves one:"
          } else {
            "No two of these can share an animal:"
          }
        </small>
        <Chips id="witnesses" pieces={@findings.witnesses.members.map(it => it.piece)}/>
      </div>
    }
  </section>
}
