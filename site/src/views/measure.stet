// The second half of the interview: measurements for one doubtful pair at a time.
import ../bench
import ../changes
import ../entry { Entry }
import ../rules/doubts { Doubt, Kinship }
import ../rules/piece { Piece }
import ../wording/explanation { comparison }
import ../wording/words
import ./calipers { Calipers }
import ./chip { Chip }
import ./colors
import ./drafts
import ./outcome
import ./skeleton { BonePicture }

table question(kinship: Kinship) -> Str {
  :one_bone       => "Parts of one bone?"
  :left_and_right => "A left and a right?"
  :one_skeleton   => "From one skeleton?"
}

pub view Measure() {
  if bench.doubt is some(doubt) {
    // Another crate can have the very same pair. The key keeps a typed reading from carrying over.
    <PairForm key={(bench.crate_id, doubt)} doubt={doubt}/>
  } else {
    <div class="prompt">
      <h2 id="question" tabindex="-1">"Nothing to measure"</h2>
      <p class="muted">
        "There's no doubtful pair that a measurement could settle. Describe another bone, and there may be."
      </p>
    </div>
  }
}

view PairForm(doubt: Doubt) {
  var first = drafts.entry_for(doubt.first)
  var second = drafts.entry_for(doubt.second)
  live answers = (@first.measurement(), @second.measurement())
  live is_ready = @answers is (some(one), some(other))
    and (one, other) != (doubt.first.measurement, doubt.second.measurement)

  task keep_drafts {
    restart on @first, @second

    drafts.keep(doubt.first, @first)
    drafts.keep(doubt.second, @second)
  }

  fn compare() {
    if not @is_ready { return }
    (some(one), some(other)) = @answers else return
    a = Piece { ..doubt.first, measurement: one }
    b = Piece { ..doubt.second, measurement: other }
    minimum = bench.findings.minimum()
    changes.record_measurements([a, b])
    outcome.tell(
      comparison(bench.sets.member(a.number), bench.sets.member(b.number), bench.sets),
      minimum,
    )
    Window.focus("question")
  }

  <form class="stack" on.submit={compare()}>
    <div class="prompt">
      <span class="eyebrow">"A doubtful pair"</span>
      <h2 id="question" tabindex="-1">{question(doubt.kinship)}</h2>
      <p class="muted">"Nothing so far keeps these two apart, but their sizes might."</p>
    </div>
    <Specimen piece={doubt.first} reading={edit @first}/>
    <Specimen piece={doubt.second} reading={edit @second}/>
    <button class="primary" disabled={not @is_ready}>"Compare"</button>
  </form>
}

view Specimen(piece: Piece, edit reading: Entry) {
  <div class="specimen {colors.of_piece(piece.number)}">
    <div class="heading">
      <BonePicture bone={piece.bone} portion={piece.portion} calipers={piece.dimension()}/>
      <div><Chip piece={piece}/></div>
    </div>
    if piece.measurement is :taken(_) {
      <p class="known">{words.size_summary(piece, bench.crate.allowance)}</p>
    } else {
      <Calipers piece={piece} reading={edit @reading}/>
    }
  </div>
}
