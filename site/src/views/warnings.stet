// The sets whose sizes or maturities disagree, for the verdict and for a piece's sheet.
import ../rules/sets { Disagreement }
import ../wording/advice

pub view Warnings(disagreements: [Disagreement]) {
  for it in disagreements key (it.set, it.aspect) {
    <p class="alert warning disagreement">{advice.warning(it)}</p>
  }
}
