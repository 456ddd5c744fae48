// The sets whose sizes or maturities disagree, for the verdict and for a piece's sheet.
import ../advice
import ../rules/sets { Disagreement }

pub view Warnings(disagreements: [Disagreement]) {
  for it in disagreements key (it.set, it.aspect) {
    <p class="alert warning disagreement">{advice.warning(it)}</p>
  }
}
