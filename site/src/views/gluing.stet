// Gluing a piece to one that it fits, from its sheet.
import widgets/toasts
import ../attention
import ../bench
import ../changes
import ../rules/link { Link }
import ../rules/piece { Piece }
import ../wording/refusals
import ./refusal { latest_refusal }

pub helper gluing_of(piece: Piece) {
  live refusal = latest_refusal(piece)
  var refused_fit: Link? = none

  pub fn glue(fit: Link) {
    shown = copy bench.crate
    hindrance = changes.glue(fit.first, fit.second) else {
      attention.open(min(fit.first, fit.second))
      Window.focus("piece-name")
      return
    }

    text = "Not glued. {refusals.for_hindrance(hindrance)}"

    // If another tab's change has only now been noticed, this fit's row may be gone.
    if bench.crate == shown {
      @refused_fit = fit
      @refusal.show(text)
    } else {
      toasts.show(text, kind: :error)
    }
  }

  // Why this fit wasn't glued, if it's the one that was just refused.
  pub fn refusal_of(fit: Link) -> Text? {
    if @refused_fit == fit { @refusal.text } else { none }
  }
}
