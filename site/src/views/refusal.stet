// Why a change wasn't made, for as long as that's still the reason.
import ../bench

// `attempt` is what the person has entered. A refusal is forgotten when that or the crate changes.
pub helper latest_refusal<T: Equal + Copy + Owned>(attempt: T) {
  pub var text: Text? = none

  pub fn show(why: Str) { @text = why }

  task forget {
    restart on attempt, bench.crate

    @text = none
  }
}

pub view Refusal(text: Str, id: HtmlName = "refusal") {
  <p class="alert danger" id={id} role="alert">{text}</p>
}
