// The preparator's side of the page.
import ./describe { Describe }
import ./outcome { Outcome }

pub view Interview() {
  <section class="card stack interview" aria-label="Interview">
    <Outcome/>
    <Describe/>
  </section>
}
