// The preparator's side of the page.
import widgets/tabs
import ./describe { Describe }
import ./measure { Measure }
import ./outcome { Outcome }

pub type Stage = describe | measure

var stage = Stage.describe

pub fn go_to(next: Stage) {
  @stage = next
  Window.focus("question")
}

pub fn start_over() {
  @stage = :describe
  describe.start_over()
}

pub view Interview() {
  <section class="card stack interview" aria-label="Interview">
    <tabs.Tabs
      id="stages"
      aria-label="Interview"
      items={Stage.all}
      selected={@stage}
      on.select={@stage = value}
    >
      view label(tab) {
        match tab {
          :describe => "1. Describe bones"
          :measure => "2. Measure pairs"
        }
      }
    </tabs.Tabs>
    <Outcome/>
    <tabs.Panel id="stages" class="stack">
      match @stage {
        :describe => <Describe/>
        :measure => <Measure/>
      }
    </tabs.Panel>
  </section>
}
