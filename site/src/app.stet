import ./views/interview { Interview }
import ./views/results { Results }
import ./views/skeleton { PortionClips }

view Page() {
  <div class="page">
    <header class="masthead">
      <hgroup>
        <h1>"One Animal or Several"</h1>
        <p>
          "Describe a crate of "
          <i>"Allosaurus"</i>
          " bones, and learn how many skeletons it must hold."
        </p>
      </hgroup>
    </header>
    <main class="bench">
      <Interview/>
      <Results/>
    </main>
    <PortionClips/>
  </div>
}
