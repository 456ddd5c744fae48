import ./views/results { Results }
import ./views/skeleton { PortionClips }

view Page() {
  <main class="flow">
    <PortionClips/>
    <h1>"One Animal or Several"</h1>
    <Results/>
  </main>
}
