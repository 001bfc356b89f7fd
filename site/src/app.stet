// A page for furnishing rooms whose pictures show one another, and flying down them forever.
import site
import ./ui/stage { Stage }

const config = site.Config { wasm: ["site/src/darkroom"] }

view Page() {
  <div class="app dark">
    <header>
      <h1>"The Room " <em>"Inside Itself"</em></h1>
    </header>
    <main>
      <Stage/>
    </main>
  </div>
}
