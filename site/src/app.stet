import site
import ./page/controls { LoadControls, ToolControls, WordControls }
import ./page/filter_controls { FilterControls }
import ./page/stage { Stage }

const config = site.Config { base: "./", wasm: ["site/src/engine"] }

view Page() {
  <main class="dark">
    <header>
      <hgroup>
        <h1>"Letters Full of Rainbows"</h1>
        <p>"Clear rubber between polarizing filters"</p>
      </hgroup>
      <WordControls/>
    </header>
    <Stage/>
    <div class="controls">
      <ToolControls/>
      <LoadControls/>
      <FilterControls/>
    </div>
  </main>
}
