import site
import ./page/album { FreezeButton }
import ./page/controls { LoadControls, ToolControls, WordControls }
import ./page/filter_controls { FilterControls }
import ./page/stage { Stage }

const config = site.Config { base: "./", wasm: ["site/src/engine"] }

// A Greek or Cyrillic layout has no F, so there it's the key that's in F's place.
fn is_freeze_key(event: KeyEvent) -> Bool {
  is_plain = not (event.in_text_field or event.ctrl or event.meta or event.alt or event.repeat)
  is_in_place = event.code == "KeyF" and event.key.bytes.any(byte => byte >= 128)
  is_plain and (event.key == "f" or event.key == "F" or is_in_place)
}

view Page() {
  <main class="dark" on.keydown={if is_freeze_key(event) { album.freeze() }}>
    <header>
      <hgroup>
        <h1>"Letters Full of Rainbows"</h1>
        <p>"Clear rubber between polarizing filters"</p>
      </hgroup>
      <WordControls/>
      <FreezeButton/>
    </header>
    <Stage/>
    <div class="controls">
      <ToolControls/>
      <LoadControls/>
      <FilterControls/>
    </div>
  </main>
}
