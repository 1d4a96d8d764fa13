import site
import widgets/toasts
import ./page/album_strip { AlbumStrip }
import ./page/controls { FreezeButton, LoadControls, ToolControls, WordControls }
import ./page/filter_controls { FilterControls }
import ./page/picture_dialog { PictureDialog }
import ./page/shortcuts { is_freeze_key, is_undo_key }
import ./page/stage { Stage }
import ./page/studio

const config = site.Config { base: "./", wasm: ["site/src/engine"] }

fn obey_shortcut(event: KeyEvent) {
  if is_freeze_key(event) { studio.freeze() }
  if not is_undo_key(event) { return }

  // The browser's own undo would edit the word, and so recast it.
  event.prevent_default()
  if picture_dialog.is_open { return }
  if event.shift { studio.redo() } else { studio.undo() }
}

view Page() {
  <main class="dark" on.keydown={obey_shortcut(event)}>
    <header>
      <hgroup>
        <h1>"Letters Full of Rainbows"</h1>
        <p>"Clear rubber between polarizing filters"</p>
      </hgroup>
      <WordControls/>
      <FreezeButton/>
    </header>
    <div class="workbench">
      <Stage/>
      <AlbumStrip/>
      <PictureDialog/>
      <toasts.ToastList/>
    </div>
    <div class="controls">
      <ToolControls/>
      <LoadControls/>
      <FilterControls/>
    </div>
  </main>
}
