// The fields, buttons and sliders round the canvas.
import icons { Icon }
import ../bench/hand { Tool }
import ../bench/rig { Rig }
import ../lettering/typeface { Typeface }
import ./studio

pub view WordControls() {
  <div class="word">
    <input
      aria-label="Your word"
      placeholder="Type a word"
      autocomplete="off"
      autocapitalize="off"
      spellcheck="false"
      value={studio.text}
      on.input={studio.set_text(value)}
    />
    <div class="segmented" role="group" aria-label="Typeface">
      for face in Typeface.all {
        <button
          class="face-{face.name}"
          aria-pressed={face == studio.face}
          on.click={studio.set_face(face)}
        >
          {face.label}
        </button>
      }
    </div>
  </div>
}

pub view FreezeButton() {
  <button
    class="primary"
    aria-keyshortcuts="F"
    disabled={not studio.can_freeze}
    on.click={studio.freeze()}
  >
    <Icon name={icons.snowflake}/>"Freeze"
  </button>
}

pub view LoadControls() {
  <section aria-label="Load">
    <h2>"Load"</h2>
    <div class="row">
      <div class="segmented">
        for rig in Rig.all {
          <button aria-pressed={rig == studio.rig} on.click={studio.set_rig(rig)}>
            {rig.label}
          </button>
        }
      </div>
      <button class="ghost" on.click={studio.send(:flick)}><Icon name={icons.zap}/>"Flick"</button>
    </div>
    <label class="slider">
      <span>{studio.rig.load_label}</span>
      <input type="range" min="0" max="100" value={studio.load} on.input={studio.set_load(value)}/>
      <span class="reading" aria-hidden="true">"{studio.load}%"</span>
    </label>
    <p class="hint wide-only">
      "With no load, the letters go dark. Any that you hook together may stay colored until you "
      "pull them apart or press Recast. Press F to freeze a picture in the middle of a pinch."
    </p>
  </section>
}

table hint_for(tool: Tool) -> Str {
  :pinch => "Hold a letter to pinch it, and drag to bend it. Start on the bare table to poke and flick."
  :clamp => "A clamp is a pinch that stays when you let go. Press it again to take it off."
  :snip  => "Tap a letter to notch it, or draw a line to cut along. Threads can be cut too."
}

pub view ToolControls() {
  <section aria-label="Tools">
    <h2>"Tools"</h2>
    <div class="row">
      <div class="segmented">
        <ToolButton tool={:pinch}><Icon name={icons.hand}/>"Pinch"</ToolButton>
        <ToolButton tool={:clamp}><Icon name={icons.paperclip}/>"Clamp"</ToolButton>
        <ToolButton tool={:snip}><Icon name={icons.scissors}/>"Snip"</ToolButton>
      </div>
      <button class="ghost" on.click={studio.recast()}>
        <Icon name={icons.rotate_ccw}/>"Recast"
      </button>
    </div>
    <div class="row">
      <button
        class="ghost"
        aria-keyshortcuts="Control+Z Meta+Z"
        disabled={not studio.can_undo}
        on.click={studio.undo()}
      >
        <Icon name={icons.undo_2}/>"Undo"
      </button>
      <button
        class="ghost"
        aria-keyshortcuts="Control+Shift+Z Meta+Shift+Z"
        disabled={not studio.can_redo}
        on.click={studio.redo()}
      >
        <Icon name={icons.redo_2}/>"Redo"
      </button>
    </div>
    <p class="hint">{hint_for(studio.tool)}</p>
  </section>
}

view ToolButton(tool: Tool, children: view()) {
  <button aria-pressed={tool == studio.tool} on.click={studio.set_tool(tool)}>children()</button>
}
