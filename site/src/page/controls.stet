// The fields, buttons and sliders round the canvas.
import ../lettering/typeface { Typeface }
import ./studio

pub view WordControls() {
  <div class="word">
    <input
      aria-label="Your word"
      placeholder="Type a word"
      autocomplete="off"
      autocapitalize="off"
      spellcheck="false"
      value={studio.text}
      on.input={studio.set_text(value)}
    />
    <div class="segmented" role="group" aria-label="Typeface">
      for face in Typeface.all {
        <button
          class="face-{face.name}"
          aria-pressed={face == studio.face}
          on.click={studio.set_face(face)}
        >
          {face.label}
        </button>
      }
    </div>
  </div>
}

pub view LoadControls() {
  <section aria-label="Load">
    <h2>"Load"</h2>
    <label class="slider">
      <span>"Squeeze"</span>
      <input type="range" min="0" max="100" value={studio.load} on.input={studio.set_load(value)}/>
      <span class="reading" aria-hidden="true">"{studio.load}%"</span>
    </label>
  </section>
}
