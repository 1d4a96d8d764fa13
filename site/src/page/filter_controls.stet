// Turning the filters, with a drawing of how they lie.
import icons { Icon }
import ../light/filters { Degrees, Filters }
import ../light/polariscope { Polariscope }
import ./studio

pub var angles = Filters {}
var is_spinning = false

task spin {
  run while @is_spinning

  loop {
    await sleep(30ms)
    @angles.turn_both((@angles.back + 1) % 180)
  }
}

fn set_spinning(is_on: Bool) {
  studio.end_typing()
  @is_spinning = is_on
}

fn turn_both(angle: Degrees) {
  set_spinning(false)
  @angles.turn_both(angle)
}

fn set_twist(twist: Degrees) {
  studio.end_typing()
  @angles.set_twist(twist)
}

pub fn stop_at(filters: Filters) {
  @is_spinning = false
  @angles = filters
}

pub view FilterControls() {
  <section class="filters" aria-label="Filters">
    <h2>"Filters"</h2>
    <div class="row">
      <div class="segmented">
        <button aria-pressed={@angles.are_crossed()} on.click={set_twist(90)}>"Crossed"</button>
        <button aria-pressed={@angles.twist() == 0} on.click={set_twist(0)}>"Parallel"</button>
      </div>
      <button class="ghost" aria-pressed={@is_spinning} on.click={set_spinning(not @is_spinning)}>
        <Icon name={icons.rotate_cw}/>"Spin"
      </button>
    </div>
    <AngleSlider label="Turn both" angle={@angles.back} on.turn={turn_both(value)}/>
    <AngleSlider label="Turn front" angle={@angles.twist()} on.turn={set_twist(value)}/>
    <Discs/>
  </section>
}

view AngleSlider(label: Str, angle: Degrees, on.turn: Degrees) {
  <label class="slider">
    <span>{label}</span>
    <input type="range" min="0" max="179" value={angle} on.input={on.turn(value)}/>
    <span class="reading" aria-hidden="true">"{angle}°"</span>
  </label>
}

// Where the two discs overlap, they're as dark as the table is.
view Discs() {
  live level = Polariscope(@angles).backdrop.green

  <svg
    viewBox="-44 -32 88 64"
    role="img"
    aria-label="Filters at {@angles.back}° and {@angles.front}°"
  >
    <Disc x={-12} angle={@angles.back}/>
    <Disc x={12} angle={@angles.front}/>
    <path
      d="M0 -27.5 A30 30 0 0 1 0 27.5 A30 30 0 0 1 0 -27.5"
      fill="rgb({@level} {@level} {@level})"
    />
  </svg>
}

view Disc(x: Int, angle: Degrees) {
  <g transform="translate({x}) rotate({angle})">
    <circle r="30"/>
    for y in -24..=24 by 6 {
      reach = F64(30 * 30 - y * y).sqrt()
      <line x1={-reach} x2={reach} y1={y} y2={y}/>
    }
  </g>
}
