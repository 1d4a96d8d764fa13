// Gives each piece its shape back, once it has been free of loads and hands for a while. Its own
// stiffness isn't always enough. It may be snagged on a neighbor or on itself, or a thin neck may
// be too weak to drag the rest across the table.
import bytes { Bytes }
import ../plane/point { Point }
import ../rubber/body { Body }
import ../rubber/contact { Contacts }
import ../rubber/piece { Piece, pieces_of }
import ../rubber/snip { Cut }
import ./bench { ticks_per_second }
import ./fingers { finger_radius }

// Long enough for the jaws to open, and for a flick to die down.
pub const ticks_before_slipping = ticks_per_second * 3 / 2

// A piece that has strayed further than this was carried there by hand, or has fallen.
const farthest_snag = 0.2

// The pull on a node of a cut piece's rim, for each em that it's out of shape.
const shape_stiffness = 0.0002

// `outline` is where the rim's nodes were cast, measured from their middle. A piece is anchored if
// a seat or a pin draws it back to where it was cast.
data Form {
  piece: Piece,
  outline: List<Point>,
  has_hole: Bool,
  is_anchored: Bool = true,
  is_cut: Bool = false,
  free_ticks: Int = 0,
}

// There's a form for each piece, in the order of `pieces_of`.
pub type Recovery { forms: List<Form> }
pub Recovery is Bytes

pub fn Recovery.new(body: Body) -> Recovery {
  forms = pieces_of(body).map(piece => {
    middle = piece.middle(body.mesh.nodes)
    outline = piece.rim.map(edge => body.mesh.nodes[edge.from] - middle)
    Form { outline, has_hole: piece.has_hole(), piece }
  })

  Recovery { forms }
}

// After a snip, a piece counts as cut unless this and every earlier one have left it whole.
pub fn Recovery.refitted(self, cut: Cut) -> Recovery {
  uncut = @forms.filter_map(form => if form.is_cut { none } else { cut.left_whole(form.piece) })
  var refitted = Recovery(cut.body)
  for edit form in refitted.forms { form.is_cut = not uncut.has(form.piece) }
  refitted
}

// Starts the wait afresh, once the scissors or a change of rig may have changed what holds a piece.
pub fn Recovery.restart(edit self, is_anchored: fn(Piece) -> Bool) {
  for edit form in @forms { form.is_anchored = is_anchored(form.piece) }
  @interrupt()
}

pub fn Recovery.interrupt(edit self) {
  for edit form in @forms { form.free_ticks = 0 }
}

fn Form.is_free(self) -> Bool { @free_ticks > ticks_before_slipping }

// A stroke that slips past the rest could sweep through a hole, which a whole letter has to keep.
fn Form.may_unhook(self) -> Bool { @is_free() and (@is_cut or not @has_hole) }

fn Form.is_held(self, body: Body, hands: [Point]) -> Bool {
  hands.any(
    hand => @piece.nodes.any(node => body.positions[node].distance_to(hand) < finger_radius)
  )
}

fn Form.is_nearly_home(self, body: Body) -> Bool {
  @is_anchored and @piece.rim.all(edge => {
    body.positions[edge.from].distance_to(body.mesh.nodes[edge.from]) < farthest_snag
  })
}

// Counts a tick with no load, and lets whatever has snagged slip past.
pub fn Recovery.tick(edit self, body: Body, hands: [Point], edit contacts: Contacts) {
  var is_homing = List.filled(@forms.size, false)

  // A hand, a knock or a stray scrap presses on every piece in its cluster.
  for cluster in contacts.clusters(body) {
    is_held = cluster.any(piece => @forms[piece].is_held(body, hands))
    least = cluster.map(piece => @forms[piece].free_ticks).min() else 0
    is_nearly_home = cluster.all(piece => @forms[piece].is_nearly_home(body))
    for piece in cluster {
      edit form = @forms[piece]
      form.free_ticks = if is_held { 0 } else { least + 1 }
      is_homing[piece] = form.is_free() and is_nearly_home
    }
  }

  // No two pieces were cast in one place, so those that are going home will come clear.
  contacts.forget_between((one, other) => {
    (is_homing[one] and is_homing[other]) or (one == other and @forms[one].may_unhook())
  })
}

// Draws each free piece that's been cut toward its cast shape, without moving or turning it.
pub fn Recovery.act(self, edit body: Body) {
  for form in @forms {
    if not (form.is_cut and form.is_free()) { continue }
    middle = form.piece.middle(body.foreseen)
    var turning = Point {}
    for i, edge in form.piece.rim {
      turning += (body.foreseen[edge.from] - middle) * form.outline[i].conjugate()
    }

    turn = turning.unit()
    for i, edge in form.piece.rim {
      way = middle + form.outline[i] * turn - body.foreseen[edge.from]
      body.forces[edge.from] += way * shape_stiffness
    }
  }
}
