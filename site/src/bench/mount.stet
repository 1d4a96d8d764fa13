// The pins and threads that hold each piece in its place. None pulls until its piece has moved.
import bytes { Bytes }
import ../plane/point { Point, Segment }
import ../rubber/blade { Blade }
import ../rubber/body { Body }
import ../rubber/patch { Patch, Pose }
import ../rubber/piece { Piece, pieces_of }
import ../rubber/snip { Cut }
import ./fitting { Fitting }

const patch_radius = 0.06
const thread_stiffness = 1.0

// How far from the rim each goes in, as a share of the farthest that it could. A letter that hung
// by a hairline would slump into its seat, and show little color.
const pin_depth = 0.6
const thread_depth = 0.5

pub type Mount { patch: Patch, fixing: Fixing }
pub Mount is Bytes

type Fixing = pin | thread(hook: Point)

// A pin through each foot of each piece.
pub fn pins(body: Body) -> List<Mount> {
  extremities(body, 1.0, pin_depth).map(patch => Mount { patch, fixing: :pin })
}

// A thread from each shoulder of each piece, straight up to a rail.
pub fn threads(body: Body, rail_y: F64) -> List<Mount> {
  extremities(body, -1.0, thread_depth)
    .map(patch => Mount { patch, fixing: :thread(Point(patch.spot.x, rail_y)) })
}

// How much a spot that's far out to the side is preferred to one that's merely low or high.
const sideways_lean = 0.3

// Two spots that are closer than this are on the same stem.
const least_stance = 0.3

// The lowest spots on each piece's left and right, or the highest if `down` is negative.
fn extremities(body: Body, down: F64, least_depth: F64) -> List<Patch> {
  var spots = List<Point>()
  for piece in pieces_of(body) {
    core = piece.core(body, least_depth)
    left = farthest(core, Point(-sideways_lean, down))
    right = farthest(core, Point(sideways_lean, down))
    if left.distance_to(right) >= least_stance {
      spots.extend([left, right])
    } else if ((left + right) / 2.0).find_nearest(core) is some(between) {
      spots.push(core[between])
    }
  }

  spots.filter_map(spot => Patch.around(body, spot, patch_radius))
}

fn farthest(points: [Point], way: Point) -> Point {
  points.max_by(point => point.dot(way)) else panic("a piece has a core")
}

pub fn Mount.refitted(self, cut: Cut) -> Mount? {
  Mount { ..self, patch: try @patch.refitted(cut) }
}

pub fn Mount.is_on(self, piece: Piece) -> Bool { piece.nodes.has(@patch.seed()) }

pub fn Mount.is_cut_by(self, body: Body, blade: Blade) -> Bool {
  @fitting(body) is :thread(line) and blade.cuts_thread(line, piece => @is_on(piece))
}

pub fn Mount.act(self, edit body: Body) {
  pose = @patch.pose(body)
  match @fixing {
    :pin => {
      torque = @patch.torque(pose, Pose { place: @patch.spot }, @patch.firmness)
      @patch.load(edit body, pose, (@patch.spot - pose.place) * @patch.firmness, torque)
    }
    :thread(hook) => {
      stretch = max(0.0, pose.place.distance_to(hook) - @patch.spot.distance_to(hook))
      @patch.load(edit body, pose, (hook - pose.place).unit() * (stretch * thread_stiffness))
    }
  }
}

pub fn Mount.fitting(self, body: Body) -> Fitting {
  place = @patch.pose(body).place
  match @fixing {
    :pin => :pin(place)
    :thread(hook) => :thread(Segment { from: hook, to: place })
  }
}
